# Notes

## Open questions
None.

## Rules that always hold
1. Nobody sees the grades on an open example before giving her own, whatever is added later. That includes the chief and the example's author, and any total that would give them away. The same goes for an open round under a draft, even once the draft is adopted or dropped.
2. A grade is final. Nobody can change it or remove it, and nobody grades an example twice under one wording or draft.
3. Nobody has a grade saved as someone else's, or grades her own example.
4. A grade is only given in an open round, on an example of a defect that's in the guide. That round is under the current wording, or once the example has closed there, under the draft that's on trial. It's refused if the example, the wording or the draft isn't the one that was on her screen, and it counts only for the wording or draft that she was shown.
5. An example is an illustration only when at least three inspectors have graded it under the current wording and all of them agree.
6. A round closes exactly when its panel is full, which takes at least three grades. Only its last grade, or a chief who lowers the panel, closes it. Only a new wording opens an example again, and an adopted draft doesn't if the example has closed under it.
7. Nobody changes an example's words once it has been graded, or has one saved as someone else's.
8. Only the chief changes the guide. A changed wording always gets a new number, one that reads the same never does, and the earlier ones are kept as they were.
9. A rewrite or a draft is judged only on examples that have the same number of grades before and after.
10. No change gives anyone a name that reads like someone else's, or like "You".
11. Until it's adopted, a draft and its grades change nothing in the guide, and count in no figure but the draft's own.
12. A draft's words never change, and don't read the same as the current wording. While a defect has one, it gets no other draft and no other new wording.
13. A dropped draft uses up no wording number, and the history keeps its words. Its grades stay saved, and are never shown or counted again, even if the same words return.
14. Only a chief gets the tallies of people's grades.
15. A grade counts in the tallies once at most, and only for the person who gave it.
16. Her choice of grade is never saved for words that changed after she made it.
17. Once a chief is disabled or demoted, nobody joins by an invitation that she's known to have sent last.
18. No change gives a person's name, a defect's name, a definition or an example text that has only spaces and invisible characters.

## Who may do what
- **A visitor** sees only the forms to sign in and to reset a password. Nobody joins without an invitation, since a second account would be a way to see grades early.
- **An inspector** reads the guide and its earlier wordings, writes examples, and grades her colleagues'. She may correct or withdraw her own example until its first grade.
- **A chief inspector** does all of that, and also adds, rewrites and archives defects, starts, judges, adopts and drops any draft, withdraws any example, sees which boundaries cause disagreement and a tally of each person's grades, and invites and disables people. There may be several, and each can demote or disable the others.

## Other rules that a user would notice
- An example is open until it has as many grades as its defect's *panel*. It then closes whether or not they agree, since staying open only after a disagreement would give the grades away.
- An author doesn't grade her own example, so she sees its grades when it closes, and a firm needs at least four people.
- One inspector may write any number of examples.
- Once a grade is chosen, Enter gives it, even from the field for a reason.
- If the example, the wording or the draft changes, the grading form starts over and she has to choose again. A reason that she had typed is quoted in a notice. The form also says that the words have changed, except that after Back, a reload or a new sign-in it may just be empty.
- Everyone can see how many grades an open example has. Who wrote it, who graded it and their reasons are shown only with the grades.
- The guide shows each grade's oldest two illustrations and any that a search matches, and folds the rest away. On paper it has just the oldest two, even during a search, and a grade that has more says how many more are in the app.
- The guide's search looks in names, definitions and illustrations, and ignores capitals and accents. In both the search and the text, any run of spaces or line breaks counts as one space, and invisible characters as nothing. A gap still counts, so "3mm" doesn't find "3 mm".
- The grading screen shows the wording without its illustrations.
- A rewrite that's published at once sends all of that defect's examples back for grading, and its illustrations leave the guide until they're agreed again. A rewrite is refused if it reads the same, with only more or less space between its words, or invisible characters. Splitting or joining words counts as a change, since "1 1/2" isn't "11/2".
- Publishing at once is confirmed, unless the defect has no examples apart from withdrawn ones. The question says how many examples will go back for grading and how many illustrations will leave, as they stood at her press, and that it can't be undone. Cancelling saves nothing and keeps her typing. Starting a draft asks nothing.
- After a rewrite, all of an example's grades are hidden again from anyone who hasn't graded it under the new wording, until it closes.
- The invisible characters are those that Unicode says to ignore, such as a soft hyphen, and U+FFF9 to U+FFFC. The blank braille cell, U+2800, is a space. Text that has nothing else gets the same message as a blank field.
- Text that was saved blank still works. A defect's panel can change while its name is blank, a rewrite may leave a blank definition as it is, and a draft that has one can be adopted. A saved draft that now reads the same as the wording can only be dropped.
- Going back to an earlier wording is a fresh trial, like any other rewrite. Everyone may grade again, and that wording's old illustrations don't come back.
- Two defects can't have names that read the same, apart from those spaces and characters or their capitals. Renaming one isn't a new wording.
- People's names are compared as defects' are. Invited and disabled people count, and withdrawing an invitation frees its name. A refusal says why at the field, and doesn't say who has the name.
- Anyone may respell her own name, and an invitation may be sent again under its name. People whose names already clash, or read as "You", keep them, may respell them and can still work. Once one has taken another name, she can't go back while it clashes.
- A chief who is added at start-up is "Chief inspector", or else the first that's free of "Chief inspector 2", "Chief inspector 3" and so on.
- The boundary with the most disagreement has the most closed examples with grades on both sides of it, under its defect's current wording. Between equal counts, the larger share of that defect's closed examples comes first.
- Minor against critical counts as a disagreement at both boundaries.
- The figures on Boundaries count only closed examples. A rewrite is judged on those that have closed under it, and each is compared with the last earlier wording under which it had at least three grades. If it had more or fewer grades then than now, it's left out, and the card says how many were. It still counts in the ranking of boundaries.
- The examples that are nearest to closing are offered for grading first, and then the oldest.
- A panel is three inspectors, unless the chief asks for up to nine. Lowering it closes the examples that already have enough grades, and raising it reopens none. Those are closed like any other, so everyone sees their grades, including the chief who lowered it.
- A panel that the firm can't fill is accepted. On that defect's page a chief is warned whenever its panel is at least the number of people who have joined and aren't disabled. She's told how many people it takes, counting the author, and how many there are.
- A withdrawn example leaves the guide, the lists, the figures and any draft's trial for good.
- An archived defect and its examples leave the guide, the lists and the figures, and can't be graded, until the chief restores it. Meanwhile its draft can't be graded, adopted or dropped.
- The grades of someone who has been disabled still count.
- Disabling or demoting a chief withdraws each unaccepted invitation that she was the last to send, whatever its role, and even if it has expired or been disabled. That ends its link, and frees its name and address. Whoever did it is told how many were withdrawn, if any. Restoring her brings none back, and people who have joined stay.
- Only inviting someone counts as sending. Changing an invited person's role doesn't, and nor does her asking for a new link.

### Tallies
- People has a tally under the name of everyone who has joined, including chiefs and disabled people. It says how many minor, serious and critical grades she has given, and how often she was the odd one out, higher and lower. With nothing to count it says "No grades to count".
- She's the odd one out on an example when at least two others have graded it, they all gave the same grade, and hers differs, by one step or two. On an open example a later grade can undo that.
- The tallies count the grades under each defect's current wording, across the guide, so a draft's count once it's adopted. They change as grades come in, without reloading.
- They count only the grades that the chief who is looking may see: those of closed examples, and of open ones that she has graded. Any other is left out altogether, so it doesn't show who has graded it either. Two chiefs may therefore see different tallies until it closes.
- To grade tells inspectors that a chief sees a tally of each person's grades.

### Drafts
- Trying a draft is the rewrite screen's main choice. The defect's page tells everyone that one is on trial, except on paper.
- Each example that has closed under the current wording has a round under the draft, and any other joins when it closes. That round has the defect's panel, and takes its place in To grade like any other.
- A round under a draft has its own screen. That and To grade mark it as a draft, and say nothing of how the example was graded before, or who wrote it.
- Everywhere else an example keeps its status and grades under the current wording, even for someone who has yet to grade it under the draft. Its page says how many draft grades it has, and shows them once she has given hers or that round has closed.
- On Boundaries and the defect's page, a chief sees a draft's changed words, its closed and open rounds, and each boundary's splits against the current wording. An example that hasn't joined is neither closed nor open there.
- She also sees the illustrations that adopting would move, lose, gain and keep, and those that await grades, oldest first. Those include examples that are left out of the splits. An example that isn't an illustration and wouldn't become one is in no list.
- Adopting is confirmed with those five counts as they stood when she pressed Adopt. A grade that arrives meanwhile doesn't stop it.
- An adopted draft is the next wording. It's dated from its adoption, and named for the chief who wrote it. Its closed rounds stay closed whatever the panel is now, its open ones keep their grades, and otherwise it's like any rewrite.
- Dropping is confirmed too. The history lists a dropped draft where it came among the wordings, with who started it and when.
- A grade, an adoption or a drop is refused if the draft on her screen is no longer on trial, even if it has just been adopted, or another has the same words.
