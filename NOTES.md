# Notes

## Rules that always hold
1. Nobody sees an open round's grades before giving her own, whatever is added later. That includes the chief and the example's author, any total that would give them away, and a round under a draft, even once the draft is adopted or dropped.
2. An example is an illustration only when at least three inspectors have graded it under the current wording and all of them agree.
3. A grade is final. Nobody can change it or remove it, and nobody grades a round twice.
4. Nobody has a grade or an example saved as someone else's, or grades her own example.
5. A grade is only given in an open round, on an example of a defect that's in the guide. That round is under the current wording, or once the example has closed there, under the draft that's on trial. The grade is saved and counted only for the words that she chose it for, so never if the example, the wording or the draft has changed since.
6. A round closes exactly when its panel is full, whether or not its grades agree, and that takes at least three. Only its last grade, or a chief who lowers the panel, closes it. Only a new wording opens an example again, and an adopted draft doesn't if the example has closed under it.
7. Nobody changes an example's words once it has been graded.
8. Only a chief changes the guide. A changed wording always gets a new number, one that reads the same never does, and the earlier ones are kept as they were.
9. A rewrite or a draft is judged only on examples that have the same number of grades before and now.
10. Until it's adopted, a draft and its grades change nothing in the guide or in an example's status, and count in no figure but the draft's own.
11. A draft's words never change, and don't read the same as the current wording. While a defect has one, it gets no other draft and no other new wording.
12. A dropped draft uses up no wording number, and the history keeps its words. Its grades stay saved, and are never shown or counted again, even if the same words return.
13. Only a chief gets the tallies of people's grades. A grade counts in them once at most, and only for the person who gave it.
14. No change gives anyone a name that reads like someone else's, or like "You".
15. No change gives a person's name, a defect's name, a definition or an example text that has only spaces and invisible characters. It's refused in the same words as an empty field. Text that was already saved that way still works, and a change to something else, such as a panel or another definition, may leave it as it is.
16. Once a chief is disabled or demoted, nobody joins by an invitation that she's known to have sent last.

## Other rules that a user would notice

### Who may do what
- **A visitor** sees only the forms to sign in and to reset a password. Nobody joins without an invitation, since a second account would be a way to see grades early.
- **An inspector** reads the guide and its earlier wordings, writes examples, and grades her colleagues'. She may correct or withdraw her own example until its first grade.
- **A chief inspector** does all of that, and also adds, rewrites and archives defects, starts, judges, adopts and drops any draft, withdraws any example, and invites and disables people. There may be several, and each can demote or disable the others.

### Grading
- A panel is three inspectors, unless the chief asks for up to nine. Lowering it closes the rounds that already have enough grades, and raising it reopens none.
- On a defect's page a chief is warned whenever its panel is at least the number of people who have joined and aren't disabled. She's told how many people it takes, counting the author, and how many there are.
- The rounds that are nearest to closing are offered first, and then those of the oldest examples.
- The grading screen shows the wording without its illustrations. Once a grade is chosen, Enter gives it, even from the field for a reason.
- If the words change, the grading form starts over, and a reason that she had typed is quoted in a notice. The form says why, except that after Back, a reload or a new sign-in it may just be empty.
- Everyone can see how many grades an open round has. Who wrote the example, who graded it and their reasons are shown only with the grades. Everyone sees those once it closes.
- The grades of someone who has been disabled count like any others.
- A withdrawn example leaves the guide, the lists, the figures and any draft's trial for good.
- An archived defect and its examples leave the guide, the lists and the figures, and can't be graded, until the chief restores it. Meanwhile its draft can't be graded, adopted or dropped.

### The guide
- It shows each grade's oldest two illustrations and any that a search matches, and folds the rest away. On paper it has just the oldest two, even during a search, and a grade that has more says how many more are in the app.
- Its search looks in names, definitions and illustrations, and doesn't run from one into the next. It ignores capitals, accents and invisible characters, and counts any run of spaces or line breaks as one space. So "3mm" doesn't find "3 mm".

### Names and wordings that read the same
- Texts read the same if they differ only in invisible characters, or in how much space is around their words. Splitting or joining words is a change, since "1 1/2" isn't "11/2". In a name, capitals make no difference either.
- The invisible characters are those that Unicode says to ignore, such as a soft hyphen, and U+FFF9 to U+FFFC. The blank braille cell, U+2800, is a space.
- A defect can't take a name that reads like another's, even an archived one's. Renaming it isn't a new wording.
- Invited and disabled people hold their names too, and withdrawing an invitation frees its name. A refusal says why at the field, and doesn't say who has the name.
- Anyone may respell her own name, and an invitation may be sent again under its name. People whose saved names clash, or read as "You", keep them and can work. Once one has taken another name, she can't go back while it clashes.
- A chief who is added at start-up is "Chief inspector", or else the first that's free of "Chief inspector 2", "Chief inspector 3" and so on.

### Boundaries and rewrites
- The boundary with the most disagreement has the most closed examples with grades on both sides of it, under its defect's current wording. Between equal counts, the larger share of that defect's closed examples comes first. Minor against critical counts at both boundaries.
- A rewrite that's published at once sends all of that defect's examples back for grading, and its illustrations leave the guide until they're agreed again. That's so even if it brings back an earlier wording's words.
- Publishing at once is confirmed, unless the defect has no examples apart from withdrawn ones. The question says how many examples will go back for grading and how many illustrations will leave, as they stood at her press, and that it can't be undone. Cancelling saves nothing and keeps her typing.
- A rewrite is judged on the examples that have closed under it. Each is compared with the last earlier wording under which it had at least three grades. The card says how many were left out by rule 9.

### Drafts
- Trying a draft is the rewrite screen's main choice. The defect's page tells everyone that one is on trial, except on paper.
- A round under a draft has the defect's panel, and a screen of its own. That and To grade mark it as a draft, and say nothing of how the example was graded before, or who wrote it.
- An example's page says how many draft grades it has, and shows them once she has given hers or that round has closed.
- On Boundaries and the defect's page, a chief sees a draft's changed words, its closed and open rounds, and each boundary's splits against the current wording. An example that's still open under the current wording is neither closed nor open there.
- She also sees the illustrations that adopting would move, lose, gain and keep, and those that await grades, oldest first. Those include examples that are left out of the splits. An example that isn't an illustration and wouldn't become one is in no list.
- Adopting is confirmed with those five counts as they stood when she pressed Adopt. A grade that arrives meanwhile doesn't stop it.
- An adopted draft is the next wording. It's dated from its adoption, and named for the chief who wrote it. Its closed rounds stay closed whatever the panel is now, its open ones keep their grades, and otherwise it's like any rewrite.
- Dropping is confirmed too. The history lists a dropped draft where it came among the wordings, with who started it and when.
- A draft that an earlier release saved, and that now reads the same as the wording, can only be dropped.
- A grade, an adoption or a drop is refused if the draft on her screen is no longer on trial, even if it has just been adopted, or another has the same words.

### People
- People has a tally under the name of everyone who has joined, including chiefs and disabled people. It says how many minor, serious and critical grades she has given, and how often she was the odd one out, higher and lower. With nothing to count it says "No grades to count". To grade tells inspectors that a chief sees these.
- She's the odd one out on an example when at least two others have graded it, they all gave the same grade, and hers differs, by one step or two. On an open example a later grade can undo that.
- The tallies count the grades under each defect's current wording, across the guide, so a draft's count once it's adopted. They change as grades come in, without reloading.
- They count only the grades that the chief who is looking may see: those of closed examples, and of open ones that she has graded. Two chiefs may therefore see different tallies until an example closes.
- Disabling or demoting a chief withdraws each unaccepted invitation that she was the last to send, whatever its role, and even if it has expired or been disabled. That frees its name and address. Whoever did it is told how many were withdrawn, if any. Restoring her brings none back.
- Only inviting someone counts as sending. Changing an invited person's role doesn't, and nor does her asking for a new link.
