# Reviews

## 2027-01-09, at fe06b3a

### What was tried
- **The built server, against a new model written from NOTES.md.** 12 random histories had about 5,500 steps: grades, panels, rewrites, drafts, archiving, withdrawing and 59 kills. The visible grades, the queue, the illustrations, the chief's figures and the tallies always matched.
- **Strangers and races.** A visitor and an inspector were refused the chief's queries. Two chiefs who demoted or disabled each other at once always left one. A disabled person's open tab was sent nothing more.
- **Size.** With 5,000 of the longest examples and 42,500 grades, the lists and figures each took 0.1 s at most, and a restart took 0.2 s. A browser wasn't timed at that size.
- **The page, in scenes and in pictures from Chromium.** Double presses, Back, reloads, lost and late calls, an ended session, two chiefs editing, odd text and names, odd addresses for the table, invitations, and People on a phone.

No hidden grade was given away, nothing saved was lost, and no figure was wrong.

### Bugs, worst first
Each starts with a new firm, as in src/firm.tests.

**1. A grade that she chose under one wording becomes her final grade under another, with no warning.** Ann writes "A 2 mm crack." Bo opens it and chooses Minor, which reads "A hairline crack." Then either of these happens:
- *Her session ends,* as when she changes her password on another device. The chief publishes Minor as "No crack at all." Bo signs in again in the dialog over that screen, and presses "Give my final grade".
- *Her signal drops.* She presses that button, and the grade is saved, but the reply is lost and she's offline for 10 seconds. The chief publishes the same rewrite. Back online she sees the same form, with Minor still chosen, "Needs your grade", "0 of 3 grades in" and no message. It looks as if her press failed, so she presses again.

*Right answer:* she's told that the words have changed, or has to choose again, before a final grade is saved. That's the point of rule 4, and it's what happens if her tab stays connected, is hidden, is reloaded, or goes offline before the press.

*What it did:* it drew wording 2 around her old choice, and saved Minor under wording 2 at the first press. That grade can't be changed, and counts toward illustrations, Boundaries and her tally. The first way does the same if Ann corrects the example to "A 20 mm crack." The second does the same on a draft's screen, if the draft is dropped and another is started.

```sh
stet eval src/main.stet <<'EOF'
import ./firm { new_firm, add_example, rewrite }
f = new_firm(); a = add_example(f.ann, f.cracks, "A 2 mm crack."); t = f.bo.open_tab("/examples/{a}"); t.click("Minor")
  account.signed_in("bo").post_call(Server.account.change_password("a-password", "another-password")).status(); wait(1m); rewrite(f.chief, f.cracks, "No crack at all."); account.sign_in_by_form(t, "bo", "another-password"); wait(5s)
    t.click("Give my final grade"); wait(2s)
  t.set_network(:lost_reply(1)); t.click("Give my final grade"); t.set_network(:offline); wait(10s); rewrite(f.chief, f.cracks, "No crack at all."); t.set_network(:ok); wait(1m)
    t.click("Give my final grade"); wait(2s)
EOF
```

**2. Some invisible characters and capitals get past "reads the same".** NOTES.md says that neither makes a name different (rule 10), and that an invisible character doesn't make a new wording (rule 8). So each of these should be refused, and each was accepted:
- Bo takes the name "Cy" or "You", followed by U+FFFC or U+2800. Chromium draws nothing for either, so her grade and reason appear under "Cy", or under "You" on a colleague's screen.
- The chief publishes "A hairline crack." again, followed by either character. It becomes wording 2, and the defect's illustrations leave the guide.
- Bo is "Aydın", and Cy takes the name "AYDIN", which is the same Turkish name in capitals.
- Bo takes a name that's only a soft hyphen (U+00AD), and her grade appears under no name. The chief can name a defect that too. A blank name is otherwise refused.

**3. The guide's search misses words that are on the screen.** The chief publishes Minor as `A crack up to 2  mm wide.`, with two spaces after the 2. The guide shows it with one, and Di searches for "2 mm".

*Right answer:* Cracks is found. *What it did:* "Nothing matches. No defect mentions “2 mm”." A phrase that runs over a line break in a definition is missed too. The chief can't mend the stray space alone, since that rewrite is refused as the same wording.

### For the owner to decide
README.md or NOTES.md names each of these, and each was seen.
- **A draft's graders can read the example's earlier grades first.** With a draft on trial, Di gives an example its last grade, and is shown everyone's. "Next example" then opens that same example under the draft. Someone who has never graded it, such as the chief, sees each grade right above "Grade it under the draft". So a draft may look "Clearer", and gain illustrations, because its graders know the majority. A rewrite that's published at once hides the earlier grades.
- **A chief can close examples early.** With a panel of five and three grades in, she sets the panel to three and back to five. She then sees the grades without giving hers. If they agree, it's an illustration, though the defect says "Each example needs 5 grades".
- **A chief can invite a second account of her own.** It grades an open example and sees the other grades, while her first account can still grade it.
- **Look-alike names pass for a colleague.** "Cy" with a Cyrillic "С", and "yC" marked as right-to-left, were both drawn as "Cy" beside the real Cy's grade. Only a chief can check an address, and not from that screen.
- **Two chiefs can see different tallies,** until an example that only one has graded closes. That's the open question in NOTES.md.
- **The data folder has graders' reasons as plain text,** which matters if whoever runs the server also grades.

## 2027-01-09, a second review, at e437360

No code has changed since the review above, so its bugs stand. This one looked where that didn't.

### What was tried
- **The built page in Chromium.** Two people at one browser, Back after a sign-out, Back on a slow or dead network, plain HTTP, double clicks on People, printing to PDF, 30 odd texts as names, wordings and filters, and the marked changes for rewrites such as "1.5" to "15". Nine windows showing at once over plain HTTP delayed a grade by 21 s, and nine tabs didn't.
- **Size in a browser,** with its processor slowed four times, and a draft on every defect. With 1,000 examples each list opened within 2 s. With 5,000, To grade took 7 s, Boundaries 3.5 s, and each letter of a search in the guide 0.7 s.
- **Running a release.** A data file that's cut short, damaged or missing, a linked data folder, two servers on one folder, and six changes of ADMIN_EMAIL. A mail relay that refuses, defers or hangs, with a kill meanwhile. An upgrade from before drafts, with old tabs open.
- **Forms and accounts, in scenes.** Each form's limits, typing that's interrupted, an edit that meets another chief's after a new sign-in, and invitations that are resent, disabled or expired, or opened in a colleague's browser.
- **Not tried:** `out/backup`, `stet deploy docker` and the verifying in `stet release --verify`, whose tools aren't in this copy of Stet.

No hidden grade was given away, nothing saved was lost, and no figure was wrong.

### Bugs, worst first

**1. After Back with no signal, a grade that she chose for other words is saved with no warning.** This is a third way to bug 1 above, and needs no ended session or lost reply. In a new firm, Ann writes "A 2 mm crack."
1. Bo opens it, chooses Minor, which reads "A hairline crack.", and goes to Guide.
2. She loses her signal and presses Back. The form returns, with Minor chosen.
3. The chief publishes Minor as "No crack at all."
4. Her signal returns, and she presses "Give my final grade".

*Right answer:* she's told that the words have changed, or has to choose again, which is the point of rule 4. She has to choose again if she's online when she presses Back, and she's told if she loses her signal without leaving the form.

*What it did:* it drew wording 2 around her old choice, with no message, and saved Minor under wording 2 at the first press. That was seen in a scene, and in Chromium with the built server. In scenes it does the same if step 3 is Ann correcting the example to "A 20 mm crack.", or on a draft's screen, the chief dropping the draft and starting another.

```sh
stet eval src/main.stet <<'EOF'
import ./firm { new_firm, add_example, rewrite }
f = new_firm(); a = add_example(f.ann, f.cracks, "A 2 mm crack."); t = f.bo.open_tab("/examples/{a}"); t.click("Minor")
  t.click("Guide"); t.set_network(:offline); t.back(); wait(5s); rewrite(f.chief, f.cracks, "No crack at all."); t.set_network(:ok); wait(1m)
    t.click("Give my final grade"); wait(2s)
EOF
```

**2. A trial that's put online as README.md says can't invite anyone.** "Putting it online" says of mail, "To print it instead, as for a trial, set SMTP=log." Start out/main with `STET_BEHIND_PROXY=none HOSTS=nas.lan SMTP=log` and a first chief, and have her invite someone.

*Right answer:* the invitation is printed, or else README.md says that this works only on one's own machine. *What it did:* the server started, and refused the invitation with "This site can't send email yet." So nobody can join, and no example can close. Its log says that SMTP=log "is only for development on this machine". It's the same with `STET_BEHIND_PROXY=https`, SITE_URL and MAIL_FROM.

### For the owner to decide
Each of these was seen. NOTES.md allows the first three, and doesn't settle the rest.
- **One press can take away a defect's illustrations for good.** The chief deletes a full stop and presses "Publish and try again", which is beside the main button. The form says what that will do, but doesn't ask, as dropping and adopting do. The illustrations and the defect's share of the tallies go, and putting the full stop back doesn't restore them.
- **Adopting can move an illustration that the question said wouldn't move.** The dialog says "0 moved to another grade", and 1 awaiting grades. The last draft grade arrives while it's open, she confirms, and an illustration of Minor is now one of Critical.
- **Withdrawing an example changes a draft's verdict.** With one split before and one now, the card says "No change". The chief withdraws the example that the draft split, and it says "Clearer", so the verdict can be picked.
- **A search prints as if it were the whole guide.** With ten defects and a search that matches one, the paper has that one under "Defect guide", and nothing says that there was a search.
- **The same words can illustrate two grades.** Ann writes "A 2 mm crack." twice, and one is agreed as minor and the other as serious. The guide has both, and Boundaries says "No boundary is in dispute".
- **A disabled chief's invitations still work.** Xa invites another address as a chief, and is then disabled. That link still joins, and the new chief can disable the first. People lists the invitation, but not who sent it.
- **The search on Examples skips two of the columns that it shows.** "Disputed" finds those rows, but "minor" doesn't find one that says "3 minor". "You" misses her own examples, and finds her colleagues' that say "Needs your grade".
- **The guide puts an accented initial after Z,** as in Cracks, Efflorescence, Zinc, Écaillage.
