# Defects We Grade Alike

A site inspectors' defect guide that tests its own definitions. Inspectors invent short examples, and their colleagues grade each one from the guide's wording, without seeing each other's answers. An example that they all grade alike becomes an illustration in the guide. The chief inspector sees which boundary between grades splits the most examples, and the graders' reasons. She rewrites it as a draft, and the same examples are tried again while the guide stays as it is. She sees whether that helped, and which illustrations would change, and then adopts the draft or drops it. She can also publish a rewrite at once. In case it's a grader and not the wording, People shows her a tally of each person's grades, and how often each was the odd one out.

It's a web page and its server, written in Stet. NOTES.md has the rules, and what was decided where the brief is silent.

## Starting it
You need Stet, and Node 22.15 or later. Some of the tests need Chromium.

    ADMIN_EMAIL=you@example.com ADMIN_PASSWORD=… stet run --watch

Open http://127.0.0.1:8081, and sign in with those as the chief. Add a defect or load the sample guide, whose wording is only for trying the app. Then invite at least three inspectors under People. `stet run` prints their invitations in place of mailing them.

    stet prove               # proves the claims
    stet test --scripts      # runs the tests, and opens the built page in Chromium
    slow/planted_exports.sh  # checks that the checks refuse a new export that leaks
    stet accept              # records the saved types, after they change
    stet release             # writes the server, with the page in it, to out/

Start reading at src/state.stet, which has the data and names the rules, and src/access.stet, which says who may see and do what. The screens are in site/src/, and share/ has what both sides use.

## What's proved
**Every change to the data** keeps these rules, including any mutation that's added later. They're also checked at each save, and no change may skip their proof.
- A grade is never changed or removed. It's saved under the account that gave it, in an open round of a colleague's example, and never on a withdrawn example or an archived defect's. That round is under the current wording, or once the example has closed there, under the draft that's on trial.
- A round closes only with a full panel, which is at least three grades, and it closes as soon as it has one. Only its last grader, or a chief who lowers the panel, closes it. Only a new wording opens an example again.
- An example is saved under the account that wrote it, and its words never change once it has a grade. Before that only its author changes them. Only a chief withdraws a graded example, and nobody brings one back.
- Only a chief changes the guide. A changed wording gets the next number, and the history has the earlier ones as they were, and no others. A wording that reads the same as the current one gets no new number. Telling what reads the same is only tested.
- A draft doesn't read the same as the current wording, and never changes. While it's on trial, its defect gets no other draft or wording. It ends either as the next wording, or in the history as dropped, where it stays.
- Grades are filed under a serial. An adopted draft keeps its own, and any other new wording or draft gets a higher one than the defect's wording and its latest draft had. So no grade comes to count for other words, and a dropped draft's never count again.
- Nobody is given a name that reads like someone else's, or like "You", unless it reads like the one that she has already. Here too, telling what reads the same is only tested, and so is that a free name is accepted.

These say nothing of rows that an earlier release saved, or that were edited by hand, so two people who had the same name still do.

Names read the same if they differ only in capitals, in how much space is around their words, in invisible characters or in how an accent was typed. Letters that merely look alike count as different. So "Cy" with a Cyrillic "С", "Dl" beside "DI", or "yC" that's marked to be drawn from right to left can still pass for a colleague. People shows a chief each name with its address.

**Hidden grades stay hidden.** Take someone from whom a round's grades are hidden, under a wording or a draft, and change those grades, their reasons or who gave them (src/secrecy.stet).
- Each query but the list of People gives her the same reply, or the same refusal.
- So does each mutation but those for inviting, joining, signing in and out, and passwords. That includes giving a grade. Her later calls tell her nothing either, until she may see those grades.
- One function lets code look inside grades, a round at a time. It opens a wording's round only for someone who has graded the example under the current wording, or once it has closed there. It opens a draft's only while that's on trial, for someone who has graded that round or once it has closed. Other code could still test an exact guess with `==`, which the first two rule out.

A test fails for any route that the server has, including a query or mutation that's added later, unless it has a case in those proofs or src/secrecy.tests names it as an exception, with its reason. Nothing is proved of the exceptions, and if one were changed to guess at a grade with its reason, the scenes below could miss it. It takes a reader to see that each case calls the export that it's named for, with any arguments.

The proofs leave out loading the sample into an empty guide, how long a reply takes, a call that panics, and mail or other work in the background. Nor would they stop a new mutation from copying grades that its own caller may see to where others can read them, which is left to the scenes.

**These are proved of what a query returns or a mutation saves,** in terms of the saved rows:
- A grade is accepted exactly when it's in an open round of a colleague's example that she hasn't graded, and the example and the wording or draft are still those on her screen. The grade and reason that she sent are saved, and no other grade changes.
- The guide has each defect that isn't archived, in its current wording. Its illustrations are exactly its own examples that aren't withdrawn and have closed under that wording, with at least three grades that all agree. Each has its example's text, the agreed grade and the number of grades.
- Starting a draft, grading under it and dropping it change nothing that the guide is made from: the wordings, the examples, whether they've closed, and their grades under the current wording.
- Only the draft on her screen is adopted or dropped, and only while it's on trial and its defect isn't archived. Adopting makes its words the wording, dated from then, and changes no grade or closing. An example that was open under it then has all its grades hidden from anyone who hadn't graded that round. Dropping lets nobody see a grade that she couldn't before, and hides that draft's from everyone.
- The chief's counts of open, agreed and disputed examples are right. So is each boundary's count of the closed examples that it splits, and no boundary that splits one is left out. More splits rank first, and between equal counts, the larger share.
- Each rewritten defect in the guide is listed, with the latest rewrite first. Its counts for before and now are of the same examples, each under the current wording and the last earlier one under which it had three grades, which is never a dropped draft. Those are just the examples that have as many grades now as then, and the count of those that are left out is right.
- A draft's counts of closed, open and left-out examples are right. So are each boundary's splits, which are of just the closed examples that have as many grades under both. Its lists have exactly the illustrations that would be moved, lost, gained or kept, or that await grades, each with the right grades.
- Each person's tally has just her own grades under the current wordings, once each, and the right number of times that she was the odd one out, higher and lower. It counts the examples that have closed or that the chief who asks has graded, and none that's withdrawn or whose defect is archived. Someone with nothing to count is left out of the reply.
- Only a chief is given those counts, comparisons and tallies.

The proofs take the store's word for how its tables work, and the server library's for who is calling.

## What's only tested
- That the running server gives no hidden grade away, by any route. Ten scenes change one secret and compare what outsiders are sent by every query and by most writes. They cover refused grades, guessed grades, grading another example, withdrawing, archiving, rewriting, and a draft that's on trial, adopted or dropped. One hides who wrote an example, which isn't proved.
- That Boundaries has every draft with its own words, and that a draft's lists have each example once, oldest first.
- Each example's status and its visible grades, under a draft too, the list of disputes, the order of the queue and of illustrations, that no illustration or boundary is listed twice, and that a fair correction, withdrawal, rewrite, draft, adoption or archiving is accepted. Generated histories compare these, the chief's figures and the tallies with a plain model.
- That People puts each tally under the right name, gives none to someone who's only invited, and keeps up without reloading.
- The names and reasons beside the grades, the history of a wording, accounts, and everything that the page draws, including what a search shows, the printed guide, the warning about a panel, and that each screen fits a phone.
- That a store from before names had to differ still opens, and that its two people named "Cy" can work. So does one from before there were drafts, with each grade under its own wording.
- Several people acting at once, lost replies, restarts and disk failures.

That only a chief sets someone else's name, and that no two defects have the same one, are checked at each save and tested.

The app can't stop colleagues from conferring, or a chief from inviting a second account of her own. Whoever runs the server can read its files, which have every grade.

## Ready-made parts
The page uses Stet's look, data table, prose diff, dialogs, tabs, toasts, avatars and icons. It leaves the data table for People, which is the starter's list of accounts, for a draft's five lists of illustrations, which have a fixed order, and for the ranking of boundaries, which is a bar chart in a fixed order. It leaves the keyboard shortcuts, since the arrow keys already choose a grade, and a final one shouldn't be a single key press. No screen has enough buttons to need a menu.

## Putting it online
Stet's pages are experimental, and `stet doc KNOWN.pages` lists their known bugs.

For a hosting service, run `stet release --verify --target x86_64-linux-gnu` and then `stet deploy docker`, which adds a Dockerfile and out/backup. Ship everything in out/, and give it these settings. `stet doc DEPLOY BACKUPS` has the rest.
- HOST=0.0.0.0 serves other machines, and PORT is 8080 by default. HOSTS lists the names that people call it by, separated by commas, such as notes.example.com or a router's nas.lan or nas.fritz.box. The server refuses any other, apart from an address or a local name such as localhost.
- STET_BEHIND_PROXY=https says that a proxy in front of it handles TLS. With no proxy, as on a local network, set it to `none`. Passwords and cookies then travel unencrypted.
- DATA is the folder that it saves in, which has to be on a disk that lasts. After the first start, set DATA_THERE=1, so that it won't start empty if that disk is missing. Back it up with `out/backup --from FOLDER --to NEW_FOLDER`, and never with cp. Do so before you upgrade from a release that has no drafts, since that one can't open the data afterwards.
- ADMIN_EMAIL and ADMIN_PASSWORD add the first chief inspector. Use an address that's yours, since its mail can reset the password. If no chief can sign in, a new address adds another.
- SMTP is the mail relay's HOST:PORT, and SMTP_LOGIN is user:password@HOST if it needs a login. MAIL_FROM is the sender's address, and SITE_URL is where a mail's links lead. Without mail nobody can be invited. To print it instead, as for a trial, set SMTP=log.
