# Defects We Grade Alike

A site inspectors' defect guide that tests its own definitions. Inspectors invent short examples, and their colleagues grade each one from the guide's wording, without seeing each other's answers. An example that they all grade alike becomes an illustration in the guide. The chief inspector sees which boundary between grades splits the most examples, and the graders' reasons. She rewrites it as a draft, and the same examples are tried again while the guide stays as it is. She sees whether that helped, and which illustrations would change, and then adopts the draft or drops it. She can also publish a rewrite at once. In case it's a grader and not the wording, People shows her a tally of each person's grades, and how often each was the odd one out.

It's a web page and its server, written in Stet. NOTES.md has the rules, and what was decided where the brief is silent.

## Starting it
You need Stet, and Node 22.15 or later. Some of the tests need Chromium.

    ADMIN_EMAIL=you@example.com ADMIN_PASSWORD=… stet run --watch

Open http://127.0.0.1:8081, and sign in with those as the chief. Add a defect or load the sample guide, whose wording is only for trying the app. Then invite at least three inspectors under People. `stet run` prints their invitations in place of mailing them.

    stet prove               # proves the claims
    stet test --scripts      # runs the tests, and opens the built page in Chromium
    slow/planted_exports.sh  # checks that the checks refuse a new export that leaks
    stet accept              # records the saved types, after they change
    stet release             # writes the server, with the page in it, to out/

Start reading at src/state.stet, which has the data and names the rules, and src/access.stet, which says who may see and do what. The screens are in site/src/, and share/ has what both sides use.

## What's proved
A *round* is the grading of one example under one wording or draft. It's open until it has as many grades as its defect's *panel*, and then it closes.

The proofs are about the server. What the page draws and sends is only tested. They take the store's word for how its tables work, and the server library's for who is calling.

**Every change to the data** keeps these rules, including any kind of change that's added later. They're also checked at each save. They say nothing of data that an earlier release saved, or that was edited by hand, so two people who had the same name still do.
- A grade is never changed or removed. It's saved under the account that gave it, in an open round of a colleague's example, and never on a withdrawn example or an archived defect's.
- An example is graded under the current wording until it closes there, and only then under the draft that's on trial.
- A round closes as soon as its panel is full, and never before. That takes at least three grades. Only its last grader, or a chief who lowers the panel, closes it. Only a new wording opens an example again.
- An example is saved under the account that wrote it. Only its author changes its words, and nobody does once it has a grade. Only a chief withdraws a graded example, and nobody brings one back.
- Only a chief adds or changes a defect, a wording or a draft. A changed wording gets the next number, and one that reads the same gets none. The history has the earlier wordings as they were, and no others.
- A draft doesn't read the same as the current wording, and never changes. While it's on trial, its defect gets no other draft or wording. It ends either as the next wording, or in the history as dropped, where it stays.
- A grade stays with the wording or draft that it was given under. A draft's grades go with it if it's adopted, and never count again if it's dropped.
- Nobody is given a name that reads like someone else's, or like "You", though she may respell the one that she has. That a free name is accepted is only tested.
- No person's name, defect's name, definition or example is given blank text. A new wording or draft may keep a definition that was already saved blank.

Telling what's *blank*, or *reads the same*, is only tested. It ignores how much space is around words, how an accent was typed, the invisible characters that NOTES.md lists, and in a name, capitals. It misses the Turkish capitals of "i" and "ı", and look-alikes, such as "Cy" with a Cyrillic "С", "Dl" beside "DI", or "yC" drawn from right to left. So someone can still pass for a colleague, or for "You". People shows a chief each name with its address.

**An open round's grades are hidden from anyone who hasn't graded it** (src/secrecy.stet). She can see how many there are, but not the grades, their reasons or who gave them.
- Whatever those are, she gets the same reply or refusal to all that she asks or does. That includes asking for a chief's figures and tallies, and giving a grade. Her later calls tell her nothing either, until she may see those grades.
- An earlier wording's grades are hidden whenever the current wording's are, and a dropped draft's are hidden from everyone.
- Dropping a draft lets nobody see a grade that she couldn't before. If it's adopted while an example is open under it, all of that example's grades are hidden from anyone who hadn't graded that round.

This doesn't make a draft's graders blind to the past. An example has closed under the current wording before it's tried under a draft, so they can all read those grades first.

Those proofs leave out these:
- The list of accounts on People, inviting, joining, signing in and out, passwords, and loading the sample into an empty guide.
- How long a reply takes, a call that panics, and mail or other work in the background.
- A call that's added later, and copies grades that its caller may see to where others can read them.

A test fails for any new route until it has a case in those proofs, or src/secrecy.tests names it as an exception, with a reason. Nothing checks that a case calls the route that it's named for, with any arguments. Nothing is proved of an exception, and the tests could miss one that guessed at a grade with its reason.

**The server's answers are right** in these ways:
- A grade is accepted exactly when it's in an open round of a colleague's example that she hasn't graded, and the example and the wording or draft that her page sent are still the current ones. Her grade and reason are saved, and no other grade changes. That her page sends the words that she chose the grade for is only tested.
- The guide has each defect that isn't archived, in its current wording. Its illustrations are exactly its own examples that aren't withdrawn and have closed under that wording, with at least three grades that all agree. Each has its example's text, the agreed grade and the number of grades.
- Starting a draft, grading under it and dropping it change nothing that the guide is made from: the wordings, the examples, whether they've closed, and their grades under the current wording.
- Only the draft that her page names is adopted or dropped, and only while it's on trial and its defect isn't archived. Adopting makes its words the wording, dated from then. It changes no grade, and closes no round.
- The chief's counts of open, agreed and disputed examples are right. So is each boundary's count of the closed examples that it splits, and no boundary that splits one is left out. More splits rank first, and between equal counts, the larger share.
- Each rewritten defect in the guide is listed, with the latest rewrite first. Its splits before and now are counted on the same examples: the closed ones that have as many grades now as before. "Before" is the last earlier wording under which the example had three grades, and is never a dropped draft. The count of examples that are left out is right.
- A draft's counts of closed, open and left-out examples are right. So are each boundary's splits, counted on the closed examples that have as many grades under the draft as under the wording. Its lists have exactly the illustrations that would be moved, lost, gained or kept, or that await grades, each with the right grades.
- Each person's tally has just her own grades under the current wordings, once each, and the right number of times that she was the odd one out, higher and lower. It counts the examples that have closed or that the chief who asks has graded, and none that's withdrawn or whose defect is archived. Someone with nothing to count has no figures.
- Only a chief is given those counts, comparisons and tallies. An inspector could still work them out from the grades that she may see.

## What's only tested
- That the running server gives no hidden grade away, by any route. Ten scenes change one secret and compare what outsiders are sent by every query and by most writes. They cover refused grades, guessed grades, grading another example, withdrawing, archiving, rewriting, and a draft that's on trial, adopted or dropped. One hides who wrote an example, which isn't proved.
- That Boundaries has every draft with its own words, and that a draft's lists have each example once, oldest first.
- Each example's status and its visible grades, under a draft too, the list of disputes, the order of the queue and of illustrations, that no illustration or boundary is listed twice, and that a fair correction, withdrawal, rewrite, draft, adoption or archiving is accepted. Generated histories compare these, the chief's figures and the tallies with a plain model.
- That People puts each tally under the right name, gives none to someone who's only invited, and keeps up without reloading.
- The names and reasons beside the grades, the history of a wording, accounts, and everything that the page draws, including what a search shows, the printed guide, the warning about a panel, the question before a rewrite is published, and that each screen fits a phone.
- That a store from before names had to differ still opens, and that its two people named "Cy" can work. So does one from before there were drafts, with each grade under its own wording, and one that has blank names, a blank definition and a blank example.
- That she has to choose her grade again if the words change, even while her tab is hidden, offline, signed out or on another screen, and after Back or a reload.
- That disabling or demoting a chief withdraws just the unaccepted invitations that she sent last, and says how many. Generated histories compare that with a plain model.
- Several people acting at once, lost replies, restarts and disk failures.

That only a chief sets someone else's name, that no two defects have the same one, and that no invitation outlasts its recorded sender's time as a chief, are checked at each save and tested.

An invitation that was sent before the app recorded senders has no known sender, so disabling or demoting a chief leaves it as it is. Delete it on People, or send it again to make it yours.

The app can't stop colleagues from conferring, or a chief from inviting a second account of her own. Whoever runs the server can read its files, which have every grade.

## Ready-made parts
The page uses Stet's look, data table, prose diff, dialogs, tabs, toasts, avatars and icons. It leaves the data table for People, which is the starter's list of accounts, for a draft's five lists of illustrations, which have a fixed order, and for the ranking of boundaries, which is a bar chart in a fixed order. It leaves the keyboard shortcuts, since the arrow keys already choose a grade, and a final one shouldn't be a single key press. No screen has enough buttons to need a menu.

## Putting it online
Stet's pages are experimental, and `stet doc KNOWN.pages` lists their known bugs.

For a hosting service, run `stet release --verify --target x86_64-linux-gnu` and then `stet deploy docker`, which adds a Dockerfile and out/backup. Ship everything in out/, and give it these settings. `stet doc DEPLOY BACKUPS` has the rest.
- HOST=0.0.0.0 serves other machines, and PORT is 8080 by default. HOSTS lists the names that people call it by, separated by commas, such as notes.example.com or a router's nas.lan or nas.fritz.box. The server refuses any other, apart from an address or a local name such as localhost.
- STET_BEHIND_PROXY=https says that a proxy in front of it handles TLS. With no proxy, as on a local network, set it to `none`. Passwords and cookies then travel unencrypted.
- DATA is the folder that it saves in, which has to be on a disk that lasts. After the first start, set DATA_THERE=1, so that it won't start empty if that disk is missing. Back it up with `out/backup --from FOLDER --to NEW_FOLDER`, and never with cp. Do so before you upgrade from a release that has no drafts, or doesn't record who sent an invitation, since those can't open the data afterwards.
- ADMIN_EMAIL and ADMIN_PASSWORD add the first chief inspector. Use an address that's yours, since its mail can reset the password. If no chief can sign in, a new address adds another.
- SMTP is the mail relay's HOST:PORT, and SMTP_LOGIN is user:password@HOST if it needs a login. MAIL_FROM is the sender's address, and SITE_URL is where a mail's links lead. Without mail nobody can be invited. SMTP=log prints it instead, but only for a trial on your own machine, and not once the app is online.
