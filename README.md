# Defects We Grade Alike

This is a defect guide for a firm's site inspectors, and it tests its own definitions of minor, serious and critical. Inspectors invent short examples, and their colleagues grade each one from the guide's wording, without seeing each other's answers. An example that they all grade alike becomes an illustration in the guide.

The chief inspector sees which boundary between grades splits the most examples, and the graders' reasons. She can publish a rewrite at once, or put it on trial as a draft and see whether it helps before she adopts it. She also sees a tally of each person's grades, in case the trouble is a grader and not the wording.

## Trying it
You need Stet, and Node 22.15 or later. Run this in the project's folder. It saves its data in data/.

    ADMIN_EMAIL=chief@example.com ADMIN_PASSWORD=try-the-guide stet run

1. Open http://127.0.0.1:8080, and sign in as the chief with that address and password. Press **Load the sample guide**, which has three defects and twelve examples. Its wording is only for trying the app.
2. Under **People**, invite Ann at ann@example.com, Bo at bo@example.com and Cy at cy@example.com. No mail is sent. The terminal prints a link for each of them.
3. Open Ann's link, and set her password to `try-the-guide`. Press **Sign in with it**, and sign in as ann@example.com.
4. Under **To grade**, press **Start grading**. Choose **Minor** for the hairline crack, and press **Give my final grade**. Press **Next example**, and grade the 2 mm stepped crack **Minor** too.
5. Repeat steps 3 and 4 as Bo and then as Cy, but have Cy grade the stepped crack **Serious**.
6. Sign out, and sign in as the chief. The **Guide** now has the hairline crack as its first illustration. **Boundaries** has the first dispute, "Cracks in masonry: between minor and serious", and offers to rewrite it.

## What's proved
A *round* is the grading of one example under one wording or draft. It's open until it has as many grades as its defect's *panel*, and then it closes.

**Nobody sees the grades on an open example before giving her own, which is then final.** Until she grades an open round, the server's replies to her are the same whatever its grades and reasons are, and whoever gave them. No change alters or removes a grade.

**An example is an illustration only when at least three inspectors have graded it under the current wording and all of them agree.** The guide has exactly the examples that have closed that way, unless they're withdrawn or their defect is archived.

These are proved too, and [Limits](#limits) says where all the proofs stop.
- **Grading.** A grade is accepted exactly when it's her first in an open round of a colleague's example that isn't withdrawn or archived, and the words that her page sent are still current. A round closes just when its panel is full. A graded example's words never change.
- **Wordings.** Only a chief changes a defect or its wording, and the history keeps the earlier wordings as they were.
- **Drafts.** A draft's words never change, and it changes nothing in the guide until it's adopted. Its grades go with it then, and are hidden from everyone if it's dropped.
- **The chief's figures.** Only a chief gets them. The counts of examples, the ranking of boundaries, the splits before and after a rewrite or a draft, a draft's effect on the illustrations and each person's tally all match the saved grades.
- **Typed text.** Nobody gets a new name that reads like someone else's or like "You", and no new name, definition or example shows nothing. Telling which texts read alike or show nothing is only tested.

## What's only tested
- **The page.** Scenes check what it draws and sends, including searching, printing, fitting a phone, and that she has to choose her grade again if the words change.
- **The other answers.** Generated histories compare statuses, lists and their order, and which changes are accepted, with plain models.
- **Secrecy in the running server.** Scenes change one hidden grade, or an example's author, and compare what outsiders are sent.
- **Accounts and invitations.** Three rules are also checked at each save: only a chief sets someone else's name, no two defects have the same name, and no invitation outlasts its sender's time as a chief.
- **Failures and old data.** Scenes cover several people acting at once, lost replies, restarts, disk failures and three stores that earlier releases saved.

## Limits
Where the proofs stop:
- They're about the server. They take the store's word for how its tables work, and the server library's for who is calling.
- The rules about changes say nothing of data that an earlier release saved, or that was edited by hand. Two people who had the same name still do.
- The proof of secrecy leaves out the list of accounts, inviting, joining, signing in and out, passwords, loading the sample into an empty guide, and the library's own routes. The tests could miss one of those that guessed at a grade with its reason.
- It also leaves out how long a reply takes, a call that panics, mail or other work in the background, and a call that's added later and copies grades that its caller may see to where others can read them.
- A test fails for a new route until it has a case in that proof, or is listed as an exception. Nothing checks that a case calls the route that it's named for, with any arguments.

What people can still do:
- Colleagues can confer, and a chief can invite a second account of her own. Whoever runs the server can read its files, which have every grade.
- A draft's graders can read an example's grades under the current wording first, since it has closed there.
- An inspector can work out the chief's figures from the grades that she may see.
- Someone can pass for a colleague, or for "You". Comparing names misses the Turkish capitals of "i" and "ı", and look-alikes, such as "Cy" with a Cyrillic "С", "Dl" beside "DI", or "yC" drawn from right to left.

What may surprise you:
- A verdict makes no allowance for chance, and withdrawing an example can change it.
- The same words, written twice, can illustrate two grades.
- A guide that's printed during a search has only the defects that match.
- The search on Examples skips Written by and Grades.
- A defect with an accented initial comes after Z.
- An invitation from before the app recorded senders stays when its sender is disabled or demoted. Delete it on People, or send it again to make it yours.

## Working on it
It's a web page and its server, written in Stet. NOTES.md has the rules, and AGENTS.md says where a change goes. Start reading at src/state.stet, which has the data, src/rounds.stet, and src/access.stet, which says who may see and do what. The screens are in site/src/, and share/ has what both sides use.

    stet run --watch         # serves it at http://127.0.0.1:8081, and follows your edits
    stet prove               # proves the claims
    stet test --scripts      # runs the tests, some of which need Chromium
    slow/planted_exports.sh  # checks that the checks refuse a new export that leaks
    stet accept              # records the saved types, after they change
    stet release             # writes the server, with the page in it, to out/

## Ready-made parts
The page uses Stet's look, data table, prose diff, dialogs, tabs, toasts, avatars and icons. It leaves the data table for People, which is the starter's list of accounts, for a draft's five lists of illustrations, which have a fixed order, and for the ranking of boundaries, which is a bar chart in a fixed order. It leaves the keyboard shortcuts, since the arrow keys already choose a grade, and a final one shouldn't be a single key press. No screen has enough buttons to need a menu.

## Putting it online
Stet's pages are experimental, and `stet doc KNOWN.pages` lists their known bugs.

For a hosting service, run `stet release --verify --target x86_64-linux-gnu` and then `stet deploy docker`, which adds a Dockerfile and out/backup. Ship everything in out/, and give it these settings. `stet doc DEPLOY BACKUPS` has the rest.
- HOST=0.0.0.0 serves other machines, and PORT is 8080 by default. HOSTS lists the names that people call it by, separated by commas, such as notes.example.com or a router's nas.lan or nas.fritz.box. The server refuses any other, apart from an address or a local name such as localhost.
- STET_BEHIND_PROXY=https says that a proxy in front of it handles TLS. With no proxy, as on a local network, set it to `none`. Passwords and cookies then travel unencrypted.
- DATA is the folder that it saves in, which has to be on a disk that lasts. After the first start, set DATA_THERE=1, so that it won't start empty if that disk is missing. Back it up with `out/backup --from FOLDER --to NEW_FOLDER`, and never with cp. Do so before you upgrade from a release that has no drafts, or doesn't record who sent an invitation, since those can't open the data afterwards.
- ADMIN_EMAIL and ADMIN_PASSWORD add the first chief inspector. Use an address that's yours, since its mail can reset the password. If no chief can sign in, a new address adds another.
- SMTP is the mail relay's HOST:PORT, and SMTP_LOGIN is user:password@HOST if it needs a login. MAIL_FROM is the sender's address, and SITE_URL is where a mail's links lead. Without mail nobody can be invited. SMTP=log prints it instead, but only for a trial on your own machine, and not once the app is online.
