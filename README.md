# Defects We Grade Alike

A site inspectors' defect guide that tests its own definitions. Inspectors invent short examples, and their colleagues grade each one from the guide's wording, without seeing each other's answers. An example that they all grade alike becomes an illustration in the guide. The chief inspector sees which boundary between grades splits the most examples, and the graders' reasons. She rewrites it, the same examples are tried again, and she sees whether that helped.

It's a web page and its server, written in Stet. NOTES.md has the rules, and what was decided where the brief is silent.

## Starting it
You need Stet, and Node 22.15 or later.

    ADMIN_EMAIL=you@example.com ADMIN_PASSWORD=… stet run --watch

Open http://127.0.0.1:8081, and sign in with those as the chief. Add a defect or load the sample guide, whose wording is only for trying the app. Then invite at least three inspectors under People. `stet run` prints their invitations in place of mailing them.

    stet prove             # proves the claims
    stet test --scripts    # runs the tests, and opens the built page in Chromium
    stet accept            # records the saved types, after they change
    stet release           # writes the server, with the page in it, to out/

Start reading at src/state.stet, which has the data and names the rules, and src/access.stet, which says who may see and do what. The screens are in site/src/, and share/ has what both sides use.

## What's proved
These hold for every mutation, including any that's added later, and are also checked at each save:
- A grade is never changed or removed. It's given in one's own name, on a colleague's open example, under the current wording.
- An example closes only with at least three grades, and only a new wording opens it again.
- Nobody writes an example in someone else's name, and its words never change once it has a grade.
- Only a chief changes the guide. A changed wording gets the next number, and the earlier ones are kept.

These are proved of the functions that decide them:
- One function lets code look inside an example's grades, and it does so only for someone who has graded the example under the current wording, or once it has closed.
- An example counts as an illustration exactly when it has closed under the current wording, with at least three grades that all agree. The guide's entries have no others. That they list every one is only tested.
- Three or more grades disagree exactly when a boundary splits them, and the boundary that's ranked first has the highest count. Working out those counts is only tested.

## What's only tested
- That no reply gives hidden grades away by a total, a status or a refusal. Two tests change one hidden grade, and compare what outsiders are sent by every query and by most writes. They don't compare how long a reply takes.
- That a fair grade is accepted, that an example closes when its panel is full, and that a grade is refused if the words on her screen have changed.
- The chief's figures, the comparison of wordings, the order of the grading queue, archiving, accounts, and everything that the page draws.
- Several people acting at once, lost replies, restarts and disk failures.

The app can't stop colleagues from conferring, or a chief from inviting a second account of her own. Whoever runs the server can read its files, which have every grade.

## Ready-made parts
The page uses Stet's look, data table, prose diff, dialogs, tabs, toasts, avatars and icons. It leaves the data table for People, which is the starter's list of accounts, and for the ranking of boundaries, which is a bar chart in a fixed order. It leaves the keyboard shortcuts, since the arrow keys already choose a grade, and a final one shouldn't be a single key press. No screen has enough buttons to need a menu.

## Putting it online
Stet's pages are experimental, and `stet doc KNOWN.pages` lists their known bugs.

For a hosting service, run `stet release --verify --target x86_64-linux-gnu` and then `stet deploy docker`, which adds a Dockerfile and out/backup. Ship everything in out/, and give it these settings. `stet doc DEPLOY BACKUPS` has the rest.
- HOST=0.0.0.0 serves other machines, and PORT is 8080 by default. HOSTS lists the names that people call it by, separated by commas, such as notes.example.com or a router's nas.lan or nas.fritz.box. The server refuses any other, apart from an address or a local name such as localhost.
- STET_BEHIND_PROXY=https says that a proxy in front of it handles TLS. With no proxy, as on a local network, set it to `none`. Passwords and cookies then travel unencrypted.
- DATA is the folder that it saves in, which has to be on a disk that lasts. After the first start, set DATA_THERE=1, so that it won't start empty if that disk is missing. Back it up with `out/backup --from FOLDER --to NEW_FOLDER`, and never with cp.
- ADMIN_EMAIL and ADMIN_PASSWORD add the first chief inspector. Use an address that's yours, since its mail can reset the password. If no chief can sign in, a new address adds another.
- SMTP is the mail relay's HOST:PORT, and SMTP_LOGIN is user:password@HOST if it needs a login. MAIL_FROM is the sender's address, and SITE_URL is where a mail's links lead. Without mail nobody can be invited. To print it instead, as for a trial, set SMTP=log.
