# Last One Out

A shared workshop's sign-in board. Members check in and mark the areas that they're using. Anyone who leaves is shown the closing chores of the areas that they were last to use, and ticks them or passes them on with a note. The last one out sees only what remains, and the manager gets a report of what was left overnight.

## Starting it

    ADMIN_EMAIL=you@example.com ADMIN_PASSWORD=a-long-password stet run --watch

That needs Node 22.15 or later. Open http://127.0.0.1:8081, and sign in with those details as the manager. Under Setup, add your areas or load the sample workshop, and set the time zone. Others create an account, with a code that `stet run` prints in place of mailing it, and you let them in under People. Any manager can demote or disable any other.

To check it, run `stet prove --thorough` and `stet test --thorough --scripts`. NOTES.md has the rules and the open questions.

## What's proved
These are proved of every change that the server can make (`State.rules` in src/state.stet), trusting Stet's store:
- Entering an area makes its finished chores due again.
- Nobody ticks a chore in an area that someone else is using, or in another's name.
- Whoever leaves an area or the building empty is recorded as its last one out, and nobody else is.
- Only someone who has been let in goes on the board, and only by their own hand. Until the day is over, only they or a manager can take them off it.
- Only a manager changes the areas, the chores or the settings, and an area isn't removed while it's in use.
- A past visit or report is never changed.

These are proved of the function that decides. That it's given the right rows, and that its answer reaches the screen, is only tested:
- Of the last two people in, the one whose check-out is taken second is last, and the other isn't.
- An area accepts a tick exactly when the chore exists, nobody else is using the area, and the tick is for the area's current round. That each entry starts a new round is only tested.
- Unless someone else is using an area, its last user and the last one out are given every chore of its that's undone. Nobody is given one as theirs that another has done.
- An area's part of a report has every chore of its that's undone. Choosing the areas is only tested.
- A past visit can only be read by its owner or a manager.

That nobody is in an area without being checked in, and that only a manager sets another's name, are checked on every change, and not proved.

## What's only tested
Everything else is, including the whole page, the end of the day, the reports' figures, the book of visits, and that a newcomer can't tell whether anyone is in. The tests have people act at once, lose replies, crash the server, and compare it with a plain model on generated steps (src/routes.tests).

## Reading the code
Start with src/area.stet, which is what happens in one area, and src/duty.stet, which says whose job a chore is. src/state.stet has the saved data and its rules, and src/access.stet says who may see and do what. The screens are in site/src/.

The page uses Stet's look, data tables, sortable lists, dialogs, menus, toasts, combobox, avatars and icons. It leaves out tabs, since each screen has its own address; tooltips, since it's mostly used by touch; and relative times, since a sign-in board gives the time of day.

## Putting it online
Stet's pages are experimental, and `stet doc KNOWN.pages` lists their known bugs.

For a hosting service, run `stet release --verify --target x86_64-linux-gnu` and then `stet deploy docker`, which adds a Dockerfile and out/backup. Ship everything in out/, and give it these settings. `stet doc DEPLOY BACKUPS` has the rest.
- HOST=0.0.0.0 serves other machines, and PORT is 8080 by default. HOSTS lists the names that people call it by, separated by commas, such as notes.example.com or a router's nas.lan or nas.fritz.box. The server refuses any other, apart from an address or a local name such as localhost.
- STET_BEHIND_PROXY=https says that a proxy in front of it handles TLS. With no proxy, as on a local network, set it to `none`. Passwords and cookies then travel unencrypted.
- DATA is the folder that it saves in, which has to be on a disk that lasts. After the first start, set DATA_THERE=1, so that it won't start empty if that disk is missing. Back it up with `out/backup --from FOLDER --to NEW_FOLDER`, and never with cp.
- ADMIN_EMAIL and ADMIN_PASSWORD add a manager. Use an address that's yours, since its mail can reset the password. If no manager can sign in, a new address adds another.
- SMTP is the mail relay's HOST:PORT, and SMTP_LOGIN is user:password@HOST if it needs a login. MAIL_FROM is the sender's address, and SITE_URL is where a mail's links lead.
