# Last One Out

Last One Out is a sign-in board for a shared workshop, which spreads the closing chores among people as they leave. Members check in and mark the areas that they're using. Anyone who leaves is shown the chores of the areas that they were last to use, and ticks them or passes them on with a note. The last one out sees only what remains, and the manager gets a report of what was left overnight.

If someone forgot to check out, the others can ask "Still here?". After five minutes with no answer, they can look for that person and take them off the board.

## Trying it
You need Stet, and Node 22.15 or later. Start the server from this folder:

    ADMIN_EMAIL=you@example.com ADMIN_PASSWORD=a-long-password stet run --watch

Then play one evening, as the manager and as a member called Ann.

1. Open http://127.0.0.1:8081, and sign in with that address and password. You're the manager. Under **Setup**, press **Load a sample workshop**, which has 19 chores.
2. Open the same address in a private window, for Ann. Press **Create an account**, fill in the form, and press **Join**. The server prints her code in your terminal, in place of mailing it. Enter that, and press **Join** again.
3. As the manager, go to **People** and press **Let in**.
4. On the **Board**, press **Use this area** on Metal shop as the manager, and on Wood shop as Ann.
5. As the manager, press **I'm leaving**. You're shown Metal shop's three chores. Tick "Close the welding gas" and "Switch off the compressor", and press **Check out**.
6. As Ann, press **I'm leaving**. Her screen says "You're the last one out", and lists the 17 chores that are left. They include the areas that nobody used, since a new chore starts out due. Press **Check out**, and then **Check out anyway**.
7. As the manager, go to **Overnight**, which says "17 chores left undone" for the day so far. When the day ends, that becomes the night's report, and each chore on it has **Mark as done**.

For a real workshop, list your own areas and chores under **Setup**, and set the time zone there, since the day otherwise ends at 4 AM by UTC. Any manager can demote or disable any other. A name that's shown, even in an old report, changes if its owner changes it. NOTES.md has the other rules.

## Limits
- Names that only look alike are accepted, such as "Bo" with a Cyrillic "о" beside "Bo", for people and for areas.
- The five minutes after "Still here?" don't wait for mail. If it's late or lost, someone can be taken off before it reaches them.
- A server clock that ran fast can hold up reports. If someone checks in while it's ahead, that day doesn't end until the real time catches up, and new hours don't help.
- Disabling a manager leaves their invitations open. Withdraw those under People.

## What's proved
The proofs cover the server, as far as its replies. They trust Stet's store and its sign-in, and they don't rule out a panic, which saves nothing. The whole building counts as an area.

These hold for every change that the server can make, including any that's added later:
- Entering an area makes its finished chores due again.
- Nobody ticks, unticks or passes on a chore in an area that someone else is using. Only members work on chores, and only in their own name.
- Whoever empties an area by finishing there or checking out is recorded as its last one out, and nobody else is.
- A tick that's an hour old doesn't stand once its maker finishes in its area, or goes from it by checking out, by saying that they've gone or by being taken off on a question. A manager's check-out of someone changes no chore.
- Only you can put yourself on the board. You or a manager can check you out. Another member can only take you off once you've left "Still here?" unanswered for five minutes, and the end of the day only removes you if you've entered no area for four hours.
- A day that ends gets exactly one report, and a past report or visit is never changed.
- Only a manager adds, edits or removes areas and chores, or sets when the day ends.

These hold for the calls that there are today:
- A member can always check in, and can check out whenever they're in. A check-out answers "last" exactly when nobody else was in, so of two people who check out at once, just one is last.
- The leaving screen is sent every undone chore of the free areas that you were last to use, and for the last one out, every one that remains. No chore that another has done is given as yours.
- A tick by a member who is checked in is accepted exactly when the chore exists, nobody else is using its area, and nobody has entered that since their screen showed it.
- A night's report has every chore that was undone as the day ended, and a manager who opens it from the list is sent them all. Marking one as done changes no other chore, and puts nobody on the board.
- Someone who hasn't been let in learns nothing from the board, the chores or the visits. A member's list of visits has only their own, and the board doesn't say who asked someone else.

`stet prove --list-claims` lists every claim.

## What's only tested
Everything else is only tested. That includes:
- the whole page, and the names, times and notes that it's sent;
- accounts, mail, setting up, and that no two people or areas get one name;
- that a day ends at the right time, and that those who forgot then come off the board;
- that someone can in fact be taken off once the five minutes are up, and that only their old ticks then fall due;
- finding the latest report, and what it shows besides the undone chores;
- that no other call gives away anything private.

The server also checks as it runs that a day is due before it ends, that no person on the board is ending it, and that it books as many visits as people came off the board.

To check it all, run `stet prove --thorough` and then `stet test --thorough --scripts`, which can take half an hour. The tests open the real page against the real server, and they lose replies and crash the server or its disk, in a sample of the possible orders. src/routes.tests compares the server with a plain model (src/model.tests) on generated steps, also with everyone acting at once. src/rules.tests breaks each rule on purpose, and src/access.tests looks for leaks through every route.

## Reading the code
Start with src/area.stet, which is what happens in one area, and src/duty.stet, which says whose job a chore is. The screens are in site/src/.

| For | Read, in src/ |
|-|-|
| The saved data | state.stet and records.stet |
| The rules that every change has to follow | rules.stet, with the details in area_rules.stet, day_rules.stet and question_rules.stet |
| Who may see and do what | access.stet |
| Coming and going | presence.stet and exits.stet |
| Ticking chores and passing them on | closing.stet |
| Settling that someone has gone home | questions.stet and departures.stet |
| The end of the day | days.stet and forgetful.stet |
| The reports, and marking chores from them | nights.stet and leftovers.stet |
| Who may have a name | names.stet |
| What the tests share | helpers.tests |

The page uses Stet's look, data tables, sortable lists, dialogs, menus, toasts, combobox, avatars and icons. It leaves out tabs, since each screen has its own address; tooltips, since it's mostly used by touch; and relative times, since a sign-in board gives the time of day.

## Putting it online
Stet's pages are experimental, and `stet doc KNOWN.pages` lists their known bugs.

For a hosting service, run `stet release --verify --target x86_64-linux-gnu` and then `stet deploy docker`, which adds a Dockerfile and out/backup. Ship everything in out/, and give it these settings. `stet doc DEPLOY BACKUPS` has the rest.
- HOST=0.0.0.0 serves other machines, and PORT is 8080 by default. HOSTS lists the names that people call it by, separated by commas, such as notes.example.com or a router's nas.lan or nas.fritz.box. The server refuses any other, apart from an address or a local name such as localhost.
- STET_BEHIND_PROXY=https says that a proxy in front of it handles TLS. With no proxy, as on a local network, set it to `none`. Passwords and cookies then travel unencrypted.
- DATA is the folder that it saves in, which has to be on a disk that lasts. After the first start, set DATA_THERE=1, so that it won't start empty if that disk is missing. Back it up with `out/backup --from FOLDER --to NEW_FOLDER`, and never with cp.
- ADMIN_EMAIL and ADMIN_PASSWORD add a manager. Use an address that's yours, since its mail can reset the password. If no manager can sign in, a new address adds another.
- SMTP is the mail relay's HOST:PORT, and SMTP_LOGIN is user:password@HOST if it needs a login. MAIL_FROM is the sender's address, and SITE_URL is where a mail's links lead. If mail can't be sent, "Still here?" only shows on the page.
