# Last One Out

A shared workshop's sign-in board. Members check in and mark the areas that they're using. Anyone who leaves is shown the closing chores of the areas that they were last to use, and ticks them or passes them on with a note. The last one out sees only what remains, and the manager gets a report of what was left overnight, from which they can mark each chore as done. If someone forgot to check out, the others ask "Still here?", and after five minutes with no answer can look for them and take them off the board.

## Starting it

    ADMIN_EMAIL=you@example.com ADMIN_PASSWORD=a-long-password stet run --watch

That needs Node 22.15 or later. Open http://127.0.0.1:8081, and sign in with those details as the manager. Under Setup, add your areas or load the sample workshop, and set the time zone. Others create an account, with a code that `stet run` prints in place of mailing it, and you let them in under People. Any manager can demote or disable any other.

To check it, run `stet prove --thorough` and `stet test --thorough --scripts`. NOTES.md has the rules and the open questions.

## What's proved
The proofs trust Stet's store and its sign-in. They don't rule out a panic, which saves nothing, and they stop at the server's reply, so the whole page is only tested.

These are proved of every change that the server can make, and are checked on each one too (`State.rules` in src/state.stet):
- Entering an area makes its chores due again, and starts a new round.
- Nobody leaves an area or the building, by finishing there, checking out, saying that they've gone or being taken off on a question, with an hour-old tick of theirs standing in it.
- Someone who is checked out never undoes another's tick, except by coming in, or as a manager who removes its chore or area.
- Nobody ticks, unticks or passes on a chore in an area that someone else is using, in another's name, or before they've been let in. Asking that person changes nothing there, and the one exception is that their hour-old ticks fall due in a change that takes someone off on a question. Nobody writes another's note, and it stays until its chore is removed, or someone enters once it's done.
- A change that books a visit as a manager's check-out changes no chore, so that person's ticks stand.
- Whoever leaves an area or the building empty is recorded as its last one out, unless they say that they'd already gone, and nobody else is. That stays until someone enters, a day ends after they've gone, or the area is removed. A visit is booked as “last one out” exactly when the board says so.
- People leave the board one at a time, and each gets exactly one visit in the book. The end of a day is the exception, where the number of visits is only checked. A visit says “taken off” or “gone home” only if that could be how it ended, names whoever took them off, and is kept for the day's report.
- Only someone who has been let in goes on the board, and only by their own hand. Only they or a manager can take them off it, or the end of the day if they've entered nowhere for four hours, and haven't finished in an area, worked on a chore, asked, answered or taken anyone off for one. That the last three are counted there is only tested. Any other member can take them off only while checked in, and on a question that has been open for five minutes unanswered, and under 30.
- A question is only asked by a member who is checked in, of someone else who is. An open one is never restarted, and nobody is asked within ten minutes of answering. Only its own person answers it, and whoever enters or leaves anywhere, changes a chore, opens a question or takes someone off is left with no open question.
- Nobody is in an area without being checked in, a day is open whenever someone is in, and no tick stands in an area that another is using. Data that another release saved is checked for all three at the start.
- A day stays open until its time has come, and one that ends gets exactly one report. That it ends at the right time, and that a new hour doesn't report a date twice, are only tested.
- Only a manager changes the areas, the chores, the settings or another's name, and an area isn't removed while it's in use.
- A past visit or report is never changed. These rules go by accounts, so the name that's shown beside a tick, a visit or a report changes if its owner changes it.

These are proved of particular calls, so they wouldn't cover a new one:
- A member can always check in, enter an area that exists, or finish in one without being checked out, and can check out whenever they're in. A check-out answers “last” exactly when nobody else was in, and the board and the visit that it books say the same.
- A member who is checked in can always ask anyone else who is in and hasn't just answered, singly or all at once, and each then has an open question. Someone is sent an asker exactly when they have one.
- A member who is on the board can always say that they're still here, which changes no area or chore, and they then can't be taken off without a new question. They can always say that they've gone.
- Saying that you've gone, or being taken off, takes just that person out of the building and every area, and changes no record of who was last. Taking off goes by the very question that was confirmed, even for a manager. That it's accepted once the five minutes are up is only tested.
- Finishing in an area makes just your own hour-old ticks there due. That checking out undoes no more than that is only tested.
- A member's tick or untick is accepted and takes effect exactly when the chore exists, the round is current, nobody else is using the area, and they're checked in or the chore falls to them. To untick another's, they have to be checked in. A chore that they're shown as undone gets a new tick, with its own time. It can be passed on by just those that it falls to, and the pass is saved with its note.
- The leaving screen is sent every undone chore that falls to the person, which for the last one out is every one that remains. Nobody is given as theirs a chore that doesn't fall to them, or that another has done. There and on an area's screen, their own hour-old tick in an area that they're still using counts as undone. The notes and names that go with a chore, and whether its checkbox is offered, are only tested.
- Of a free area's undone chores, others who are in are offered just those that were passed on, or whose owner has gone. Gathering those into the reply is only tested.
- The report that's saved has the day's date, its last one out, those who were taken off or said that they'd gone, and every undone chore of every area, even one that's still in use. A manager who asks for it by its id is sent all of those chores. Finding the latest report, sending those people with the areas that they had marked, the chores that were done, which areas it shows as in use, and the figures are only tested.
- Only a manager marks a chore from a report, and only one that the latest report has as undone. That's accepted exactly when the chore still exists, the round is current and nobody else is using its area, whether or not they're checked in. The chore is then ticked, in their name and at that time unless a tick already stood, and another's tick is never replaced. On the same terms they can undo their own tick, and no other, which makes the chore due.
- Marking or undoing changes nothing in any area but that chore's status, so it puts nobody on the board and leaves the notes. It books no visit, opens no day, and changes no report. Finding the latest report, which chores get a button, and "Done since" are only tested.
- Someone who hasn't been let in gets the same reply from the board, the chores, their question and the visits, whatever is saved. A member's book has only their own visits. The board and the chores don't depend on past visits or reports (src/privacy.stet). Apart from a manager's board, they don't depend on the saved times at which people last used the board either, apart from those of a question and its answer. Nor do they depend on who asked someone else, or who took someone else off. Each area also keeps when its users entered, and that a member isn't sent that is only tested. That no other call gives anything away is only tested.

## What's only tested
Everything else is, including setup, accounts, that no two people get one name, mail, the warnings that you may be the last, and what's on the board. Finding those who forgot is proved, but that they're then checked out and have a visit booked is only tested. The job that ends a day checks, each time that it runs, that the day is due and that it isn't acting for one of the people that it checks out.
- src/routes.tests compares the server with a plain model (src/model.tests) on generated steps. Those include questions and their answers, days passing, restarts, out-of-date screens, and the manager's check-outs, marking and changes of setup. It also has everyone act at once, and looks for an order that explains what they saw.
- src/questions.tests, src/departures.tests and src/question_mail.tests go through an evening when someone forgot, on the page too, and with mail down.
- src/leftovers.tests goes through the morning after, on the page too.
- src/names.tests tries renamings, invitations and lettings in, on generated steps and all at once.
- src/state.tests breaks each rule on purpose, and src/access.tests looks for leaks through every route.
- Other tests lose replies, and crash the server or its disk during a check-out and at the end of a day. They try a sample of the possible orders and faults.

## Reading the code
Start with src/area.stet, which is what happens in one area, and src/duty.stet, which says whose job a chore is. src/questions.stet and src/departures.stet are how members settle that someone has gone home, and src/leftovers.stet is how a manager marks chores from the report. src/state.stet has the saved data and its rules, with the details in src/area_rules.stet, src/day_rules.stet and src/question_rules.stet, and src/access.stet says who may see and do what. The screens are in site/src/.

The page uses Stet's look, data tables, sortable lists, dialogs, menus, toasts, combobox, avatars and icons. It leaves out tabs, since each screen has its own address; tooltips, since it's mostly used by touch; and relative times, since a sign-in board gives the time of day.

## Putting it online
Stet's pages are experimental, and `stet doc KNOWN.pages` lists their known bugs.

For a hosting service, run `stet release --verify --target x86_64-linux-gnu` and then `stet deploy docker`, which adds a Dockerfile and out/backup. Ship everything in out/, and give it these settings. `stet doc DEPLOY BACKUPS` has the rest.
- HOST=0.0.0.0 serves other machines, and PORT is 8080 by default. HOSTS lists the names that people call it by, separated by commas, such as notes.example.com or a router's nas.lan or nas.fritz.box. The server refuses any other, apart from an address or a local name such as localhost.
- STET_BEHIND_PROXY=https says that a proxy in front of it handles TLS. With no proxy, as on a local network, set it to `none`. Passwords and cookies then travel unencrypted.
- DATA is the folder that it saves in, which has to be on a disk that lasts. After the first start, set DATA_THERE=1, so that it won't start empty if that disk is missing. Back it up with `out/backup --from FOLDER --to NEW_FOLDER`, and never with cp.
- ADMIN_EMAIL and ADMIN_PASSWORD add a manager. Use an address that's yours, since its mail can reset the password. If no manager can sign in, a new address adds another.
- SMTP is the mail relay's HOST:PORT, and SMTP_LOGIN is user:password@HOST if it needs a login. MAIL_FROM is the sender's address, and SITE_URL is where a mail's links lead. If mail can't be sent, "Still here?" only shows on the page.
