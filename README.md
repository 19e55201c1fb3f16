# Last One Out

A shared workshop's sign-in board. Members check in and mark the areas that they're using. Anyone who leaves is shown the closing chores of the areas that they were last to use, and ticks them or passes them on with a note. The last one out sees only what remains, and the manager gets a report of what was left overnight, from which they can mark each chore as done. If someone forgot to check out, the others ask "Still here?", and after five minutes with no answer can look for them and take them off the board.

## Starting it

    ADMIN_EMAIL=you@example.com ADMIN_PASSWORD=a-long-password stet run --watch

That needs Node 22.15 or later. Open http://127.0.0.1:8081, and sign in with those details as the manager. Under Setup, add your areas or load the sample workshop, and set the time zone. Others create an account, with a code that `stet run` prints in place of mailing it, and you let them in under People. Any manager can demote or disable any other.

To check it, run `stet prove --thorough` and `stet test --thorough --scripts`. NOTES.md has the rules.

## Limits
- Names that only look alike are accepted, such as "Bo" with a Cyrillic "о" beside "Bo", for people and for areas.
- The five minutes after "Still here?" don't wait for mail. If it's late or lost, someone can be taken off before it reaches them.
- A server clock that ran fast can hold up reports. If someone checks in while it's ahead, that day doesn't end until the real time catches up, and new hours don't help.
- Disabling a manager leaves their invitations open. Withdraw those under People.

## What's proved
The proofs trust Stet's store and its sign-in. They don't rule out a panic, which saves nothing. They stop at the server's reply, so the whole page is only tested. They also go by accounts, so the names, times and notes that are sent with a chore, a question or a report are only tested. A name that's shown, even in an old report, changes if its owner changes it.

A chore *falls to* the last person to use its area, and to the last one out, as long as nobody else is using that area. An *old tick* is one that was made at least an hour ago. The whole building counts as an area.

### Of every change that the server can make
These are checked on each change too (`State.rules` in src/rules.stet).

Chores:
- Entering an area makes its chores due again.
- Nobody leaves an old tick of theirs standing in an area when they finish there, check out, say that they've gone or are taken off on a question. It does stand if a manager checks them out, which changes no chore. The rule doesn't cover the end of the day either.
- Nobody ticks, unticks or passes on a chore in an area that someone else is using, even if that person has been asked "Still here?". Taking them off may make their old ticks due.
- Only someone who has been let in works on chores, and only in their own name.
- Someone who is checked out never undoes another's tick, except by coming in, or as a manager who removes its chore or area.
- Nobody writes or changes another's note. It stays until its chore is removed, or someone enters the area once the chore is done.

The board:
- Only someone who has been let in goes on the board, and only by their own hand.
- Whoever empties an area by finishing there or checking out is recorded as its last one out, and nobody else is. That stays until someone enters, a day ends after they've gone, or the area is removed.
- You or a manager can take you off the board. Another member can only while they're checked in, and once you've left a question unanswered for between 5 and 30 minutes.
- The end of the day can take you off only if you've entered no area for four hours, and haven't finished in one or worked on a chore for one hour. That asking, answering and taking someone off keep you on the board too is only tested.
- A day that ends at once because of new hours takes nobody off the board, or out of an area. That its report lists them as still checked in is only tested.
- Only a member who is checked in asks "Still here?", and only of someone else who is. An open question is never restarted, and nobody is asked within ten minutes of answering.
- Only you can answer your question. You're left with none open whenever you enter or leave an area, work on a chore, open a question or take someone off.
- Nobody is in an area without being checked in, no tick stands in an area that another is using, and a day is open whenever someone is in. Data from another release is checked for all three at the start.

Visits, reports and setup:
- People leave the board one at a time, and each gets exactly one visit in the book. At the end of a day several may leave at once, and the number of their visits is checked but not proved.
- A visit says "last one out" exactly when the board does. It says "taken off" or "gone home" only if that could be how it ended, and then it's kept for the day's report, with whoever took them off.
- A day stays open until its end, which a manager can move, and a day that ends gets exactly one report. That it ends at the right time, and that a new hour doesn't report a date twice, are only tested.
- A past visit or report is never changed.
- Only a manager changes the areas, the chores, the settings or another's name, and an area isn't removed while it's in use.

### Of particular calls
These wouldn't cover a new call.

Coming and going:
- A member can always check in, enter an area, or finish in any but the building, which doesn't check them out. They can check out whenever they're in.
- A check-out answers "last" exactly when nobody else was in, and the board and the visit say the same.
- A member who is in can always ask anyone else who is in and hasn't just answered, singly or all at once. Each then has an open question, and you're told that you're being asked exactly when you have one.
- A member who is in can always say that they're still here. That changes no area or chore, and it then takes a new question, or a manager, for anyone to take them off.
- A member who is in can always say that they've gone. That, or being taken off, takes just that person out of every area, and changes no record of who was last.
- Taking someone off on a question goes by the very question that was confirmed, even for a manager. That it's accepted once the five minutes are up is only tested.
- Finishing in an area makes just your own old ticks there due. That the other ways of leaving undo no more than that is only tested.

Closing up:
- A member's tick or untick takes effect exactly when the chore exists, nobody else is using the area, nobody has entered it since their screen showed it, and they're checked in or the chore falls to them. To untick another's, they have to be checked in.
- Ticking a chore that you're shown as undone saves a new tick, with your name and the time. That the first of two members to tick keeps the credit is only tested.
- A chore can be passed on by just those that it falls to, and the pass is saved with its note.
- The leaving screen is sent every undone chore that falls to you, which for the last one out is every one that remains. None is given as yours that doesn't fall to you, or that another has done.
- There and on an area's screen, your own old tick in an area that you're still using counts as undone. Which chores get a working checkbox is only tested.
- Of the undone chores in a free area that isn't theirs, people who are in are offered just those that were passed on, or whose last user has gone. Gathering those into the reply is only tested.

The overnight report:
- The saved report has the day's date, its last one out, those who were taken off or said that they'd gone, and every undone chore of every area, even one that's still in use. Any tick that stands counts as done there, even an old one by someone who never checked out.
- A manager who opens a report from the list is sent all of its undone chores. The rest of what they're sent is only tested, and so is finding the latest report, here and for marking.
- Only a manager marks a chore from a report, and only one that the latest report has as undone. They needn't be checked in. It's accepted exactly when the chore still exists, nobody else is using its area, and nobody has entered it since their screen showed it.
- The chore is then ticked, in their name and at that time unless a tick already stood. Another's tick is never replaced. On the same terms they can undo their own tick, and no other, which makes the chore due.
- Marking or undoing changes nothing in any area but that chore's status, so it puts nobody on the board and leaves the notes. It books no visit, opens no day, and changes no report. Which chores get a button or "Done since" is only tested, and so are the notes under "Since this report".

Privacy (src/privacy.stet and src/visits.stet):
- Someone who hasn't been let in learns nothing from the board, the chores, their question or the visits.
- A member's book has only their own visits, and the board and the chores give away nothing from past visits or reports.
- The board and the chores don't give away who asked someone else, or who took someone else off. Only a manager's board gives away the saved time at which each person last used it, though everyone sees when people arrived, ticked, were asked and answered.
- That a member isn't sent when others entered an area inside the building, and that no other call gives anything away, are only tested.

## What's only tested
Everything else is, including setup, accounts, that no two people or areas get one name, mail, the warnings that you may be the last, and what's on the board. Finding those who forgot is proved, but that they're then checked out and have a visit booked is only tested. The job that ends a day checks, each time that it runs, that the day is due and that it isn't acting for anyone on the board.
- src/routes.tests compares the server with a plain model (src/model.tests) on generated steps. Those include questions and their answers, days passing, restarts, out-of-date screens, and the manager's check-outs, marking and changes of setup. It also has everyone act at once, and looks for an order that explains what they saw.
- src/questions.tests, src/departures.tests and src/question_mail.tests go through an evening when someone forgot, on the page too, and with mail down.
- src/leftovers.tests goes through the morning after, on the page too, with generated notes and changes of hour and zone.
- src/names.tests tries renamings, invitations and lettings in, on generated steps and all at once. It also tries every way of naming a person or an area with characters that can't be seen, and with real names in several scripts.
- src/links.tests presses every link, as a visitor, a newcomer, a member and a manager.
- src/rules.tests breaks each rule on purpose, and src/access.tests looks for leaks through every route.
- Other tests lose replies, and crash the server or its disk during a check-out and at the end of a day. They try a sample of the possible orders and faults.

## Reading the code
Start with src/area.stet, which is what happens in one area, and src/duty.stet, which says whose job a chore is. src/questions.stet and src/departures.stet are how members settle that someone has gone home, and src/leftovers.stet is how a manager marks chores from the report. src/state.stet has the saved data and src/rules.stet its rules, with the details in src/area_rules.stet, src/day_rules.stet and src/question_rules.stet, and src/access.stet says who may see and do what. The screens are in site/src/.

The page uses Stet's look, data tables, sortable lists, dialogs, menus, toasts, combobox, avatars and icons. It leaves out tabs, since each screen has its own address; tooltips, since it's mostly used by touch; and relative times, since a sign-in board gives the time of day.

## Putting it online
Stet's pages are experimental, and `stet doc KNOWN.pages` lists their known bugs.

For a hosting service, run `stet release --verify --target x86_64-linux-gnu` and then `stet deploy docker`, which adds a Dockerfile and out/backup. Ship everything in out/, and give it these settings. `stet doc DEPLOY BACKUPS` has the rest.
- HOST=0.0.0.0 serves other machines, and PORT is 8080 by default. HOSTS lists the names that people call it by, separated by commas, such as notes.example.com or a router's nas.lan or nas.fritz.box. The server refuses any other, apart from an address or a local name such as localhost.
- STET_BEHIND_PROXY=https says that a proxy in front of it handles TLS. With no proxy, as on a local network, set it to `none`. Passwords and cookies then travel unencrypted.
- DATA is the folder that it saves in, which has to be on a disk that lasts. After the first start, set DATA_THERE=1, so that it won't start empty if that disk is missing. Back it up with `out/backup --from FOLDER --to NEW_FOLDER`, and never with cp.
- ADMIN_EMAIL and ADMIN_PASSWORD add a manager. Use an address that's yours, since its mail can reset the password. If no manager can sign in, a new address adds another.
- SMTP is the mail relay's HOST:PORT, and SMTP_LOGIN is user:password@HOST if it needs a login. MAIL_FROM is the sender's address, and SITE_URL is where a mail's links lead. If mail can't be sent, "Still here?" only shows on the page.
