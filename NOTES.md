# Notes

## Open questions
- **Should a manager who is added at start-up get another name if "Manager" is taken?** No new name may read as another member's, but such a manager is never refused, since that's the way back in when nobody can sign in. For now they're called "Manager" regardless, and can change it.

## Rules that always hold
1. Entering an area makes its finished chores due again, and starts a new round, so that a tick from before then is refused.
2. Nobody ticks, unticks or passes on a chore in an area that someone else is using, in another's name, or before they've been let in. That holds whether or not that person has been asked "Still here?". Nobody changes another's note.
3. Whoever empties the workshop by checking out is recorded as last, and nobody else is. So of two people who check out at once, exactly one is last. However people answer, take off and check out at once, each visit is booked once, and at most one person is last. The check-out's answer and the book of visits say the same, and the record stays until someone enters or the day ends.
4. The last one out is shown every chore that remains, and none that someone else has done. Anyone else is given just the chores of the areas that they were last to use.
5. Nobody is in an area without being checked in.
6. Only you can put yourself on the board, and only once you've been let in. Only you or a manager can take you off it, or the end of the day if you haven't checked in or entered an area for four hours, nor done anything for one. Anyone else can only while they're checked in, and on a question that's still open after five minutes unanswered.
7. Only a manager changes the areas, the chores and the settings, and an area isn't removed while it's in use.
8. A past visit or an overnight report is never changed.
9. Each day that anyone was in ends with exactly one report for the managers, which has every chore that's undone then.
10. Nobody leaves an area, by finishing there, checking out, saying that they've gone or being taken off on a question, with an hour-old tick of theirs still standing in it.
11. Someone who is checked out never undoes another's tick, and the page doesn't offer to.
12. No renaming, invitation or letting in gives one name to two people who have been let in or invited, including those since disabled, and no new name of an area is another area's. Case, spacing and characters that can't be seen are ignored.
13. What a member who isn't a manager is sent doesn't depend on when anyone else last used the board, beyond the arrivals, departures, chores, questions and answers that it shows. Only the person concerned is told who asked them or took them off.
14. A person has one open question at most, which only someone else who is checked in can ask. It isn't restarted, and nobody is asked within ten minutes of answering.
15. Only you can answer your question, and whenever you use the board, you do.
16. A manager's check-out of someone changes no chore, so that person's ticks stand, even if they had an open question.
17. Only a manager marks a chore from a report, and the tick is in their own name. They undo only their own ticks there.
18. Marking puts nobody on the board, books no visit, and changes no other chore. The report goes on listing and counting what was left that night, with its notes.
19. Every link that a person is shown leads where it says. Someone who is waiting is told so at any screen that's for members.
20. A day that ends at once because of new hours takes nobody off the board, or out of an area.

Who may see and do what:

| Who | Sees | Does |
|-|-|-|
| A visitor | Nothing | Joins, or signs in |
| Someone waiting to be let in | Their own name | Changes their name and password |
| A member | The board with its questions and answers, every area's chores, and their own visits | Checks in and out, marks areas, ticks chores and passes them on, asks and answers "Still here?", and takes off someone who doesn't answer |
| A manager | All that, and the overnight reports, everyone's visits and email addresses, and when each person who is in last used the board | Sets up the workshop, lets people in, checks out someone who forgot, and marks chores as done from the latest report |

## Other rules
- Everyone who is checked in is using "Whole building", which has chores such as locking the door. It can't be renamed or removed.
- The board lists people in the order that they arrived, both in the building and in each area.
- Marking an area checks you in, and checking out takes you out of every area.
- Anyone who is checked in may tick or untick a chore in an area that nobody else is using. Only the person it falls to may pass it on.
- A tick is refused if someone has entered the area since the screen showed it.
- Your own tick stays on your list as done for an hour, so that you can undo it.
- If you're still using an area an hour after your tick there, you're shown that chore as due, and can tick it afresh or pass it on. That goes for "Whole building" too. Others and the report see the tick until you finish there or check out, when it's due for everyone.
- Your tick stands if you weren't using its area, if you left within the hour, or if a manager checks you out or the end of the day takes you off the board.
- A chore that's passed on goes to nobody by name. It's offered to everyone who leaves later, and falls to the last one out.
- Checking out never waits for chores. What you leave unticked is offered to the others, as if you'd passed it on.
- After checking out, you can still tick what fell to you, until someone enters or the day ends.
- If you're still in when the day ends, the areas that you were last to use stay yours.
- A chore's notes stay until someone enters its area while it's done, so they outlast a tick that lapses or is undone. Each person has one, which a later note replaces.
- A new chore starts out due. Rewording one doesn't make it due again.
- If two managers answer the same newcomer, the first answer stands.
- Someone who is waiting or was turned away keeps no name from anyone, and a withdrawn invitation frees its name. Someone who is waiting may choose any name.
- A name that's already saved stays until it's changed, even if it would now be refused. Any change makes it a new name, even one of case or spacing. A manager who is added at start-up is called "Manager", even if someone else is.
- Spaces inside a name are ignored too, as are line breaks, control characters, joiners and characters that Unicode gives no shape, so "Bo K" and "bok" are one name. Accents count.
- A member's or an area's new name is refused, even if nobody has one like it, if none of it can be seen, or if it has a hidden character that can reorder its letters. Those are the ones that set the direction of text, blank placeholders, and rare separators such as U+001F. A direction mark is allowed at its end, or before its first letter.
- The sample workshop only loads into an empty one.
- A manager's check-out of someone is refused if that person has done anything since the manager was asked to confirm it.
- Someone whom a manager checks out or disables, or who forgets, isn't recorded as last, and has no time of leaving.
- Using the board means checking in, marking or finishing in an area, working on a chore, even from a report, asking, answering or taking someone off. Looking, being asked, a call that's refused and a manager's own jobs, such as checking someone out, don't count.
- A question ends when it's answered, when that person leaves the board, or after 30 minutes. It outlasts a restart and the asker's leaving. Asking again meanwhile is accepted, and it still names the first asker.
- "I think I'm the last" asks everyone else, apart from those who have an open question or have just answered.
- "I'm still here" with no open question counts as using the board, but isn't shown as an answer, and doesn't stop anyone from asking.
- An answer stays on the board for the rest of that visit, or until the next question. Its ten minutes run on even if the person leaves and comes back.
- Someone who is asked sees it on every screen, and gets one mail. If that can't be sent before the question ends, it's dropped.
- Taking someone off is confirmed first, with the areas to look in. It's refused if they've answered since, even if they've then been asked again.
- "I've already gone home" is offered to anyone on the board, and is confirmed first.
- Someone who is taken off or says that they've gone leaves every area, has no time of leaving, and isn't recorded as last by it. An area that they had already finished in keeps its "Last used by". Their visit says how it ended, and who took them off. That day's report adds the time, and the areas that they had marked, as those were then called.
- Someone who is taken off is told who did it and when, by one mail, and on the board until they next check in. The mail gives the time in the workshop's zone.
- If everyone else on the board has an open question, the leaving screen of someone who is checked in says "You may be the last", with or without chores to do, and checking out first warns that nobody may be left to lock up.
- The day ends at an hour that the manager sets, which starts as 4 AM, and the report is what was undone then.
- A day on which nobody was in has no report. A report lists and counts separately the areas that someone is still checked in to, including the building. Those don't count towards "Often left".
- The latest finished report has "Mark as done" beside each chore that it lists as undone, even in an area that was still in use, unless the chore has been removed. That ticks the chore on the board, however it's worded now. The manager needn't be checked in.
- While that chore is ticked, by anyone, the report says "Done since by" whom and when, with the date if that wasn't today. If it falls due again, the button comes back. Marking one that's already ticked is accepted, and the first to tick keeps the credit.
- Beside each chore that it lists as undone, the latest finished report also shows any note that the chore has now and didn't have that night, under "Since this report". The same words from the same person aren't shown twice. A note that has since been replaced stays above it.
- Older reports show only what was saved that night, with no button, no "Done since" and no later notes.
- A manager can undo their own tick on the latest report, wherever they made it. The chore is then due, even if it had been passed on.
- Marking or undoing is refused, with the reason, if someone else is using the area or has entered it since the screen showed it, if the chore has been removed, or if a newer report has come. So "Lock up" can't be marked while anyone else is checked in.
- Marking doesn't give a day a report. If the day gets one, it lists the chore as done that day, even if it was marked before anyone came in, and the hour or the zone has been changed since.
- "Often left" has up to five chores that are in more than one of the latest 30 reports. The screens list the latest 366 reports and 1,000 visits, though all are kept.
- The day ends by the workshop's time zone, which starts as UTC. Times are shown in the device's.
- New hours apply to the day that's under way. If its night has already passed by them, it ends at once, and its report lists everyone on the board as still checked in. The next ordinary end of a day treats them as usual, however soon it comes. A later hour doesn't bring back a day that has ended, but a change of time zone may give a date two reports.
