# Notes

## Open questions
- **Should names that only look alike be refused too?** For now "Bo." and a "Bo" with a Cyrillic "о" both differ from "Bo", so a determined member could still pass for him in a report. People shows a manager the address behind each name. A manager could instead approve each new name.

## Rules that always hold
1. Entering an area makes its finished chores due again, and starts a new round, so that a tick from before then is refused.
2. Nobody ticks, unticks or passes on a chore in an area that someone else is using, in another's name, or before they've been let in. Nobody changes another's note.
3. Whoever empties the workshop by checking out is recorded as last, and nobody else is. So of two people who check out at once, exactly one is last. The check-out's answer and the book of visits say the same, and the record stays until someone enters or the day ends.
4. The last one out is shown every chore that remains, and none that someone else has done. Anyone else is given just the chores of the areas that they were last to use.
5. Nobody is in an area without being checked in.
6. Only you can put yourself on the board, and only once you've been let in. Only you or a manager can take you off it, or the end of the day if you haven't checked in or entered an area for four hours, nor done anything for one.
7. Only a manager changes the areas, the chores and the settings, and an area isn't removed while it's in use.
8. A past visit or an overnight report is never changed.
9. Each day that anyone was in ends with exactly one report for the managers, which has every chore that's undone then.
10. Nobody leaves an area, by finishing there or checking out, with an hour-old tick of theirs still standing in it.
11. Someone who is checked out never undoes another's tick, and the page doesn't offer to.
12. No renaming, invitation or letting in gives one name to two people who have been let in or invited, including those since disabled. Case and spaces are ignored.
13. What a member who isn't a manager is sent doesn't depend on when anyone else last used the board, beyond the arrivals, departures and chores that it shows.

Who may see and do what:

| Who | Sees | Does |
|-|-|-|
| A visitor | Nothing | Joins, or signs in |
| Someone waiting to be let in | Their own name | Changes their name and password |
| A member | The board, every area's chores, and their own visits | Checks in and out, marks areas, ticks chores and passes them on |
| A manager | All that, and the overnight reports, everyone's visits and email addresses, and when each person who is in last used the board | Sets up the workshop, lets people in, and checks out someone who forgot |

## Other rules
- Everyone who is checked in is using "Whole building", which has chores such as locking the door. It can't be renamed or removed.
- The board lists people in the order that they arrived, both in the building and in each area.
- Marking an area checks you in, and checking out takes you out of every area.
- Anyone who is checked in may tick or untick a chore in an area that nobody else is using. Only the person it falls to may pass it on.
- A tick is refused if someone has entered the area since the screen showed it.
- Your own tick stays on your list as done for an hour, so that you can undo it.
- If you're still using an area an hour after your tick there, you're shown that chore as due, and can tick it afresh or pass it on. That goes for "Whole building" too. Others and the report see the tick until you finish there or check out, when it's due for everyone.
- Your tick stands if you weren't using its area, if you left within the hour, or if a manager or the end of the day takes you off the board.
- A chore that's passed on goes to nobody by name. It's offered to everyone who leaves later, and falls to the last one out.
- Checking out never waits for chores. What you leave unticked is offered to the others, as if you'd passed it on.
- After checking out, you can still tick what fell to you, until someone enters or the day ends.
- If you're still in when the day ends, the areas that you were last to use stay yours.
- A chore's notes stay until someone enters its area while it's done, so they outlast a tick that lapses or is undone. Each person has one, which a later note replaces.
- A new chore starts out due. Rewording one doesn't make it due again.
- If two managers answer the same newcomer, the first answer stands.
- Someone who is waiting or was turned away keeps no name from anyone, and a withdrawn invitation frees its name. Someone who is waiting may choose any name.
- Names that already clash stay until they're changed, and a change of case or spacing doesn't count as one. A manager who is added at start-up is called "Manager", even if someone else is.
- Spaces inside a name are ignored too, as are invisible characters, so "Bo K" and "bok" are one name. Accents count.
- Two areas can't share a name. The sample workshop only loads into an empty one.
- A manager's check-out of someone is refused if that person has done anything since the manager was asked to confirm it.
- Someone whom a manager checks out or disables, or who forgets, isn't recorded as last, and has no time of leaving.
- The day ends at an hour that the manager sets, which starts as 4 AM, and the report is what was undone then.
- A day on which nobody was in has no report. A report lists and counts separately the areas that someone is still checked in to, including the building. Those don't count towards "Often left".
- "Often left" has up to five chores that are in more than one of the latest 30 reports. The screens list the latest 366 reports and 1,000 visits, though all are kept.
- The day ends by the workshop's time zone, which starts as UTC. Times are shown in the device's.
- New hours apply to the day that's under way. If its night has already passed by them, it ends at once. A later hour doesn't bring back a day that has ended, but a change of time zone may give a date two reports.
