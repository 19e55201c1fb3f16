# Notes

## Rules that always hold
1. **Entering** an area makes its finished chores due again, and a tick from a screen that was drawn before then is refused.
2. **Nobody closes up around someone else.** Nobody ticks, unticks or passes on a chore in an area that another is using, in another's name, or before they've been let in. Nobody changes another's note, and someone who is checked out never undoes another's tick.
3. **Whoever empties the workshop by checking out is recorded as last,** and nobody else is. However many leave at once, and in whatever way, each visit is booked once and at most one person is last. The check-out's answer and the book of visits say the same, and the record stays until someone enters or the day ends.
4. **The last one out is shown every chore that remains,** and none that someone else has done. Anyone else is given just the chores of the areas that they were last to use.
5. **Only you can put yourself on the board,** once you've been let in, and nobody is in an area without being checked in.
6. **There are just four ways off the board,** which are in the table below. They decide who is recorded as last, and whether your *old ticks* fall due. Those are the ticks that you made at least an hour ago, in the areas that you're leaving. No other tick changes.
7. **A person has one open question at most.** Only someone else who is checked in can ask it, it isn't restarted, and nobody is asked within ten minutes of answering. Only you can answer yours, and whenever you use the board, you do.
8. **Each day that anyone was in ends with exactly one report,** which has every chore that's undone then. A past report or visit is never changed.
9. **Marking a chore from a report changes no other chore,** puts nobody on the board and books no visit. Only a manager does it, in their own name, and they undo only their own ticks there.
10. **Only a manager changes the areas, the chores and the settings,** and an area isn't removed while it's in use.
11. **No new name reads as another's.** That goes for areas, and for people who have been let in or invited, even if they've since been disabled. The one exception is a manager who is added at start-up, who is always called "Manager".
12. **Only a manager learns when someone else last used the board,** beyond the arrivals, departures, chores, questions and answers that it shows. Only the person concerned is told who asked them or took them off.
13. **Every link leads where it says.** Someone who is waiting is told so at any screen that's for members.

| Way off the board | Old ticks | Recorded as last | Time of leaving |
|-|-|-|-|
| You check out. Finishing in one area does the same for that area | Fall due | Wherever you were the only one | Saved |
| You say that you've gone, or someone who is checked in takes you off, on a question that's still open after five minutes | Fall due | No | Not known |
| A manager checks you out or disables you | Stand | No | Not known |
| The day ends, and you haven't checked in or entered an area for four hours, nor used the board for one. A day that new hours end at once takes nobody off the board, or out of an area | Stand | No | Not known |

| Who | Sees | Does |
|-|-|-|
| A visitor | Nothing | Joins, or signs in |
| Someone waiting to be let in | Their own name | Changes their name and password |
| A member | The board with its questions and answers, every area's chores, and their own visits | Checks in and out, marks areas, ticks chores and passes them on, asks and answers "Still here?", and takes off someone who doesn't answer |
| A manager | All that, and the overnight reports, everyone's visits and email addresses, and when each person who is in last used the board | Sets up the workshop, lets people in, checks out someone who forgot, and marks chores as done from the latest report |

## Other rules

### The board
- Everyone who is checked in is using "Whole building", which can't be renamed or removed. Marking an area checks you in, and checking out takes you out of every area.
- The board lists people in the order that they arrived, both in the building and in each area.
- Using the board means checking in, marking or finishing in an area, working on a chore, even from a report, asking, answering or taking someone off. Looking, being asked, a call that's refused and a manager's own jobs, such as checking someone out, don't count.
- A manager's check-out of someone is refused if that person has used the board since the manager was asked to confirm it.

### Chores
- Anyone who is checked in may tick or untick a chore in an area that nobody else is using. After checking out, you can still tick what fell to you, until someone enters or the day ends. The page only offers a checkbox that you may use.
- Your own tick stays on your list for an hour, so that you can undo it. If you're still using its area after that, even "Whole building", you're shown the chore as due, and can tick it afresh or pass it on. Others and the report see the tick until it falls due by rule 6.
- A chore *falls to* the last person to use its area, and to the last one out, while nobody else is using that area. Only they may pass it on, and it goes to nobody by name. It's offered to everyone who leaves later, and falls to the last one out. Checking out never waits for chores, and what you leave unticked is offered in the same way.
- Each person has one note on a chore, which a later one replaces unless that's blank. Notes stay until someone enters the area while the chore is done.
- A new chore starts out due, and rewording one doesn't make it due again. The sample workshop only loads into an empty one.

### "Still here?"
- Someone who is asked sees it on every screen, and gets one mail, which is dropped if it can't be sent before the question ends. Asking again meanwhile is accepted, and the question still names the first asker.
- A question ends when it's answered, when its person leaves the board, or after 30 minutes. It outlasts a restart and the asker's leaving.
- "I think I'm the last" asks everyone else, apart from those who have an open question or have just answered. While all the others have one open, your leaving screen says "You may be the last", and checking out first warns that nobody may be left to lock up.
- An answer stays on the board for the rest of that visit, or until the next question. Its ten minutes run on even if the person leaves and comes back. "I'm still here" with no open question counts as using the board, but not as an answer.
- "I've already gone home" is offered to anyone on the board, and is confirmed first. So is taking someone off, with the areas to look in. That's refused if those have changed, or if the person has answered since, even if they've then been asked again.
- Either way, their visit says how it ended, and who took them off. That day's report adds the time, and the areas that they had marked, as those were then called.
- Someone who is taken off is told who did it and when, by one mail, and on the board until they next check in.

### Days and reports
- The day ends at an hour that the manager sets, in the workshop's time zone. Mail gives times in that zone, and screens in the device's.
- If you're still in when the day ends, the areas that you were last to use stay yours.
- New hours apply to the day that's under way. If its night has already passed by them, it ends at once, and its report lists everyone on the board as still checked in. A later hour doesn't bring back a day that has ended, but a change of zone may give a date two reports.
- A day on which nobody was in has no report. A report lists and counts separately the areas that someone is still checked in to, including the building.
- "Often left" has up to five chores that are in more than one of the latest 30 reports, not counting areas that were still in use. The screens list the latest 366 reports and 1,000 visits, though all are kept.
- Only the latest finished report follows what has happened since. Beside each chore that it lists as undone, and that hasn't been removed, it has:
  - "Mark as done", which ticks the chore on the board, however it's worded now. The manager needn't be checked in. If it's ticked already, the first to tick keeps the credit.
  - In place of that, while anyone's tick stands, "Done since by" whom and when, with the date if that wasn't today. A manager can undo their own, wherever they made it, and the chore is then due even if it had been passed on.
  - Under "Since this report", any note that the chore has now and didn't have that night, unless it's the same words from the same person.
- Marking or undoing is refused, with the reason, if rule 1 or 2 forbids it, if the chore has been removed, or if a newer report has come.
- Marking doesn't give a day a report. If the day gets one, it lists the chore as done that day, even if it was marked before anyone came in, and the hour or the zone has been changed since.

### People and names
- If two managers answer the same newcomer, the first answer stands.
- Someone who is waiting may choose any name, which is checked when they're let in. They keep no name from anyone, and nor does someone who was turned away or whose invitation was withdrawn.
- Names are compared without case, spacing, line breaks, control characters, joiners and whatever else Unicode gives no shape, so "Bo K" and "bok" are one name. Accents count.
- A new name is also refused if none of it can be seen, or if it has a hidden character that can reorder its letters. Those are the ones that set the direction of text, blank placeholders, and rare separators such as U+001F. A direction mark is allowed at its end, or before its first letter.
- A saved name may be kept even if it would now be refused, but any change makes it a new name, even one of case or spacing.
