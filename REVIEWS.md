# Reviews

## 2027-01-08, at 071cccc

I read the server and the page, and tried these:
- **The built program:** a visitor and a member on the managers' calls, 100 races of three check-outs, a check-out repeated after `kill -9`, and 200 areas with 2,300 chores.
- **Scenes:** marking with a lost reply, a late request, a double click and a power cut; two check-outs at once on the page; two managers demoting or disabling each other at once; changes of hour and zone; and inviting an address that's taken.
- **Chromium:** odd names, the longest texts on a phone, and about 1,400 random steps over three people's tabs. Those steps found bug 1, so I ran them on a copy with that link replaced, where they found nothing more.

The examples use the workshop in `small_workshop` (src/setup.tests), on UTC, with the day ending at 4 AM.

### Bugs, worst first

**1. "Board" in the navigation bar doesn't work, and pressing it panics the page.**
- Input: sign in as a member, open Visits, and press "Board". In a scene, that's `tab = member("ann").open_tab("/visits"); tab.click("Board")`. It's the same from an area's screen.
- Right answer: the board opens. It's the first tab on every screen, and the way back to checking in and leaving.
- What it did: the built program stayed on Visits with no message, and threw an uncaught error. The scene fails with "The page panicked at the step click("Board"): this link has data that doesn't fit in its address, such as an empty part of its path". The logo still leads to the board.

**2. A member can take another's name by adding an invisible character.**
- Input: "ann" and "bo" are members. Ann checks out last on Monday, and leaves the compressor on. On Tuesday she pastes "bo" followed by U+FFFC into "Name on the board", and presses "Change name".
- Right answer: it's refused, as it is with U+200B. Rule 12 in NOTES.md gives no two members one name, and a later line says that invisible characters are ignored.
- What it did: "Your name has been changed." In Chromium, Monday's report then reads "bo was last out, at 9:00 PM" and "Last used by bo", though Bo never came in.
- Adding U+2800 also works, and so does U+202E followed by the name backwards. With each, the board shows two people of the same name. Adding U+0000, U+0001, U+007F or U+FFF9 is accepted too.

**3. Moving the day's end later drops a marked chore from the day's report.**
- Input: Monday's report has "Compressor off" undone. At 7:00 AM on Tuesday the manager marks it as done, and at 7:05 moves the day's end to 8 AM. Ann checks in and out at about 6 PM, and enters no area.
- Right answer: Tuesday's report lists it as done that day, as it does if the hour is left alone. NOTES.md says so "even if it was marked before anyone came in", and that a later hour doesn't bring back Monday.
- What it did: Tuesday's report lists nothing as done, so no report shows that it was ever done. The tick itself stays on the board.

### For the owner to decide
NOTES.md or README.md allows each of these, or leaves it open. I saw each one happen.

1. **Should an old tick count if its maker never checks out?** Ann enters Metal shop at 9 AM, ticks every chore, works on, and forgets to check out. The report says "All closed up", above "ann never checked out". Had she checked out, "Compressor off" and "Lock up" would have been due. Likewise, after a manager checks her out, the last one out isn't shown "Compressor off", which she ticked seven hours before. And if she ticks it at 1 AM and checks out at 5, the board has it due, but the report has it done, with no button.
2. **Should setting the time zone warn that it will end the day?** A Los Angeles workshop is still on UTC. Bo visits at 8:30 PM on Monday, and Ann has been in Metal shop since 9:30 AM on Tuesday. At 2:30 PM the manager sets the zone. Ann is taken off the board at once, with no notice or mail. Cy is told "You're the last one out", and to switch off her compressor. Monday's report says "ann never checked out".
3. **Should the warning last once a question runs out?** Bo asks Ann, who has gone home. After 29 minutes his screen says "You may be the last". After 30 it says "You're free to go", and he checks out with no warning and nobody left to lock up.
4. **Should the five minutes run while nobody can answer?** Bo asks Ann while mail is down, and the server then stops for six minutes. As soon as it's back, he's offered "Take off".
5. **Should a report keep the names that people had that night?** If Ann and Bo swap names, by way of a third, Monday's report says that "bo" was last out and wrote Ann's note.
6. **Should a report remember that a chore was done since?** The manager marks "Compressor off" at 8 AM, and Bo uses Metal shop at 10. Monday's report offers "Mark as done" again, under "Last used by ann", with no sign that it was done or that Bo has been in.
7. **Should a visit show the date that it ended?** One from 1 AM on Tuesday to 2 AM on Wednesday is listed as "Mar 2, 2027, 1:00 AM" to "2:00 AM".

## 2027-01-08, a second review, at 55fea9a

The code is the same as above, so those three bugs stand. I read the server and the page, and tried what that review doesn't list:
- **The built program, in Chromium, on the real clock and with a mail relay:** inviting and joining; asking, restarting and taking off, with both mails; a day's end with screens open; double clicks and taps; dragging a chore; legacy zone names; dark mode and small screens; and a relay that defers or refuses one address.
- **Upgrades:** data from the releases at 0463607 and f414e9b, with someone checked in and their tab open, through to that night's report.
- **Load and restarts:** 1,500 people and 12,000 visits, and 40 starts after the day's end was due, each racing a check-in.
- **Scenes:** a note half typed over a reload; an offline leaving screen; a late tick before a check-out; an invited person who joins, or is invited again after a week; a manager demoted or disabled with the report open; 28 nights in the tables; and a clock that jumps.
- **The day's end** on each day of 2027, in all 598 zones, at each hour from midnight to 3 AM.

### One small bug

**4. Two areas can have a name that reads the same, by a doubled space.**
- Input: with the sample workshop loaded, the manager types "Wood  shop", with two spaces, into "New area", and presses "Add area".
- Right answer: "There's already an area called “Wood shop”.", as for "wood shop " with a space at the end. NOTES.md says that two areas can't share a name, and the page shows these two alike.
- What it did: it added the area. The board then has two tiles called "Wood shop". When Ann marked one and Bo the other, "Who's in" had both in "Wood shop", and Ann's leaving screen told her to switch off its dust extractor. A no-break space in place of the space is accepted too, and so is a trailing U+200B.

### For the owner to decide
NOTES.md allows each of these, or leaves it open. I saw each one happen. The examples use `small_workshop`, as above.

8. **Should the report name someone whom a manager checked out?** Ann enters Metal shop at 2 PM and goes home. Bo leaves at 9 PM, and a manager then checks Ann out. The report has "Compressor off" undone, with no "Last used by", and doesn't mention Ann at all. It would have named her if she'd been left on the board, or taken off on a question.
9. **Should undoing a tick bring back the pass that it covered?** Ann passes on "Compressor off" with the note "Valve stuck", and stays in the building. Bo ticks it by mistake under "Have a minute?", and unticks it. It vanishes from his screen, and is back on Ann's list as if she hadn't passed it on. NOTES.md says this only of a manager's undo from the report.
10. **Should a manager be able to end a day that a wrong clock opened?** The server's clock is ten days fast while Ann checks in and out, and is then put right. Bo comes in, and forgets to check out. Five nights later there's no report and he's still on the board, since the day is to end on March 12. Changing the hour or the zone doesn't help.
11. **Should the five minutes wait for the mail?** This adds to question 4, but needs no outage. If the relay defers Ann's "Still here?" mail just once, with a 451, it's next tried five minutes later, which is when Bo may take her off. If the relay refuses her address, she gets none. Bo is told of neither.
12. **Should disabling a manager withdraw their invitations?** Di invites Ed as a manager, and is then disabled. Ed's link still works, and he becomes a manager.
