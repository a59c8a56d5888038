# Notes

## Open questions
- **What is a vacant minute?** Taken as any minute that is at least the interval from every other start on the runner's course. Different courses may share a minute, with no limit on how many.
- **What does a hold do to the start times?** Taken as moving everyone who is still to start by the same whole number of minutes. The delay is never made up.
- **What becomes of runners whose beep was missed?** They are flagged, and everyone else keeps their time. They aren't given a new start unasked, since an official may have sent them off by hand.
- **May the start list put someone into a box during a hold?** Taken as yes. A row that's new or changed, or whose clash the delay has cleared, goes straight to its minute, even if that's in a box. The alternative is to keep it back until `resume`.
- **Should the start go on while its state can't be saved?** Taken as yes, though a restart knows only what was saved. It flags starts that were given since, and their first rows stand. If `resume` wasn't saved, it's held again, and gives those runners a second start. If the clock has also gone back, their beeps can come again. The alternative is to hold the start until a save succeeds.
- **When does a `hold` that's typed during a stall begin?** Taken as when the stall ends. Starts within it are missed, and one that's due just as it ends is still given. The alternative is to hold from the stall's beginning, which would call back anyone who was sent off by hand.
- **Was a runner called, if their call fell due while the caller was down?** Taken as yes, since an official may have done it. So they keep that start even if their row changed meanwhile. The alternative is to follow the list.
- **Should a row that's changed to a past time be pointed out?** Taken as no, if its runner has had a start or is already flagged, since it may just record when they left. So a new time that's saved a moment too late does nothing.
- **Is the interval the same on every course?** Taken as yes.

## Rules that must always hold
1. A missed beep is never played late.
2. Runners on the same course are always scheduled at least the required interval apart.
3. Fitting in a latecomer never moves someone who has already been called into a box. Nor does a change to the start list.
4. Every start that falls due is reported, and as given only if a beeper played it.
5. During a hold nobody is started, and nobody who has a start is called forward or loses their place.
6. Nobody is waiting for two starts at once.
7. A display that connects is shown the present, and none of what it missed.

## Other rules
The start list
- It's UTF-8, with commas, semicolons or tabs. Other columns are ignored, and so are rows whose name is blank or "Vacant".
- Courses are compared without regard to case, the width of their spaces or invisible characters, and shown in capitals.
- Times are whole minutes in local time on `--date`, and 24:05 is five past the next midnight. A time that the clocks show twice means the first. A runner with no time waits for `late`.
- Listed times never include holds. The delay is added to every row, even a new one.
- A change counts once the file has read the same twice, a second apart, and not from 2 s before a minute to 1 s after it. A list with any mistake is refused whole, and the last good one stays in force.
- A row that's too close to another start on its course isn't scheduled. The start that's already booked wins, or else the earlier row. The official is told, and can mend the list or use `late`.
- A listed start that passes unscheduled is reported once as missed, unless its runner has had another start. So is a new time that they're then given, if it was still to come.
- A new or changed row may go straight into a box, if its minute is vacant.
- A runner is known by their bib. A new name reaches a start that has been called only if the row's course and time are unchanged.
- A runner who has been called keeps that start even if their row changes or goes. A new time then becomes a second start, once the first has passed.

The official
- `late` is refused while the runner still has a start to come, and the reply says where they should be. The caller can't know who really left, so it takes the official's word after that.
- A hold costs no time while the boxes are empty and nobody is due to be called. After `resume`, the next start is at least 10 s away.
- A reply comes after its change is saved, or after a warning that it wasn't. The report is written first, then the state, and then the replies. One that hangs delays those after it, but not the commands, the beeps or the boards.

Signals and devices
- A minute in which nobody starts is silent. Only the long beep is reported, and a missed short one is just dropped.
- A start is given if any beeper confirms it within 3 s, or by the end of a stall that outlasts them.
- A board that hears nothing for 3 s shows NO CONNECTION in place of its names. It tries to connect again each second, and a beeper ten times a second.
- At most 512 devices are connected at once, and one that sends nonsense is disconnected.
- A clock that jumps forward counts as a stall. After one that jumps back, the caller waits for it to catch up.

Restarts
- A state folder belongs to one race, and is refused with another date, interval or number of boxes. So a restart after midnight needs `--date`.
- A restart needs a good list. If that changes or drops a waiting runner's row, it first waits for the file to read the same twice.
- A hold lasts through a restart. Otherwise the first minute that passed meanwhile is unconfirmed, and later ones are missed.
- Each run prints the report's header. After a crash a start may be reported twice, and its first row stands.
- A report that goes straight to a file outlasts a power cut. One that goes through a pipe, or to a file that the caller may not read, can lose its last rows.
