# Notes

## Rules that must always hold
1. A missed beep is never played late.
2. Runners on the same course are always scheduled at least the required interval apart. No new start is within the interval of a called runner whom the list then has on that course.
3. Neither a latecomer nor a change to the list moves someone who has already been called into a box.
4. None of `late`, `swap`, `absent`, `left` and `where` moves anyone whom it doesn't name. A swap moves both runners or neither, even across a restart.
5. During a hold nobody is started, and nobody who has a start is called forward or loses their place, unless the official strikes it out.
6. Nobody is waiting for two starts at once.
7. Every start that falls due is reported, and as given only if a beeper played it. Every report row is whole, or is shown to the official.
8. Anyone who may be in the forest is in `starts` exactly once, and never as absent: a passed start counts until the official strikes out that very start, through any change of list and any restart.
9. Once the official has struck out or confirmed a passed start, changing its row to a past time never gets that runner reported as missed.
10. A display that connects is shown the present, and none of what it missed.

## Other rules
Reading the list
- It's UTF-8, with commas, semicolons or tabs. Other columns are ignored, and so are rows whose name is blank or "Vacant".
- Courses are compared without regard to case, the width of their spaces or invisible characters, and shown in capitals.
- Times are whole minutes in local time on `--date`, and 24:05 is five past the next midnight. A time that the clocks show twice means the first.
- A change counts once the file has read the same twice, a second apart, and not from 2 s before a minute to 1 s after it.
- A list with any mistake, such as a bib that's listed twice, is refused whole. The last good one stays in force, but a run can't begin without one.

Scheduling
- A minute is vacant if it's at least the interval from every other start on the course, even one that has passed and then been struck out. There's one interval for all courses, and any number of them may share a minute.
- A row that's too close to another start isn't scheduled, and the official is told. The start that's already booked wins, or else the earlier row.
- A row is booked, at its time plus the delay, as soon as that minute is vacant. That may put it straight into a box, even during a hold, or stop two runners from swapping back.
- An uncalled runner loses their start, even one from `late` or `swap`, if their row goes or changes its course or time. The row then asks for its listed time. Whoever they swapped with keeps their start.
- A called runner's new time becomes a second start, once the first has passed. While their row gives another course, the first keeps new starts at a distance on both, even their own, and even once it has passed.
- A row that's changed back to how it read for a start that has passed isn't booked again, even if that start was then struck out.
- A new name reaches a start only if the row's course and time are unchanged.
- An unscheduled time that has passed is flagged: it's reported once as missed, and counts as a start. That isn't done if the runner has a booked or confirmed start that isn't struck out, or was flagged before and their row has had no time to come since. If a passed start of theirs is struck out, it's done only for a time that was listed while it was still to come (rule 9). An `absent` that was typed before the start doesn't outlast a row that changes to a past time.
- A runner whose beep was missed gets no new start unasked.

The official
- A command that's refused says why, and changes nothing.
- `swap`, `absent` and `left` reply as `where` then would, for each bib in the order typed. A swap adds no report row.
- `swap`, and `late` with a time, are refused during a hold. `absent`, `left` and `where` work then, and after the row has gone.
- `late` is refused while the runner still has a start to come, and the reply says where they should be. The caller can't know who really left, so it takes the official's word after that.
- With or without a time, `late` refuses a minute that's 24 hours or more away. Before the race's date, it refuses 48:00 or later instead.
- `swap` is refused if the same bib is given twice, or either runner is in a box for a row that has since gone or changed its course or time. Two runners who share a minute can swap, which changes nothing.
- A swap's words have to split into waiting runners' bibs in just one way. A split counts even if that swap would be refused. Spaces within a bib are typed as in the list.
- A hold's delay is whole minutes, which are never made up. One that's typed during a stall begins at its end.
- A hold costs no time while the boxes are empty and nobody is due to be called. After `resume`, the next start is at least 10 s away.

Standings
- A runner is shown with their latest start that isn't struck out, and that's the one that `absent` strikes out. If all are struck out, the last to be struck out is shown.
- A start that's struck out keeps its time through a hold, and a beeper's answer doesn't bring it back.
- `absent` sets aside the runner's row as it then reads, even if it had already changed. It isn't booked or flagged until its course or time changes, even if it goes and comes back. `late` can give them a start meanwhile.
- `left` books nothing, so it keeps nobody at a distance.
- In `starts`, a start whose time has passed since the last save is unsure, unless the start is held.

Signals and devices
- Only the long beep is reported, and a missed short one is just dropped.
- A start is given if any beeper confirms it within 3 s, or by the end of a stall that outlasts them.
- A board that hears nothing for 3 s shows NO CONNECTION in place of its names. It tries to connect again each second, and a beeper ten times a second.
- At most 512 devices are connected at once, and one that sends nonsense is disconnected.
- A clock that jumps forward counts as a stall. After one that jumps back, the caller waits for it to catch up.

Saves and restarts
- A reply comes after its change is saved, or after a warning that it wasn't. The report is written first, then the state, and then the replies. One that hangs delays those after it, but not the commands, the beeps or the boards.
- A stop waits for those writes. If they hang, a further Ctrl-C ends it after 200 ms, and SIGTERM does after 5 s.
- A state folder is refused with another date, interval or number of boxes. So a restart after midnight needs `--date`.
- If the list changes or drops a waiting runner's row, a restart first waits for the file to read the same twice.
- A hold lasts through a restart. Otherwise the first minute that passed meanwhile is unconfirmed, and later ones are missed.
- A call that fell due while the caller was down stands, even if the row changed meanwhile. A time that was listed meanwhile is judged as past or to come at the restart.
- After a restart a beep can come twice, but only if the clock has gone back behind it and its minute wasn't saved as started.
- Each run prints the report's header. After a crash a start may be reported twice, and its first row stands.

Older state folders
- In one from before there were standings, the passed starts and the flagged runners are unsure. The first restart takes a flagged runner's name, course and time from their row, with the delay so far. Until then, or if the row no longer fits the flag, those are blank, and the runner comes first in `starts`.
- In one that didn't keep its clashing times, those are judged as past or to come at the restart.
