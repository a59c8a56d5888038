# Notes

## Rules that must always hold
1. A missed beep is never played late.
2. Runners on the same course are always scheduled at least the required interval apart.
3. Fitting in a latecomer never moves someone who has already been called into a box. Nor does a change to the start list.
4. Every start that falls due is reported, and as given only if a beeper played it.
5. During a hold nobody is started, and nobody who has a start is called forward or loses their place, unless the official strikes it out.
6. Nobody is waiting for two starts at once.
7. A display that connects is shown the present, and none of what it missed.
8. Anyone who may be in the forest is in `starts` exactly once, and never as absent: a passed start counts until the official strikes out that very start, through any change of list and any restart.
9. None of `absent`, `left`, `late` and `where` moves anyone else.
10. A swap moves both runners or neither, even across a restart, and never moves anyone else.
11. No new start is within the interval of a called runner whom the list then has on that course.
12. Once the official has struck out or confirmed a passed start, changing its row to a past time never gets that runner reported as missed.
13. Every report row is whole, or is shown to the official.

## Other rules
The start list
- It's UTF-8, with commas, semicolons or tabs. Other columns are ignored, and so are rows whose name is blank or "Vacant".
- Courses are compared without regard to case, the width of their spaces or invisible characters, and shown in capitals.
- Times are whole minutes in local time on `--date`, and 24:05 is five past the next midnight. A time that the clocks show twice means the first. A runner with no time waits for `late`.
- Listed times never include holds. The delay is added to every row, even a new one.
- A change counts once the file has read the same twice, a second apart, and not from 2 s before a minute to 1 s after it. A list with any mistake is refused whole, and the last good one stays in force.
- A minute is vacant if it's at least the interval from every other start on the course. There's one interval for all courses, and any number of them may share a minute.
- A row that's too close to another start on its course isn't scheduled. The start that's already booked wins, or else the earlier row. The official is told, and can mend the list or use `late`.
- A listed start that passes unscheduled is reported once as missed, unless its runner has had another start that isn't struck out. So is a new time that they're then given, if it was still to come. A start that `left` confirmed counts as another, but a flagged time alone doesn't.
- A row that's changed to a past time gets no further notice if its runner has had a start, even one that was then struck out. Nor does it after a flag, unless that's still unsure and the row has had a time to come since.
- A new or changed row may go straight into a box if its minute is vacant, even during a hold. So may one whose clash has cleared.
- A runner is known by their bib. A new name reaches a start that has been called only if the row's course and time are unchanged.
- A runner who has been called keeps that start even if their row changes or goes. A new time then becomes a second start, once the first has passed.
- While a called runner's row gives another course, that start keeps new ones at a distance on both courses, even once it has passed. That goes for `late`, `swap` and rows, including their own.

The official
- `late` is refused while the runner still has a start to come, and the reply says where they should be. The caller can't know who really left, so it takes the official's word after that.
- `late BIB HH:MM` gives exactly that minute, with no delay added, even in a box. It's written as in the list, so 24:05 is after midnight. It's refused during a hold, or if the minute isn't vacant or is less than 10 s away.
- Once the race's date has begun, `late` refuses a minute that's 24 hours or more away. Before that date, it refuses 48:00 or later. Both limits apply when no time is given too. The refusal says why, and changes nothing.
- A runner whose beep was missed gets no new start unasked.
- A hold delays everyone who is still to start by the same whole minutes, which are never made up. One that's typed during a stall begins at its end.
- A hold costs no time while the boxes are empty and nobody is due to be called. After `resume`, the next start is at least 10 s away.
- A reply comes after its change is saved, or after a warning that it wasn't. The report is written first, then the state, and then the replies. One that hangs delays those after it, but not the commands, the beeps or the boards.
- A stop waits for those writes. If they hang, a further Ctrl-C ends it after 200 ms, and SIGTERM does after 5 s.
- The start goes on while saves fail, and a restart knows only what was saved. If `resume` wasn't, the start is held again, and those who have left since are waiting again. If a swap wasn't, both runners have their old minutes again.

Swaps
- `swap` gives each of two waiting runners the other's minute on the clock, into or out of a box. They keep their bib, name and course. It replies as `where` then would for each, in the order typed, and adds no report row.
- Each start is then like a latecomer's. A hold delays it, it can be struck out or swapped again, and a new course or time in its row replaces it until it's called. The other runner keeps theirs.
- It's refused during a hold, or if the same bib is given twice. It's also refused if either runner isn't waiting, starts in less than 10 s, or is in a box for a row that has since gone or changed its course or time.
- Rule 2 outranks it, so it's refused if either would be too close to another start on their own course, even a passed one. A refusal says why, and changes nothing.
- The words have to split into waiting runners' bibs in just one way. A split counts even if that swap would be refused, or it gives the same bib twice. Spaces within a bib are typed as in the list.
- Two runners who share a minute can swap, which changes nothing.
- A row is booked as soon as a swap clears its clash, even if that stops the two from swapping back.
- An uncalled runner whose row goes and comes back loses the swapped start, and their row then asks for its listed time. The other runner keeps theirs.

Standings
- A runner's standing comes from their latest start that isn't struck out, and a listed time that was flagged counts as one. They're `waiting` if it's to come, `started` if its beep was given or the official confirmed it, and otherwise `unsure`. If all are struck out they're `absent`, and the last to be struck out is shown.
- `absent` strikes out the start that's shown. If it's to come, the runner leaves the boards and gets no beep, the minute is vacant, and a row that clashed with it is booked. A passed start still keeps others at their distance.
- A start that's struck out keeps its time through a hold, and a beeper's answer doesn't bring it back.
- `absent` sets aside the runner's row as it then reads, even if it had already changed. It isn't booked or flagged until its course or time changes, even if it goes and comes back. `late` still takes them.
- A runner whose passed start was struck out stays absent if their row changes to a past time, whatever it read in between. A time that's listed while it's to come, and then passes unscheduled, does make them unsure. So does a past time, if `absent` was typed before the start.
- A row that's changed back to how it read for a start that has passed isn't booked again, even if that start was then struck out.
- `left` confirms that an unsure or absent runner set off at the time shown, which must have passed. It books nothing, so it keeps nobody at a distance.
- `absent` and `left` reply as `where` then would, and add an `ABSENT` or `LEFT` row to the report. All three work during a hold, and after the row has gone. A command that can't apply says why, and changes nothing.
- `starts` shows what was last saved, in its own machine's time zone. A start whose time has since passed is unsure, unless the start is held. So are the passed starts in an older state folder.
- A runner whom an older state folder has flagged is listed as unsure. The first restart takes their name, course and time from their row, with the delay so far. Until then, or if the row no longer fits the flag, those are blank, and the runner comes first in `starts`.

Signals and devices
- A minute in which nobody starts is silent. Only the long beep is reported, and a missed short one is just dropped.
- A start is given if any beeper confirms it within 3 s, or by the end of a stall that outlasts them.
- A board that hears nothing for 3 s shows NO CONNECTION in place of its names. It tries to connect again each second, and a beeper ten times a second.
- At most 512 devices are connected at once, and one that sends nonsense is disconnected.
- A clock that jumps forward counts as a stall. After one that jumps back, the caller waits for it to catch up.

Restarts
- A state folder belongs to one race, and is refused with another date, interval or number of boxes. So a restart after midnight needs `--date`.
- A restart needs a good list. If that changes or drops a waiting runner's row, it first waits for the file to read the same twice.
- A hold lasts through a restart. Otherwise the first minute that passed meanwhile is unconfirmed, and later ones are missed.
- A call that fell due while the caller was down stands, even if the row changed meanwhile.
- A time that was listed while the caller was down is judged as past or to come at the restart. So is one that clashed in an older state folder, which didn't keep those.
- Each run prints the report's header. After a crash a start may be reported twice, and its first row stands.
- A report that goes straight to a file outlasts a power cut. One that goes through a pipe, or to a file that the caller may not read, can lose its last rows.
