# Reviews

Bugs 1 to 6 below have since been mended, and so has the interval that a corrected course broke. The owner has left the other cases as they are.

## 2027-01-08, at 3979235

Tried on the built program: swaps at the 10 s edge, in a box, around a hold and with odd bibs; 150 kills during swaps; list changes after `swap`, `absent`, `left` and `late`; 27 odd lists, and a linked one; a state that's cut short, moved or in use; paused terminals, slow files and a frozen board; nonsense from devices, and 600 of them. No beep was late, no interval was broken in the schedule, and no swap was half saved. With 10,000 runners, half of them unscheduled, the long beep came within 80 ms. With 40,000, starting up and `starts` took about 30 s together.

### Bugs
The options are the defaults, and each list has the header `bib,name,course,start`.

1. **Writing a swap into the list undoes `absent`, and reports a given beep as missed.**
   - Input: the rows `1,Ann,Blue,10:00` and `3,Cy,Red,11:30`, and a beeper. At 09:59:38 type `swap 1 3`. After the 10:00 beep type `absent 3`. Then save the list with Ann at 11:30 and Cy at 10:00.
   - Right: Cy stays `absent`, with no new row. The ticket and NOTES.md say "A runner whose passed start was struck out stays absent if their row changes to a past time." A runner who wasn't swapped does.
   - Seen: `starts` goes from `3,Cy,RED,10:00,absent` to `3,Cy,RED,10:00,unsure`, so the results team would look for Cy in the forest. After Cy's `given` and `ABSENT` rows, the report gets `10:00,MISSED,3,Cy,RED,the time passed before the runner was scheduled`.
   - Cy also turns unsure if the 10:00 start came from `absent 3` and `late 3 10:00`, and the row is changed at a restart at 12:00.

2. **A slow write to the report's file stops the beeps and the boards.**
   - Input: the same list, a beeper and a board, and the report sent to a file whose writes take 5 s, as on a share that hangs. To get that, run the caller under `strace -f -o trace -P "$PWD/signals.csv" -e inject=write:delay_enter=5s`. At 09:59:57 type `absent 3`.
   - Right: Ann gets her beep at 10:00. NOTES.md says of the report, the state and the replies: "One that hangs delays those after it, but not the commands, the beeps or the boards." That does hold for a slow sync, or a paused terminal.
   - Seen: two short beeps and no long one, and then `10:00,MISSED,1,Ann,BLUE,the caller was stalled`. The board and the beeper lost their connections at each write.

3. **A start that `left` brought back doesn't count as another start.**
   - Input: the rows `1,A,B,10:00` and `2,B,B,10:10`. Type `absent 1` at 09:50, and `left 1` at 10:01. At 10:02 change bib 1's time to 10:10, which clashes, and let it pass. The caller was restarted for each step.
   - Right: bib 1 stays `started` at 10:00, as it does without the `absent`. By NOTES.md such a row is reported "unless its runner has had another start that isn't struck out".
   - Seen: `10:10,MISSED,1,A,B,the time passed before the runner was scheduled`, and `starts` shows `1,A,B,10:10,unsure`.

### For the owner to decide
Each of these was seen. They follow the ticket or NOTES.md, but could hurt.

- **Someone in the forest can be shown as `waiting`.** That happens if a swap wasn't saved, one runner leaves, and the caller crashes. It also happens if a runner who has left is given a later time in the list. If their bib goes to someone else, their name leaves `starts` altogether.
- **Copying a swap's replies into the list after a hold adds the delay twice.** With 12 minutes' delay, the replies said 10:12 and 10:42. Listing those moved one runner to 10:54, and gave the other, whose start had passed, a second one at 10:24. Nothing warned of it.
- **A new course costs a swapped runner their start.** Ann swaps from 10:00 to 11:30, and her course is changed after 10:00. She loses 11:30, and is reported as missed and shown as unsure at 10:00, the minute that she gave away. The official is told.
- **A row that goes and comes back undoes half a swap.** On one course, that runner then has no start, since the other has their listed minute. The official is told. NOTES.md has this as an open question.
- **`left` after `absent` keeps nobody at a distance.** With Ann struck out beforehand and then confirmed at 10:00, `late` gave 10:01 on her course, though the interval was 2 minutes.
- **A board that wakes from a freeze takes an old frame as new.** With the caller stalled too, at 10:00:04 it drew 09:59:42 and the 10:00 runner, and not NO CONNECTION.

### What's called proved
In a scratch copy, two slips left all 209 claims proved: a countdown that counts the next 2 s as already passed, and a `starts` that shows everyone as `started`. So neither that a start gets its beep, nor that `starts` tells `started` from `unsure`, is wholly proved.

## 2027-01-08, at 9027dd7

The code is as in the review above, so its bugs still stand. This one looked elsewhere.

Tried on the built program: the report and the replies sent to sockets, full devices and one shared file; Ctrl-C, D, S and Z in a real shell; a list that hangs, is relinked or has its folder replaced; a state folder that's deleted in use, and one written by the version before standings; changed time zones, midnight, summer time and far dates; a hold 0.4 s before a start; a 65 s stall; two beepers; a slow network; 18,000 commands across a beep; 8,000 reconnections; and 400 random races, restarted twice at each step, where the second restart never changed `starts` or added a row. Nothing panicked, and no missed beep was played. The clock was moved only between runs, by `TZ`.

### Bugs
The options are the defaults, and a beeper is connected. The list has the header `bib,name,course,start` and the rows `1,Ann,Blue,10:00`, `2,Bo,Red,10:01`, `3,Cy,Red,11:30` and `4,Di,Blue,`.

4. **Once a full disk has room again, the next row of the report is spoiled, with no warning about it.**
   - Input: append the report to a file that has room for only 14 bytes after the header, and make room again at 10:00:01. A limit on file size stood in for the disk: pad the file with 8,000 bytes so that the state still saves, ignore SIGXFSZ, and set and lift the caller's `RLIMIT_FSIZE` by `prlimit`.
   - Right: `10:01,given,2,Bo,RED,` is a row of its own, since there was room for it. NOTES.md's rule 4 says that every start that falls due is reported.
   - Seen: the one line `10:00,given,1,10:01,given,2,Bo,RED,`, so a CSV reader finds no row for bib 2. The exit code was 3, but the official was shown only Ann's row as "not in the report".

5. **Correcting a mistyped time undoes `absent`, and adds a false MISSED row.** This is like bug 1, but needs no `swap` or `late`.
   - Input: after the 10:00 beep, type `absent 1`. Save the list with Ann at 10:58, and 3 s later correct that to 09:58.
   - Right: Ann is `absent` again, with no new row, as when 09:58 is saved at once. NOTES.md says "A runner whose passed start was struck out stays absent if their row changes to a past time", and that such a row "gets no further notice".
   - Seen: `09:58,MISSED,1,Ann,BLUE,the time passed before the runner was scheduled`, and `bib 1: unsure, 09:58`, so the results team would look for her in the forest. It's the same with a restart at each step.

6. **A slow write of a reply stops the beeps.** This is like bug 2, but for standard error.
   - Input: send standard error to a file whose writes take 5 s, by `strace -f -o trace -P "$PWD/caller.log" -e inject=write,writev:delay_enter=5s` and `2> caller.log`. At 09:59:57 type `status`.
   - Right: Ann gets her beep at 10:00. NOTES.md says that a reply that hangs delays "not the commands, the beeps or the boards". That does hold for a paused terminal.
   - Seen: `10:00,MISSED,1,Ann,BLUE,the caller was stalled`. The beeper lost its connection three times.

### For the owner to decide
Each of these was seen. An owner could have wanted them, but they could hurt.

- **Correcting a course's spelling can break its interval.** With Ann in a box for 10:02, `Blu` was changed to `Blue` in every row. `late 4` then gave 10:03, though the list had both on one course and the interval was 2 minutes. The same change cost a latecomer their start, with a notice, and turned an absent runner back to `waiting`, without one.
- **One run with the clock ahead spoils the state folder, and the next doesn't say so.** After a run at 10:59 and a restart at 09:59, 10:00 got no beep, `late` gave 11:03, and `left` confirmed a 10:01 start before that time. `status` said "running, 0 min behind". A machine in the wrong time zone is enough.
- **A restart just before the first start keeps an old draw.** The caller was tried at 07:00 and stopped, and the times of two runners on one course, 10:00 and 10:40, were exchanged. At a restart at 09:57 the first kept 10:00, though no board had called them, and the other had no start. The official is told.
- **A spreadsheet that turns bib `001` into `1` doubles the runners.** One who had started was also listed as `unsure`, with a MISSED row, and an absent one was booked again.
- **A list that's only a header for 3 s cancels `late`.** When the rows come back, an uncalled latecomer has no start. The official is told.
- **A list that changes every second is never taken, and nothing says so.** An export with a counter in an ignored column kept a new time out for all of its 30 s.
- **A beeper with a round trip of 260 ms plays nothing.** It shows as connected, and the first sign is a MISSED start. At 180 ms it played every beep.
- **Ctrl-D during a hold leaves no way to `resume` but a restart.** The notice says "the start goes on".
- **`status` counts a frozen board as connected.** It still did after 40 s.
- **`starts` in another time zone misjudges who is waiting.** An hour to the east, a start that was 45 minutes away was `unsure`, with its time unchanged.
