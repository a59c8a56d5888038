# Forest Start Line Caller

Drives the clocks, name boards and beeps of an orienteering start. One caller follows a changing start list, and boards and beepers connect to it. It fits latecomers into vacant minutes, lets two runners swap starts, obeys a hold, carries on after a stall or a restart, and reports which start signals were really given, and who really started.

## Running it

Build it with `stet build`, which writes `tmp/main`. Then make a list that starts in two minutes, and call it:

    cat > list.csv <<END
    bib,name,course,start
    1,Ann Berg,Blue,$(date -d '+2 min' +%H:%M)
    2,Bo Lind,Red,$(date -d '+2 min' +%H:%M)
    3,Cy Holm,Blue,$(date -d '+8 min' +%H:%M)
    4,Di Strand,Blue,
    END
    tmp/main call list.csv --state race --listen 127.0.0.1:7400 --boxes 3 --interval 2 >> signals.csv

In other terminals, start a beeper and a board for each box. Box 1 is at the start line. Both reconnect by themselves.

    tmp/main beeper --caller 127.0.0.1:7400
    tmp/main board 1 --caller 127.0.0.1:7400

The beeper rings its terminal's bell five times, and once more on the minute. Devices may be on other machines, whose clocks needn't agree. There's no password, so listen only on a network that you trust. To build a device of your own, see the lines of JSON in src/protocol.stet.

Save the list at any time to change it. The official types these at the caller:

| Command | What it does |
|-|-|
| `late 4` | Gives bib 4 the first vacant minute on their course that hasn't been called |
| `late 4 10:06` | Gives them exactly that minute on the clock, if it's vacant, and at least 10 s but under 24 hours away. Before the race's date, the limit is 47:59. After midnight, write 24:06 |
| `swap 1 3` | Gives each of two waiting runners the other's minute, even in a box, with no change to the list. Both starts have to be at least 10 s away, and keep the interval on their courses. NOTES.md has the other refusals |
| `absent 4` | Strikes out their latest start. If it's still to come, its minute becomes vacant |
| `left 4` | Confirms that an unsure or absent runner set off at the time shown |
| `where 4` | Shows their standing, as in `bib 4: unsure, 10:04` |
| `hold`, `resume` | Stops the start, and lets it go on with everyone equally delayed |
| `status` | Shows the clock, the delay and the connected devices |
| `quit` | Stops, as Ctrl-C does. The same command line carries on from `--state` |

The report is CSV on standard output. `UNCONFIRMED` means that the beep may or may not have sounded. `ABSENT` and `LEFT` record the official's commands.

    start,status,bib,name,course,reason
    10:00,given,1,Ann Berg,BLUE,
    10:04,UNCONFIRMED,4,Di Strand,BLUE,the beeper didn't answer
    10:04,LEFT,4,Di Strand,BLUE,
    10:06,MISSED,3,Cy Holm,BLUE,the caller was stalled

Rows that can't be written are shown to the official as "not in the report". A full disk may leave the first part of one in the file, perhaps with a wrong last letter. That part is ended before the next row is added, even by a restart that appends to the same file. But a restart can't do so if it may not read the file, and no run can if the report goes through a pipe. A row that failed is lost if the caller is killed before showing it, or standard error fails too, so keep that on a terminal.

For the results team, `tmp/main starts --state race` prints each runner's standing as it was last saved, whether or not the caller is running. That's `waiting`, `started`, `unsure` or `absent`, and NOTES.md has the rules. An unsure runner may be in the forest.

    bib,name,course,start,status
    1,Ann Berg,BLUE,10:00,started
    4,Di Strand,BLUE,10:04,started
    3,Cy Holm,BLUE,10:06,unsure

The exit code is 2 if a command can't run, and 3 if the report or the last save couldn't be written.

The report, the state, and the caller's and beeper's messages may go to a slow disk, at no cost to a beep. A beeper's bell and a board's screen can't, since writing those on standard output is that device's job. Keep them on a terminal.

## What's proved

These hold of the caller's decisions, whatever times, lists, commands and answers it's given. That the running program hands those over, and does so every second, is only tested. So is that a slow disk or output delays no beep.

A restart and `starts` know only what was last saved, and saving is only tested. While saves fail, a crash can undo a swap or a `resume`. A runner who has left may then be shown as waiting, and be started again.

**The schedule.** Reading the list's file, which decides what counts as the same course, is only tested.

- Runners on the same course are scheduled at least the interval apart, and nobody waits for two starts. For a saved schedule, both rules are checked at run time, when it's read.
- No new start, whether from a row, `late` or `swap`, is within the interval of a called runner whom the list then has on that course. Starts that are already booked stay. So correcting a called runner's course can leave them too close to one of those, and the official isn't warned.
- Every row with a time has a start, unless that minute has passed or isn't vacant, the runner is in a box for another start, or `absent` has set the row aside. Apart from latecomers and swaps, a new start is at its listed time plus the delay, and is never for a row that's set aside.
- A listed runner with no start to come is always fitted in by `late`, at the earliest vacant minute behind the boxes, unless that's too far ahead. With a time, they get exactly that minute, if it's vacant, still to come, at least 10 s away and not too far ahead, and there's no hold. Neither moves anyone.
- Once the race's date has begun, too far means 24 hours or more. That it means 48:00 or later before that date is only tested.
- Two different waiting runners are swapped if, and only if, there's no hold, both starts are at least 10 s away, neither row has gone or changed its course or time, and the interval would be kept. Splitting the typed words into bibs is only tested.
- A swap gives each the other's minute, with their own bib and course, and moves nobody else. That it adds no report row is only tested. A refused swap leaves the schedule, the standings and the report as they were.
- The state that's made for a save has the whole schedule, and so both moves of a swap or neither.
- A runner who has been called into a box, or whose row stays in the list unchanged, keeps their start and their course, even through a restart. Only a hold, or an `absent` or `swap` that names them, changes that start.
- A start never takes its name from a row with another course or time.
- A hold delays all waiting runners equally, keeps each in their box or behind the boxes, and chooses no beep. It lasts until `resume`, even when the caller carries on from a saved state. A row that's first booked during a hold may still go straight into a box.

**The beeps.** Outside a hold, a start that the caller reaches within 250 ms gets its long beep, but that's only tested, as are the short ones. The proofs say when a beep can't come.

- A minute in which nobody starts gets no beep.
- No beep is chosen early, more than 250 ms late, or twice. After a restart one can come twice only if the clock has gone back behind it and its minute wasn't saved as started.
- A beeper is sent only the beep that was just chosen, with a deadline on its own clock that falls within those 250 ms. This assumes that the two machines' clocks run at the same rate, and that the caller's isn't set forward after the beep was chosen. That the deadline leaves time to play it, even just after a stall, is only tested.
- The beeper rings only if its latest clock reading was within the deadline. That it gives up on a paused terminal is only tested.

Nothing can cover a delay after that last reading, such as a freeze in that very instant, or a bell that travels on over SSH. So run a beeper on the machine that makes the sound.

**The report.** The text of its rows, the choice between `MISSED` and `UNCONFIRMED`, and that no start is reported twice without a crash, are only tested.

- Every start that falls due is passed on for the report, at the latest when the caller sees that 3 s have passed. So is each one that a saved state left unanswered, or that fell due while the caller wasn't running.
- A runner whose listed time passes, and who has no start at all, is flagged as missed, even if they were flagged for an earlier time. For a runner whose passed start was struck out, that goes only for a time that clashed while it was still to come.
- A start counts as given only if a beeper that was connected at the time says that it played that minute's long beep, and one such answer in time is enough. The beeper says so only after it has written the bell to its terminal.
- Rows that pile up behind a slow output are all kept, and a state is saved only after the attempt to write the rows that came with it. The thread that writes them never waits for a save or for the official's terminal. Writing and syncing them is only tested, and so is that each is whole or shown to the official.

**The standings.** These go by bib, so a bib that's given to someone else still counts as one runner. It's only tested that a given beep makes its runners `started`, that a struck-out start stops counting, and which start an absent runner is shown with. So is that a runner whose passed start was struck out or confirmed gets no `MISSED` row when their row changes to a past time.

- A passed or flagged start counts as one that its runner may have taken. It goes on counting, through any change of list and any restart, until `absent` is typed while it's the one shown.
- Everyone with a start that counts is in `starts` exactly once, and never as absent. So is anyone whom an older state folder had flagged. The rest of `starts` is only tested, including the time shown and the choice between `waiting`, `started` and `unsure`.
- The caller takes a runner as `started` only if a `given` or `LEFT` row for that very start was passed on for the report.
- After `absent` strikes out a start, its runner has none to come. Every passed start keeps its place in the schedule.
- `left` is taken just for an unsure runner, or an absent one whose time has passed, and never changes the schedule.
- `where`, and a refused `absent` or `left`, reply without changing the schedule, the standings or the report.

**The boards.** A board is sent only the present frame of its own box, which names exactly the runners in that box. That a frame is sent when it changes, its times, and how it's drawn are only tested.

## What's only tested

Besides what's named above: the JSON on the wire and on disk, converting between clock times and the race's minutes, and the replies to the official.

- Generated races compare the caller with a plain model after every step, for 1 to 4 boxes and intervals of 1 to 4 minutes. They have list changes, the official's commands, stalls, clocks that go back, crashes, failing disks, and beepers that skip, answer late or say nothing. At the end the report is checked against the bells that rang.
- The whole program runs on simulated machines, with failing disks, power cuts, freezes and a broken network.
- Real processes are frozen across a start, or write to slow or full files, and one race has 10,000 runners. The scripts need Python 3 and strace.
