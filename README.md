# Forest Start Line Caller

This program drives the clocks, name boards and beeps of an orienteering start.

Orienteers set off alone, each at a minute that the start list gives them. The **interval** is the least time between two runners on the same course, so that one can't simply follow the other. Before their start, a runner is **called** into a row of waiting areas, the **boxes**, and moves forward one box each minute. Box 1 is at the start line, and they leave it on the long beep.

One **caller** follows the start list, even while it changes, and obeys the start official. A **board** for each box shows the clock and who should be standing there, and a **beeper** plays the countdown. The caller fits latecomers into vacant minutes, carries on after a stall or a restart, and reports which start signals were really given.

## Running a start

Build the program, make a list whose first runners start in two minutes, and call it with three boxes and an interval of two minutes:

    stet build
    in_minutes() {
      minute=$(($(date +'%-H * 60 + %-M') + $1))
      printf '%02d:%02d' $((minute / 60)) $((minute % 60))
    }
    cat > tmp/list.csv <<END
    bib,name,course,start
    1,Ann Berg,Blue,$(in_minutes 2)
    2,Bo Lind,Red,$(in_minutes 2)
    3,Cy Holm,Blue,$(in_minutes 8)
    4,Di Strand,Blue,
    END
    tmp/main call tmp/list.csv --state tmp/race --listen 127.0.0.1:7400 --boxes 3 --interval 2 >> tmp/signals.csv

Then run each of these in a terminal of its own. You can start boards for boxes 2 and 3 in the same way.

    tmp/main beeper --caller 127.0.0.1:7400
    tmp/main board 1 --caller 127.0.0.1:7400

The beeper rings its terminal's bell five times before each start, and once more on the minute. Devices reconnect by themselves, and may be on other machines, whose clocks needn't agree. To build a device of your own, see the lines of JSON in src/protocol.stet.

You can change the list at any time by saving its file. The caller keeps the race in the `--state` folder, so the same command carries on after a stop or a crash. Give each new race a new folder.

The official types these commands at the caller. Di has no time in the list, so she waits for `late 4`.

| Command | What it does |
|-|-|
| `late 4` | It gives bib 4 the first vacant minute on their course that hasn't been called. |
| `late 4 10:04` | It gives them exactly that minute on the clock, even in a box, if it's vacant and at least 10 s away. After midnight, write 24:04. |
| `swap 1 3` | It gives each of two waiting runners the other's minute, even in a box. Both starts have to be at least 10 s away, and keep the interval. |
| `absent 4` | It strikes out their latest start. If that's still to come, its minute becomes vacant. |
| `left 4` | It confirms that an unsure or absent runner set off at the time shown, which must have passed. |
| `where 4` | It shows their standing, as in `bib 4: unsure, 10:04`. |
| `hold`, `resume` | They stop the start, and let it go on with everyone equally delayed. |
| `status` | It shows the clock, the delay and the connected devices. |
| `quit` | It stops the caller, as Ctrl-C does. |

The exit code is 2 if the program can't run, and 3 if the report or the last save couldn't be written. NOTES.md has the finer rules.

## Listing who started

This lists each runner's standing as it was last saved, whether or not the caller is running:

    tmp/main starts --state tmp/race

If you made the list at 09:58 and typed no commands, it prints this after the first start:

    bib,name,course,start,status
    1,Ann Berg,BLUE,10:00,started
    2,Bo Lind,RED,10:00,started
    3,Cy Holm,BLUE,10:06,waiting

A runner is `waiting` if their start is still to come, `started` if its beep was given or the official confirmed it, and `absent` if all their starts are struck out. Otherwise they're `unsure`, and may be in the forest.

The caller also reports each start signal on its standard output, which the example adds to tmp/signals.csv:

    start,status,bib,name,course,reason
    10:00,given,1,Ann Berg,BLUE,
    10:00,given,2,Bo Lind,RED,

In place of `given`, a row says `MISSED` if the beep didn't sound, or `UNCONFIRMED` if it may have, and gives the reason. `ABSENT` and `LEFT` rows record the official's commands.

## Limits

### Clocks and devices

- **A run with the clock ahead, or in the wrong time zone, spoils the state folder.** Later runs take the minutes up to that time as passed, and give them no beeps, without a warning. Check the clock and the zone before the first run. If it's too late, mend them, begin with a new folder, and use the old report to redo the official's commands. Run `starts` in the race's time zone too.
- **A beeper on a slow link shows as connected but plays nothing.** A round trip of a quarter of a second is enough, and the first sign is a `MISSED` start. Try a start with a spare state folder beforehand, and move the beeper to a quicker link or to the caller's machine.
- **A frozen board counts as connected too.** Look at whether its clock is ticking, and restart it if it isn't.
- **Nothing can cover a delay after the beeper's last look at its clock,** such as a freeze in that instant, or a bell that travels on over SSH. Run the beeper on the machine that makes the sound. Keep its output and each board's on a terminal, since a slow file would delay them.
- **There's no password.** Listen only on a network that you trust.

### The start list

- **A spreadsheet that turns bib `001` into `1` doubles the runners,** since a runner is known by the exact text of their bib. Format that column as text. If it has happened, put the old bibs back, and type `absent` for each false bib that `starts` still lists. Then check the latecomers and swaps, which may need typing again.
- **A bib that's given to someone else still counts as one runner,** so the first name can vanish from `starts`. Give each runner a new bib.
- **A list that changes every second is never taken,** and nothing says so. Have such an export write less often, or give the caller a copy. It says "the start list now has…" whenever it takes a change.
- **After a hold, copying a reply's time into the list adds the delay twice.** Replies include the delay, and listed times don't. A `late` or a `swap` needs no change to the list. To list such a time anyway, first subtract the delay that `status` shows.
- **A runner who has left is shown as waiting if their row gets a time to come.** Change the row back before they're called, or type `absent` once while they're waiting. Either brings back the standing of their earlier start.
- **Correcting a called runner's course can leave them too close to a start that's already booked on it.** There's no warning, so look at that course's starts, and move one with `absent` and `late`.

### The keyboard and the disk

- **After Ctrl-D in a hold, only a restart allows `resume`,** since the caller reads no more commands. Press Ctrl-C, run the same command again, and type `resume`.
- **A restart and `starts` know only what was saved.** After "NOT SAVED" the start goes on, but a crash can undo a swap or a `resume`. A runner who has left may then be shown as waiting, and be started again. Mend the disk before you stop the caller, which saves again as it stops.
- **A full disk can cut a report row short,** perhaps with a wrong last letter. The official is shown the whole row as "not in the report", and should note it down. That's lost if the caller is killed first or standard error fails too, so keep standard error on a terminal.
- **The report is safest in a file that the caller may also read.** There a cut row is ended before the next is added, and the rows outlast a power cut. A pipe has neither safeguard. In a file that the caller may not read, a power cut can lose the last rows, and a restart can't end a cut one.

## What's proved

The proofs cover the caller's decisions, whatever times, lists, commands and answers it's given. These are SPEC.md's three rules:

1. **A missed beep is never played late.** The caller chooses no beep early, or more than 250 ms late. A beeper is sent that beep with a deadline within those 250 ms, and rings only if its latest look at its clock was within the deadline. This assumes that the two machines' clocks run at the same rate, and that the caller's isn't set forward after the beep was chosen.
2. **Runners on the same course are always scheduled at least the interval apart.** A saved schedule is checked for this each time that it's read.
3. **Fitting in a latecomer never moves someone who has already been called into a box.** It moves nobody else either.

These are proved too:

- A runner who has been called, or whose row is unchanged, keeps their start and their course, even through a restart. Only a hold, or an `absent` or `swap` that names them, changes that start.
- Nobody is scheduled to wait for two starts, and no new start is within the interval of a called runner whom the list then has on that course.
- Every row with a time gets a start, unless that minute has passed or isn't vacant, the runner is in a box for another start, or `absent` has set the row aside.
- Whenever the rules allow it, `late` gives the first vacant minute behind the boxes, or just the minute that's asked for. Once the race's date has begun, that's never 24 hours or more away.
- A swap is made just when the rules allow it. It moves both runners or neither, and nobody else.
- A hold delays all waiting runners equally, keeps each in their box or behind the boxes, and allows no beep until `resume`.
- No beep is chosen for a minute in which nobody starts, or twice in one run.
- Every start that falls due is passed on for the report. So is a runner whose listed time passes, if they've never had a start.
- A start counts as given only if a beeper says that it played that minute's long beep, which this program's beeper says only after writing its bell.
- A state is saved only after the attempt to write the report rows that came with it.
- Everyone with a start that isn't struck out is among the standings exactly once, and never as absent. A passed start counts until the official strikes it out, through any change of list.
- The caller takes a runner as `started` only if a `given` or `LEFT` row for that very start was passed on for the report.
- `where`, and a refused `swap`, `absent` or `left`, leave the schedule, the standings and the report as they were.
- A board is sent only the present state of its own box, which names exactly the runners in it.

## What's only tested

- It's only tested that the running program hands the time, the list and the commands to the caller each second, and that a slow disk or output delays no beep.
- The proofs say when a beep can't come. It's only tested that a start gets its beeps, with time enough to play them, and that a beeper gives up on a paused terminal.
- Reading the list and the typed commands is only tested. That includes what counts as the same course, converting clock times, and the limit on `late` before the race's date.
- Saving the state and writing the report are only tested. So are the choice between `MISSED` and `UNCONFIRMED`, and that no start is reported twice without a crash.
- The time that `starts` shows is only tested, as is its choice between `waiting`, `started` and `unsure`. So is the rule that a row's change to a past time doesn't overrule the official.
- The text of the replies, the rows and the devices' messages is only tested, as is when and how a board is drawn.

Generated races compare the caller with a plain model after every step, and check the report against the bells that rang. The tests in src/scenes run the whole program on simulated machines, with failing disks, power cuts, freezes and a broken network. The scripts in test/ freeze real processes, give them slow or full files, and run a race of 10,000 runners. They need Python 3 and strace.

To check all of this, run `stet prove --thorough` and then `stet test --thorough --scripts`.
