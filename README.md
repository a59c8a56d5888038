# Forest Start Line Caller

Drives the clocks, name boards and beeps of an orienteering start. One caller follows a changing start list, and boards and beepers connect to it. It fits latecomers into vacant minutes, obeys a hold, carries on after a stall or a restart, and reports which start signals were really given.

## Running it

Build it with `stet build`, which writes `tmp/main`. Then make a list that starts in two minutes, and call it:

    cat > list.csv <<END
    bib,name,course,start
    1,Ann Berg,Blue,$(date -d '+2 min' +%H:%M)
    2,Bo Lind,Red,$(date -d '+2 min' +%H:%M)
    3,Cy Holm,Blue,$(date -d '+8 min' +%H:%M)
    4,Di Strand,Blue,
    END
    tmp/main call list.csv --state race --listen 127.0.0.1:7400 --boxes 3 --interval 2 >> signals.csv

In other terminals, start a beeper and a board for each box. Box 1 is at the start line. Both reconnect by themselves.

    tmp/main beeper --caller 127.0.0.1:7400
    tmp/main board 1 --caller 127.0.0.1:7400

The beeper rings its terminal's bell five times, and once more on the minute. Devices may be on other machines, whose clocks needn't agree. There's no password, so listen only on a network that you trust. To build a device of your own, see the lines of JSON in src/protocol.stet.

Save the list at any time to change it. The official types these at the caller:

| Command | What it does |
|-|-|
| `late 4` | Gives bib 4 the first vacant minute on their course that hasn't been called |
| `hold`, `resume` | Stops the start, and lets it go on with everyone equally delayed |
| `status` | Shows the clock, the delay and the connected devices |
| `quit` | Stops, as Ctrl-C does. The same command line carries on from `--state` |

The report is CSV on standard output. `UNCONFIRMED` means that the beep may or may not have sounded.

    start,status,bib,name,course,reason
    10:00,given,1,Ann Berg,BLUE,
    10:04,UNCONFIRMED,4,Di Strand,BLUE,the beeper didn't answer
    10:06,MISSED,3,Cy Holm,BLUE,the caller was stalled

The exit code is 2 if a command can't run, and 3 if the report or the last save couldn't be written.

## What's proved

- Runners on the same course are scheduled at least the interval apart, and nobody waits for two starts. Reading courses and times from the file is only tested. A saved schedule is checked for both rules when it's read.
- Fitting in a latecomer moves nobody, and gives the earliest vacant minute behind the boxes.
- Applying a start list changes neither the minute nor the course of anyone who has been called.
- A hold delays all waiting runners equally and keeps each in their box, and a held caller chooses no beep.
- The countdown yields no beep twice, early, or more than 250 ms late. The deadline worked out for a beeper falls within those 250 ms, and the beeper rings only if its latest clock reading was within the deadline. Estimating the beeper's clock, and passing the deadline to it, are only tested.

Nothing can cover a delay after that last reading, such as a freeze in that very instant, or a bell that travels on over SSH. So run a beeper on the machine that makes the sound.

## What's only tested

That beeps do sound, that the report matches them, that the official's commands reach the schedule, that boards show the present, and that a restart carries on. The tests use generated races, a simulated machine with failing disks and power cuts, and real processes that are frozen across a start. One runs 10,000 runners.
