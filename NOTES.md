# Notes

## Open questions
- **What is a vacant minute?** Taken as any minute that is at least the interval from every other start on the runner's course. Different courses may share a minute, with no limit on how many.
- **What does a hold do to the start times?** Taken as moving everyone who is still to start by the same whole number of minutes. The delay is never made up.
- **What becomes of runners whose beep was missed?** They are flagged, and everyone else keeps their time. They aren't given a new start unasked, since an official may have sent them off by hand.
- **Is the interval the same on every course?** Taken as yes.

## Rules that must always hold
1. A missed beep is never played late.
2. Runners on the same course are always scheduled at least the required interval apart.
3. Fitting in a latecomer never moves someone who has already been called into a box. Nor does a change to the start list.
4. Every start that falls due is reported, and as given only if a beeper played it.
5. Nobody is started or called forward during a hold, and nobody loses their place by it.
6. Nobody is waiting for two starts at once.
7. A display that connects is shown the present, and none of what it missed.
