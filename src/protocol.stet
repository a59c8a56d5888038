// What the caller and its devices say to each other: one line of JSON for each message.
import json { Json }
import ./countdown { Tone }

pub data Name { bib: Text, name: Text, course: Text }

// All that a board shows, so that the latest frame is the only one that it needs. Box 1 is at the
// start line.
pub data Frame { box: Int, clock: Text, start: Text, is_held: Bool, runners: List<Name> }

// Milliseconds on a beeper's own clock, which needn't agree with any other.
pub type BeeperTime = Int where 0 <= it <= 1 << 53

// An order to beep at once, unless the beeper's clock is past `until`. So however long the order is
// held up on its way, it can't be played late.
pub data Order { minute: Int, tone: Tone, until: Int }

pub type ToCaller =
  | box(Int)              // This device is the board of that box.
  | clock(BeeperTime)     // This device is a beeper, and that's its time. Send it every 100 ms.
  | played(minute: Int)   // It has played that minute's long beep.
  | skipped(minute: Int)  // It was too late for that.

pub type ToDevice =
  | show(Frame)
  | beep(Order)
  | alive  // The answer to a beeper's clock.
  | refused(Text)

pub ToCaller is Json
pub ToDevice is Json

pub fn ToCaller.line(self) -> Text { json.encode(self) + "\n" }

pub fn ToDevice.line(self) -> Text { json.encode(self) + "\n" }
