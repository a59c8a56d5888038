// What the caller and its devices say to each other: one line of JSON for each message.
import json { Json }

pub data Name { bib: Text, name: Text, course: Text }

// All that a board shows, so that the latest frame is the only one that it needs. Box 1 is at the
// start line.
pub data Frame { box: Int, clock: Text, start: Text, is_held: Bool, runners: List<Name> }

pub type ToCaller =
  | box(Int)  // This device is the board of that box.

pub type ToDevice = show(Frame) | refused(Text)

pub ToCaller is Json
pub ToDevice is Json

pub fn ToCaller.line(self) -> Text { json.encode(self) + "\n" }

pub fn ToDevice.line(self) -> Text { json.encode(self) + "\n" }
