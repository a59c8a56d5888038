// A box's display: its clock and its names, on a terminal.
import error
import io
import printf
import settings
import tasks
import unicode
import ./link { Link }
import ./protocol { Frame }

const clear_screen = "\u{1b}[H\u{1b}[J"

const retry_delay = 1s

// Shows the box, and reconnects whenever it has to.
pub fn run(caller: settings.Peer, box: Int) {
  loop {
    follow(caller, box) catch error.Error(e) {
      // Old names would send the wrong runners forward.
      draw("BOX {box}    NO CONNECTION\n\n{e}\n")
    }

    if tasks.sleep(retry_delay) is not :woke { return }
  }
}

fn follow(caller: settings.Peer, box: Int) {
  var connection = Link.open(caller)
  connection.send(:box(box))
  loop {
    if connection.receive(500ms).last() is some(:show(frame)) { draw(screen(frame)) }
  }
}

fn screen(frame: Frame) -> Text {
  heading = if frame.is_held { "START HELD - please wait" } else { "Start at {frame.start}" }
  var text = "BOX {frame.box}    {shown(frame.clock)}\n{shown(heading)}\n\n"
  for runner in frame.runners {
    name = unicode.pad_end(runner.name, 28)
    text.add(shown("{runner.bib.pad_start(5)}  {name}  {runner.course}") + "\n")
  }

  if frame.runners.is_empty() { text.add("  (vacant)\n") }
  text
}

fn shown(text: Str) -> Text { printf.replace_control_chars(text) }

fn draw(text: Str) {
  io.write_stdout(if Terminal.is_terminal(:output) { clear_screen + text } else { text + "\n" })
}
