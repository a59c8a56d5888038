// Prints notices on standard error, from a thread of their own, so that a slow one delays no beep.
import cores
import printf
import unix
import ./backlog { Backlog, Mergeable }

pub data Notices { lines: List<Text> = [] }

pub Notices is Mergeable {
  fn merged(take self, take later: Notices) -> Notices {
    @lines.append(later.lines)
    self
  }
}

pub locked port Unsaid = Backlog<Notices> { post, close, is_ready, collect }

// A `with` in `print_during` wouldn't reach the calls that its `body` makes.
default Unsaid = Backlog<Notices>.new()

pub fn post(take notice: Text) { Unsaid.post(Notices { lines: [notice] }) }

// Prints what `body` posts, for a command that has nothing else to write in the background.
pub fn print_during<E: Copy>(body: concurrent fn() fails E) {
  cores.each(2, core => {
    if core == 1 { return print_until_closed() }
    body()
    Unsaid.close()
  })
}

pub fn print_until_closed() {
  while backlog.wait_until(() => Unsaid.is_ready()) {
    posted = Unsaid.collect() else break
    print(posted.lines)
  }
}

// This is one write, so that a reply can't get through without the warning before it.
fn print(lines: [Text]) {
  if lines.is_empty() { return }
  text = lines.map(line => printf.replace_control_chars(line)).join("\n")
  _ = Stderr.write(text + "\n")  // If this fails, there's nowhere left to say so.
}
