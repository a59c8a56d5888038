// start-caller: drives the clocks, name boards and beeps of an orienteering start.
import cli
import error
import io
import net
import settings
import system
import tasks
import time
import zone
import ./beeper
import ./board
import ./caller { Caller }
import ./entries
import ./notices
import ./race_day { RaceDay }
import ./results
import ./saved
import ./schedule { Minutes, Rules, Schedule }
import ./start_line
import ./start_list { StartList }

// Drives the clocks, name boards and beeps of an orienteering start.
type Command =
  | call(list: cli.File, Call)   // call the start, and report its signals
  | board(box: Minutes, Device)  // show a box's clock and names, where box 1 is at the line
  | beeper(Device)               // play the beeps on this terminal's bell
  | starts(Starts)               // list who has started, as last saved

data Call {
  listen: net.Address,    // where the boards and beepers connect
  state: cli.File,        // a folder for this race, to carry on from after a restart
  boxes: Minutes = 3,     // how many boxes there are, at a minute each
  interval: Minutes = 2,  // the least minutes between runners on one course
  date: time.Date?,       // the race day, if it isn't today
}

data Device {
  caller: settings.Peer,  // where the caller listens
}

data Starts {
  state: cli.File,  // the race's folder
}

Command is cli.Cli
Call is cli.Cli { state as "--state FOLDER" }
Device is cli.Cli
Starts is cli.Cli { state as "--state FOLDER" }

data ListFile { contents: Text, list: StartList }

fn read_list(path: Path, day: RaceDay) -> ListFile {
  contents = io.read_text(path)
  list = start_list.parse(contents, day) catch start_list.BadList(bad) {
    fail error.other("{path.display()}: {system.unquoted_line(bad.message)}")
  }

  ListFile { contents, list }
}

// A list that would cost anyone their start may be half saved, so it has to read the same twice.
// Any other is taken at once, since a restart's wait can cost a beep.
fn confirm_list(edit file: ListFile, path: Path, day: RaceDay, plan: Schedule) {
  while not entries.outdated_bibs(plan, file.list).is_empty() and tasks.sleep(1s) is :woke {
    earlier = replace(edit file, read_list(path, day))
    if file.contents == earlier.contents { return }
  }
}

fn call(list_path: Path, options: Call) -> u8 {
  local = zone.local(system.time_zone())
  day = RaceDay(options.date else local.to_local(Clock.now()).date, local)
  var file = read_list(list_path, day)

  rules = Rules { boxes: options.boxes, interval: options.interval }
  folder = options.state.path()
  io.make_folders(folder)
  _lock = io.lock("{folder}/", 0s) catch io.Error { reason: :busy, .. } {
    fail error.other("another caller is using {folder.display()}")
  }

  earlier = saved.load(folder, day.date, rules)
  if earlier is some(state) { confirm_list(edit file, list_path, day, state.plan) }

  now = day.time_at(Clock.now())
  caller = match earlier {
    some(state) => Caller.restore(day, state, file.list, now)
    none => Caller(day, rules, file.list, now)
  }

  if start_line.run(caller, options.listen, list_path, file.contents, folder) { 0 } else { 3 }
}

// This needs no lock, since a save replaces the whole file at once.
fn print_starts(folder: Path) {
  claim never uses files except [files.read]

  state = saved.read_state(folder) else fail error.other("nothing is saved in {folder.display()}")
  day = RaceDay(state.date, zone.local(system.time_zone()))
  io.write_stdout(results.to_csv(results.standings(state, day.time_at(Clock.now())), day))
}

fn run(command: Command) -> u8 {
  match command {
    :call(list, options) => return call(list.path(), options)
    :board(box, device) => board.run(device.caller, box)
    :beeper(device) => notices.print_during(() => beeper.run(device.caller))
    :starts(options) => print_starts(options.state.path())
  }

  0
}

fn main() -> u8 {
  command = cli.read<Command>("start-caller") catch e { return cli.report(e) }
  run(command) catch e { io.report(2, "start-caller: {system.unquoted_line("{e}")}") }
}
