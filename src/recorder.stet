// Does the caller's writing, so that a slow reader or disk delays no beep. A batch passes through a
// task for its rows, one for its state and one for its notices. In that order, a crash may repeat a
// row but can't lose one, and can't undo what the official has been told.
import cores
import exec
import io
import net
import printf
import tasks
import ./saved

pub data Batch { report: Text = "", state: saved.State? = none, notices: List<Text> = [] }

const posted = tasks.Notify.new()

pub shared port Outbox = Backlog { post, close, is_ready, collect }
shared port Unsaved = Backlog { post, close, is_ready, collect }
shared port Unsaid = Backlog { post, close, is_ready, collect }

// Whatever is posted while a task is busy is merged into one batch.
pub type Backlog { batch: Batch? = none, is_closed: Bool = false }

pub fn Backlog.new() -> Backlog { Backlog {} }

fn Backlog.post(edit self, take more: Batch) {
  // No row is lost in a merge, and the latest state is the one that's kept.
  claim @batch is some(merged)
    and if old @batch is some(earlier) {
      merged.report == earlier.report + old more.report
        and merged.state == if old more.state is none { earlier.state } else { old more.state }
    } else {
      merged.report == old more.report and merged.state == old more.state
    }

  var batch = @batch.take() else Batch {}
  batch.report.add(more.report)
  if more.state is not none { batch.state = take more.state }
  batch.notices.append(take more.notices)
  @batch = batch
  posted.wake_all()
}

fn Backlog.close(edit self) {
  @is_closed = true
  posted.wake_all()
}

fn Backlog.is_ready(self) -> Bool { @is_closed or @batch is not none }

fn Backlog.collect(edit self) -> Batch? { @batch.take() }

// Writes what's posted until the outbox is closed, and returns whether all of it was written.
pub fn record(state_folder: Path) -> Bool {
  claim never uses Unsaved.post except [write_reports]
  claim never uses files except [save_states, io.sync]

  with Unsaved = Backlog(), Unsaid = Backlog() {
    (is_report_whole, is_saved, _) =
      tasks.all(() => write_reports(), () => save_states(state_folder), () => say_notices())
    is_report_whole and is_saved
  }
}

fn write_reports() -> Bool {
  // The report waits for neither the state's disk nor the official's terminal.
  claim saved.save never called and Official.say never called

  // A state is passed on only after the rows that came with it have gone to the report.
  claim before Unsaved.post(passed) {
    last Outbox.collect returned some(batch)
      and batch.state == passed.state
      and last write_report(rows) returned _
      and rows == batch.report
  }

  var is_whole = true
  while posted.wait_until(forever, () => Outbox.is_ready()) {
    batch = Outbox.collect() else break
    if not write_report(batch.report) { is_whole = false }
    Unsaved.post(Batch { state: batch.state, notices: batch.notices })
  }

  Unsaved.close()
  is_whole
}

fn save_states(folder: Path) -> Bool {
  claim Official.say never called
  claim before saved.save(_, state) {
    last Unsaved.collect returned some(batch) and batch.state == state
  }

  var is_saved = true
  while posted.wait_until(forever, () => Unsaved.is_ready()) {
    batch = Unsaved.collect() else break
    if batch.state is some(state) { is_saved = save(folder, state) }
    Unsaid.post(Batch { notices: batch.notices })
  }

  Unsaid.close()
  is_saved
}

fn say_notices() {
  official = Official()
  while posted.wait_until(forever, () => Unsaid.is_ready()) {
    batch = Unsaid.collect() else break
    official.say(batch.notices)
  }
}

// A save that fails is made up for by the next, which comes within a minute or at the stop.
fn save(folder: Path, state: saved.State) -> Bool {
  cores.without_blocking(() => saved.save(folder, state)) catch e {
    warn("NOT SAVED, so a restart would forget the latest changes: {e}")
    return false
  }

  true
}

// The start goes on without its report, whose rows are then shown to the official instead.
fn write_report(rows: Str) -> Bool {
  if rows.is_empty() { return true }
  write_durably(rows) catch e {
    for row in rows.lines() { warn("not in the report ({e.reason}): {row}") }
    return false
  }

  true
}

// A pipe or a terminal has nothing to sync, and another user's file can't be opened for it.
fn write_durably(rows: Str) {
  io.write_stdout(rows)
  io.sync("/dev/stdout") catch io.Error { reason: :not_file | :denied, .. } {}
}

fn warn(take notice: Text) { Unsaid.post(Batch { notices: [notice] }) }

// Standard error. A plain print would stop every task while the terminal is paused.
type Official { stream: net.ConnId? }

fn Official.new() -> Official {
  Official { stream: if Exec.standard_stream(:error) is :ok(stream) { stream } else { none } }
}

// This is one write, so that a reply can't get through without the warning before it.
fn Official.say(self, notices: [Text]) {
  if notices.is_empty() { return }
  lines = notices.map(notice => printf.replace_control_chars(notice)).join("\n")
  stream = @stream else return io.print_error(lines)
  _ = Net.write(stream, lines + "\n")  // If this fails, there's nowhere left to say so.
}
