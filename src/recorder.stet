// Does the caller's writing in a task of its own, so that a slow reader or disk delays no beep.
import cores
import exec
import io
import net
import printf
import tasks
import ./saved

pub data Batch { report: Text = "", state: saved.State? = none, notices: List<Text> = [] }

const posted = tasks.Notify.new()

pub shared port Outbox = Backlog { post, close, is_ready, collect }

// Whatever is posted while the recorder is busy is merged into one batch.
pub type Backlog { batch: Batch? = none, is_closed: Bool = false }

pub fn Backlog.new() -> Backlog { Backlog {} }

fn Backlog.post(edit self, take more: Batch) {
  // No row is lost in a merge, and the latest state is the one that's kept.
  claim @batch is some(merged)
    and if old @batch is some(earlier) {
      merged.report == earlier.report + old more.report
        and merged.state == if old more.state is none { earlier.state } else { old more.state }
    } else {
      merged.report == old more.report and merged.state == old more.state
    }

  var batch = @batch.take() else Batch {}
  batch.report.add(more.report)
  if more.state is not none { batch.state = take more.state }
  batch.notices.append(take more.notices)
  @batch = batch
  posted.wake_all()
}

fn Backlog.close(edit self) {
  @is_closed = true
  posted.wake_all()
}

fn Backlog.is_ready(self) -> Bool { @is_closed or @batch is not none }

fn Backlog.collect(edit self) -> Batch? { @batch.take() }

// Writes what's posted until the outbox is closed, and returns whether all of it was written.
pub fn record(state_folder: Path) -> Bool {
  // A state is saved only after the rows that came with it have gone to the report.
  claim before save(_, state, _) {
    last Outbox.collect returned some(batch)
      and batch.state == state
      and last write_report(rows, _) returned _
      and rows == batch.report
  }

  official = Official()
  var is_report_whole = true, is_saved = true
  while posted.wait_until(forever, () => Outbox.is_ready()) {
    batch = Outbox.collect() else break

    // In this order, a crash may repeat a row but can't lose one, and can't undo what the official
    // has been told.
    if not write_report(batch.report, official) { is_report_whole = false }
    if batch.state is some(state) { is_saved = save(state_folder, state, official) }
    for notice in batch.notices { official.say(notice) }
  }

  is_report_whole and is_saved
}

// A save that fails is made up for by the next, which comes within a minute.
fn save(folder: Path, state: saved.State, official: Official) -> Bool {
  cores.without_blocking(() => saved.save(folder, state)) catch e {
    official.say("NOT SAVED, so a restart would forget the latest changes: {e}")
    return false
  }

  true
}

// The start goes on without its report, whose rows are then shown to the official instead.
fn write_report(rows: Str, official: Official) -> Bool {
  if rows.is_empty() { return true }
  io.write_stdout(rows) catch e {
    for row in rows.lines() { official.say("not in the report ({e.reason}): {row}") }
    return false
  }

  true
}

// Standard error. A plain print would stop every task while the terminal is paused.
type Official { stream: net.ConnId? }

fn Official.new() -> Official {
  Official { stream: if Exec.standard_stream(:error) is :ok(stream) { stream } else { none } }
}

fn Official.say(self, notice: Str) {
  line = printf.replace_control_chars(notice)
  stream = @stream else return io.print_error(line)
  _ = Net.write(stream, line + "\n")  // If this fails, there's nowhere left to say so.
}
