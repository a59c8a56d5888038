// Does the caller's writing in a task of its own, so that a slow reader delays no beep.
import io
import printf
import tasks

pub data Batch { report: Text = "", notices: List<Text> = [] }

const posted = tasks.Notify.new()

pub shared port Outbox = Backlog { post, close, is_ready, collect }

// Whatever is posted while the recorder is busy is merged into one batch.
pub type Backlog { batch: Batch? = none, is_closed: Bool = false }

pub fn Backlog.new() -> Backlog { Backlog {} }

fn Backlog.post(edit self, take more: Batch) {
  var batch = @batch.take() else Batch {}
  batch.report.add(more.report)
  batch.notices.append(take more.notices)
  @batch = batch
  posted.wake_all()
}

fn Backlog.close(edit self) {
  @is_closed = true
  posted.wake_all()
}

fn Backlog.is_ready(self) -> Bool { @is_closed or @batch is not none }

fn Backlog.collect(edit self) -> Batch? { @batch.take() }

// Writes what's posted until the outbox is closed, and returns whether all of it was written.
pub fn record() -> Bool {
  var is_report_whole = true
  while posted.wait_until(forever, () => Outbox.is_ready()) {
    batch = Outbox.collect() else break
    if not write_report(batch.report) { is_report_whole = false }
    for notice in batch.notices { say(notice) }
  }

  is_report_whole
}

// The start goes on without its report, whose rows are then shown to the official instead.
fn write_report(rows: Str) -> Bool {
  if rows.is_empty() { return true }
  io.write_stdout(rows) catch e {
    for row in rows.lines() { say("not in the report ({e.reason}): {row}") }
    return false
  }

  true
}

fn say(notice: Str) { io.print_error(printf.replace_control_chars(notice)) }
