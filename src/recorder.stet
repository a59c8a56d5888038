// Does the writing, so that a slow reader or disk delays no beep. A batch passes through a thread
// for its rows, one for its state and one for its notices. In that order, a crash may repeat a row
// but can't lose one, and can't undo what the official has been told. Tasks wouldn't do, since a
// slow print or rename stops every task of its thread, even in `cores.without_blocking`.
import cores
import io
import printf
import tasks
import unix
import ./report_output { ReportOutput }
import ./saved

pub data Batch { report: Text = "", state: saved.State? = none, notices: List<Text> = [] }

const posted = tasks.Notify.new()

pub locked port Outbox = Backlog { post, close, has_closed, is_ready, collect }
locked port Unsaved = Backlog { post, close, is_ready, collect }
locked port Unsaid = Backlog { post, close, is_ready, collect }

default Outbox = Backlog {}
default Unsaid = Backlog {}

// Whatever is posted while a thread is busy is merged into one batch.
type Backlog { batch: Batch? = none, is_closed: Bool = false }

fn Backlog.post(edit self, take more: Batch) {
  // No row is lost in a merge, and the latest state is the one that's kept.
  claim @batch is some(merged)
    and if old @batch is some(earlier) {
      merged.report == earlier.report + old more.report
        and merged.state == if old more.state is none { earlier.state } else { old more.state }
    } else {
      merged.report == old more.report and merged.state == old more.state
    }

  var batch = @batch.take() else Batch {}
  batch.report.add(more.report)
  if more.state is not none { batch.state = take more.state }
  batch.notices.append(take more.notices)
  @batch = batch
  posted.wake_all()
}

fn Backlog.close(edit self) {
  @is_closed = true
  posted.wake_all()
}

fn Backlog.has_closed(self) -> Bool { @is_closed }

fn Backlog.is_ready(self) -> Bool { @is_closed or @batch is not none }

fn Backlog.collect(edit self) -> Batch? { @batch.take() }

// Returns false if the wait is canceled.
pub fn wait_until_closed() -> Bool { posted.wait_until(forever, () => Outbox.has_closed()) }

// This is how the threads tell `record` that something couldn't be written.
locked port Writes = Completeness { mark_lost, are_whole }

type Completeness { is_whole: Bool = true }

fn Completeness.mark_lost(edit self) { @is_whole = false }

fn Completeness.are_whole(self) -> Bool { @is_whole }

// Writes what `body` posts to the outbox, and returns whether all of it was written.
pub fn record<E: Copy>(state_folder: Path, body: concurrent fn() fails E) -> Bool {
  claim never uses Unsaved.post except [write_reports]
  claim never uses files except [body, save_states, io.sync, files.read]

  with Unsaved = Backlog {}, Writes = Completeness {} {
    cores.each(4, core => match core {
      0 => {
        body()
        Outbox.close()
      }
      1 => if not write_reports() { Writes.mark_lost() }
      2 => if not save_states(state_folder) { Writes.mark_lost() }
      else => say_notices()
    })

    Writes.are_whole()
  }
}

// Writes what `body` passes to `tell`, for a command that has no report or state.
pub fn with_notices<E: Copy>(body: concurrent fn() fails E) {
  cores.each(2, core => {
    if core == 1 { return say_notices() }
    body()
    Unsaid.close()
  })
}

fn write_reports() -> Bool {
  // The report waits for neither the state's disk nor the official's terminal.
  claim saved.save never called and say never called

  // A state is passed on only after the rows that came with it have gone to the report.
  claim before Unsaved.post(passed) {
    last Outbox.collect returned some(batch)
      and batch.state == passed.state
      and last write_report(_, rows) returned _
      and rows == batch.report
  }

  var output = ReportOutput(), is_whole = true
  while posted.wait_until(forever, () => Outbox.is_ready()) {
    batch = Outbox.collect() else break
    if not write_report(edit output, batch.report) { is_whole = false }
    Unsaved.post(Batch { state: batch.state, notices: batch.notices })
  }

  Unsaved.close()
  is_whole
}

fn save_states(folder: Path) -> Bool {
  claim say never called
  claim before saved.save(_, state) {
    last Unsaved.collect returned some(batch) and batch.state == state
  }

  var is_saved = true
  while posted.wait_until(forever, () => Unsaved.is_ready()) {
    batch = Unsaved.collect() else break
    if batch.state is some(state) { is_saved = save(folder, state) }
    Unsaid.post(Batch { notices: batch.notices })
  }

  Unsaid.close()
  is_saved
}

fn say_notices() {
  while posted.wait_until(forever, () => Unsaid.is_ready()) {
    batch = Unsaid.collect() else break
    say(batch.notices)
  }
}

// A save that fails is made up for by the next, which comes within a minute or at the stop.
fn save(folder: Path, state: saved.State) -> Bool {
  saved.save(folder, state) catch e {
    tell("NOT SAVED, so a restart would forget the latest changes: {e}")
    return false
  }

  true
}

// The start goes on without its report, whose rows are then shown to the official instead.
fn write_report(edit output: ReportOutput, rows: Str) -> Bool {
  if rows.is_empty() { return true }
  output.add(rows) catch e {
    for row in rows.lines() { tell("not in the report ({e.reason}): {row}") }
    return false
  }

  true
}

pub fn tell(take notice: Text) { Unsaid.post(Batch { notices: [notice] }) }

// This is one write, so that a reply can't get through without the warning before it.
fn say(notices: [Text]) {
  if notices.is_empty() { return }
  lines = notices.map(notice => printf.replace_control_chars(notice)).join("\n")
  _ = Stderr.write(lines + "\n")  // If this fails, there's nowhere left to say so.
}
