// Does the writing, so that a slow reader or disk delays no beep. A batch passes through a thread
// for its rows, one for its state and one for its notices. In that order, a crash may repeat a row
// but can't lose one, and can't undo what the official has been told. Tasks wouldn't do, since a
// slow print or rename stops every task of its thread, even in `cores.without_blocking`.
import cores
import io
import ./backlog { Backlog, Mergeable }
import ./notices { Notices, Unsaid }
import ./report_output { ReportOutput }
import ./saved

// Each thread writes one layer of a batch, and passes on the rest.
pub data Batch { report: Text, changes: Changes = Changes {} }

pub data Changes { state: saved.State? = none, notices: Notices = Notices {} }

pub Batch is Mergeable {
  fn merged(take self, take later: Batch) -> Batch {
    // No row is lost in a merge, and the latest state is the one that's kept.
    claim result.report == old @report + old later.report
    claim result.changes.state == (old later.changes.state else old @changes.state)

    @report.add(later.report)
    Batch { report: take @report, changes: @changes.merged(later.changes) }
  }
}

pub Changes is Mergeable {
  fn merged(take self, take later: Changes) -> Changes {
    claim result.state == (old later.state else old @state)

    Changes { state: later.state else @state, notices: @notices.merged(later.notices) }
  }
}

pub locked port Outbox = Backlog<Batch> { post, close, has_closed, is_ready, collect }
locked port Unsaved = Backlog<Changes> { post, close, is_ready, collect }

// A `with` in `record` wouldn't reach the calls that its `body` makes.
default Outbox = Backlog<Batch>.new()
default Unsaved = Backlog<Changes>.new()

// Returns false if the wait is canceled.
pub fn wait_until_closed() -> Bool { backlog.wait_until(() => Outbox.has_closed()) }

// This is how the threads tell `record` that something couldn't be written.
locked port Writes = Completeness { mark_lost, are_whole }

type Completeness { is_whole: Bool = true }

fn Completeness.mark_lost(edit self) { @is_whole = false }

fn Completeness.are_whole(self) -> Bool { @is_whole }

// Writes what `body` posts to the outbox, and returns whether all of it was written.
pub fn record<E: Copy>(state_folder: Path, body: concurrent fn() fails E) -> Bool {
  claim never uses Unsaved.post except [write_reports]
  claim never uses files except [body, save_states, io.sync, files.read]

  with Writes = Completeness {} {
    cores.each(4, core => match core {
      0 => {
        body()
        Outbox.close()
      }
      1 => if not write_reports() { Writes.mark_lost() }
      2 => if not save_states(state_folder) { Writes.mark_lost() }
      else => notices.print_until_closed()
    })

    Writes.are_whole()
  }
}

fn write_reports() -> Bool {
  // The report waits for neither the state's disk nor the official's terminal.
  claim saved.save never called
  claim never uses Stderr

  // A state is passed on only after the rows that came with it have gone to the report.
  claim before Unsaved.post(passed) {
    last Outbox.collect returned some(batch)
      and batch.changes.state == passed.state
      and last write_report(_, rows) returned _
      and rows == batch.report
  }

  var output = ReportOutput(), is_whole = true
  while backlog.wait_until(() => Outbox.is_ready()) {
    batch = Outbox.collect() else break
    if not write_report(edit output, batch.report) { is_whole = false }
    Unsaved.post(batch.changes)
  }

  Unsaved.close()
  is_whole
}

fn save_states(folder: Path) -> Bool {
  claim never uses Stderr
  claim before saved.save(_, state) {
    last Unsaved.collect returned some(changes) and changes.state == state
  }

  var is_saved = true
  while backlog.wait_until(() => Unsaved.is_ready()) {
    changes = Unsaved.collect() else break
    if changes.state is some(state) { is_saved = save(folder, state) }
    Unsaid.post(changes.notices)
  }

  Unsaid.close()
  is_saved
}

// A save that fails is made up for by the next, which comes within a minute or at the stop.
fn save(folder: Path, state: saved.State) -> Bool {
  saved.save(folder, state) catch e {
    notices.post("NOT SAVED, so a restart would forget the latest changes: {e}")
    return false
  }

  true
}

// The start goes on without its report, whose rows are then shown to the official instead.
fn write_report(edit output: ReportOutput, rows: Str) -> Bool {
  if rows.is_empty() { return true }
  output.add(rows) catch e {
    for row in rows.lines() { notices.post("not in the report ({e.reason}): {row}") }
    return false
  }

  true
}
