// The event loop, which connects the caller to the clock, the start list, the devices and the
// official.
import net
import queue
import sockets
import tasks
import ./caller { Caller, News }
import ./clocks
import ./commands
import ./devices { Devices }
import ./lines { Lines }
import ./list_watcher { Updates }
import ./notices { Notices }
import ./recorder { Batch, Changes, Outbox }
import ./signals

type StartLine {
  caller: Caller,
  devices: Devices,
  typed: Lines,
  has_keyboard: Bool = true,
  is_over: Bool = false,
}

// Calls the start until it's told to stop. Returns whether everything was recorded.
pub fn run(
  caller: Caller,
  address: net.Address,
  list_path: Path,
  list_contents: Str,
  state_folder: Path,
) -> Bool {
  with Updates = queue.Queue<list_watcher.Update>.new(1) {
    sockets.receive_signals([:int, :term], stops => {
      tasks.cancel_when(
        () => recorder.record(state_folder, () => {
          devices = Devices(net.listen(address.host, address.port))
          var line = StartLine { caller: copy caller, devices, typed: Lines() }
          Outbox.post(Batch { report: signals.report_header })
          tasks.cancel_when(
            () => line.call(stops),
            () => list_watcher.watch(list_path, list_contents, caller.day),
          )
        }),
        () => abort_if_stopped_again(stops),
      )
    })
  }
}

// A stop waits for the last writes, which may have hung.
fn abort_if_stopped_again(stops: sockets.SignalQueue) {
  if not recorder.wait_until_closed() { return }
  stopped_at = Clock.monotonic()
  while stops.next() is some(signal) {
    // A parent process may pass on the signal that the caller has just had.
    echo_time = if signal is :int { 200ms } else { 5s }
    if Clock.monotonic() - stopped_at < echo_time { continue }
    Signals.exit_with_signal(signal)
    tasks.quit(signal.exit_code())
  }
}

fn StartLine.call(edit self, stops: sockets.SignalQueue) {
  // A beep is sent only as the latest tick chose it, with the reading that the tick was given.
  claim before Devices.send_beep(_, beep, now) {
    last Caller.tick(_, time, _) returned some(chosen) and chosen == beep and time == now.race_time
  }

  var wake_at = Clock.now()
  while not @is_over and not tasks.is_canceled() {
    has_keyboard = @has_keyboard
    (_, input, update, stop, _) = tasks.race(
      () => @devices.wait(),
      () => read_keyboard(has_keyboard),
      () => queue.pop(list_watcher.updates),
      () => stops.next(),
      () => sleep_until(wake_at),
    )

    // What has fallen due comes first, so that nothing is decided on a time from before a stall.
    now = clocks.read(@caller.day)
    wake_at = now.wall.round_down(1s) + 1s
    if @caller.awaited is some(sent) and sent.has_expired(now.race_time) { @hear_last_answers() }
    due = @caller.tick(now.race_time, @devices.beepers())
    if due is some(beep) { @devices.send_beep(beep, now) }

    @devices.take_events(edit @caller)
    if update is :ok(found) { @take_update(found) }
    @take_input(input)
    if stop is not none { @is_over = true }
    @devices.refresh_boards(@caller)
    @post_news()
  }

  @caller.stop()
  @post_news()
}

// An answer may have come during a stall, and still be unread. The connections are read only once
// the earlier events have been taken, and a pause has let the runtime see what has arrived.
fn StartLine.hear_last_answers(edit self) {
  @devices.take_events(edit @caller)
  _ = tasks.sleep(10ms)
  tasks.limit_waits(0s, () => @devices.wait())
  @devices.take_events(edit @caller)
}

// It sleeps for a second at most, in case the clock has been set back.
fn sleep_until(moment: Moment) { _ = tasks.sleep((moment - Clock.now()).clamp(0s, 1s)) }

fn StartLine.take_update(edit self, update: list_watcher.Update) {
  match update {
    :changed(list) => @caller.change_list(list)
    :unusable(reason) => @caller.tell("keeping the last good start list: {reason}")
  }
}

fn read_keyboard(is_open: Bool) -> Stdin.read {
  if is_open { return Stdin.read(4096) }
  _ = tasks.sleep(forever)
  :canceled
}

fn StartLine.take_input(edit self, input: Stdin.read) {
  match input {
    :ok(piece) => for line in @typed.add(piece) { @obey(line) }
    :timed_out | :canceled => {}
    :closed => {
      for line in @typed.add("\n") { @obey(line) }
      @lose_keyboard()
    }
    :failed(_) | :malformed => @lose_keyboard()
  }
}

fn StartLine.lose_keyboard(edit self) {
  @has_keyboard = false
  @caller.tell("no more commands can be read, but the start goes on")
}

fn StartLine.obey(edit self, line: Str) {
  if line.is_empty() or @is_over { return }
  command = commands.parse(line) else return @caller.tell(commands.help)
  match command {
    :hold => @caller.hold()
    :resume => @caller.resume()
    :late(bib) => @caller.fit_latecomer(bib)
    :late_at(bib, time) => @caller.fit_latecomer_at(bib, time)
    :swap(bibs) => @swap(bibs)
    :absent(bib) => @caller.mark_absent(bib)
    :left(bib) => @caller.mark_left(bib)
    :locate(bib) => @caller.tell_standing(bib)
    :status => @caller.tell_status(@devices.board_count(), @devices.beepers().size)
    :quit => @is_over = true
  }
}

fn StartLine.swap(edit self, bibs: Str) {
  (first, second) = commands.split_bibs(bibs, @caller.plan.waiting_bibs()) catch e {
    return @caller.refuse(:not_swapped(:bad_pair(e)))
  }

  @caller.swap(first, second)
}

fn StartLine.post_news(edit self) {
  claim any Caller.take_news(_) returned news { news.signals.is_empty() or Outbox.post called }
  claim before Outbox.post(batch) {
    last Caller.take_news(_) returned news
      and batch.report == signals.report_rows(news.signals, old @caller.day)
  }

  news = @caller.take_news()
  if news == News {} { return }
  Outbox.post(Batch {
    report: signals.report_rows(news.signals, @caller.day),
    changes: Changes {
      state: if news.has_changed { @caller.state() } else { none },
      notices: Notices { lines: news.notices },
    },
  })
}
