// Watches the start list's file. It polls, since the file may be on a network share.
import cores
import io
import queue
import tasks
import ./race_day { RaceDay }
import ./start_list { StartList }

pub type Update = changed(StartList) | unusable(Text)

type Reading = contents(Text) | unreadable(Text)

pub locked port Updates = queue.Queue<Update> { handle }

pub fn updates(take request: queue.Request<Update>) -> queue.Response<Update> {
  Updates.handle(request)
}

// Queues each change from `first_contents`, until it's canceled. A change counts only once the file
// has read the same twice, so that one that's half saved doesn't withdraw its later runners.
pub fn watch(path: Path, first_contents: Str, day: RaceDay) {
  var accepted = Reading.contents(first_contents), previous = Reading.contents(first_contents)
  while tasks.sleep(1s) is :woke {
    reading = cores.without_blocking(() => read_file(path)) catch cores.Interrupted(_) { return }
    if reading == previous
        and reading != accepted
        and not is_near_a_start(day.time_at(Clock.now())) {
      if not queue.put(updates, update_for(reading, day)) { return }
      accepted = reading
    }

    previous = reading
  }
}

// Applying a new draw of thousands of runners takes long enough to miss a beep.
fn is_near_a_start(now: Duration) -> Bool {
  now.round_down(1s).seconds().floor_mod(60) is 58 | 59 | 0
}

fn read_file(path: Path) -> Reading {
  contents = io.read_text(path) catch e { return :unreadable("{e}") }
  :contents(contents)
}

fn update_for(reading: Reading, day: RaceDay) -> Update {
  match reading {
    :contents(text) => Update.changed(start_list.parse(text, day)) catch bad {
      :unusable(bad.message)
    }
    :unreadable(reason) => :unusable(reason)
  }
}
