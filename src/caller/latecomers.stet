// The command `late`, with and without a time.
part of caller

pub fn Caller.fit_latecomer(edit self, bib: Str) {
  // Everyone keeps their start time and their box.
  claim @plan.starts.size >= old @plan.starts.size
    and @plan.starts[..old @plan.starts.size] == old @plan.starts
  claim @plan.next == old @plan.next

  // A listed runner who has no start to come is given the first vacant minute behind the boxes, if
  // there's one before the horizon.
  claim if @list.get(bib) is some(row)
      and (old @plan).upcoming(bib) is none
      and has_vacancy(old @plan, @list, row.course, @day.horizon(@last_tick).minute) {
    @plan.starts.size == old @plan.starts.size + 1
      and @plan.starts.last() is some(added)
      and added.runner == row
      and added.minute >= @plan.next + @plan.rules.boxes
      and every minute in @plan.next + @plan.rules.boxes..added.minute {
        not schedule.has_room(old @plan, @list, row.course, minute)
      }
  } else {
    @plan.starts == old @plan.starts
  }

  runner = @list.get(bib) else return @refuse(:unlisted(bib))
  horizon = @day.horizon(@last_tick)
  minute = @plan.fit(runner, @list, horizon.minute) catch e {
    return @refuse(match e {
      schedule.NotLate(booked) => :not_late(bib, booked.minute)
      schedule.NoVacancy(_) => :not_fitted_in(bib, :no_vacancy(runner.course, horizon.limit))
    })
  }

  @announce(wording.fitted_in(bib, minute, @plan, @day))
}

// Gives a latecomer exactly this time on the clock, even if it's in a box.
pub fn Caller.fit_latecomer_at(edit self, bib: Str, time: Str) {
  // It's given just when the rules allow it, and nobody else's start changes.
  claim if @list.get(bib) is some(row)
      and @day.read_minute(time) is some(minute)
      and not @is_held
      and (old @plan).upcoming(bib) is none
      and minute >= @plan.next
      and minute * 60_000_000 - @last_tick.micros() >= 10_000_000
      and minute < @day.horizon(@last_tick).minute
      and schedule.has_room(old @plan, @list, row.course, minute) {
    @plan.starts == old @plan.starts + [Start { runner: row, minute }]
  } else {
    @plan.starts == old @plan.starts
  }

  runner = @list.get(bib) else return @refuse(:unlisted(bib))
  minute = @minute_to_give(time) catch problem { return @refuse(:not_fitted_in(bib, problem)) }
  match @plan.book(runner, minute, @list) {
    none => @announce(wording.fitted_in(bib, minute, @plan, @day))
    some(:already_waiting(booked)) => @refuse(:not_late(bib, booked))
    some(:passed) => @refuse(:not_fitted_in(bib, :too_soon(time)))
    some(:too_close) => @refuse(:not_fitted_in(bib, :too_close(time, runner.course)))
  }
}

fn Caller.minute_to_give(self, time: Str) -> Minute {
  minute = @day.read_minute(time) else fail LateProblem.not_a_minute(time)
  if @is_held { fail LateProblem.held }
  if @is_too_soon(minute) { fail LateProblem.too_soon(time) }
  horizon = @day.horizon(@last_tick)
  if minute >= horizon.minute { fail LateProblem.too_far(time, horizon.limit) }
  minute
}
