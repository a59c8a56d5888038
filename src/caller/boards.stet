// What the boards show.
part of caller

// Returns what the board of a box shows now.
pub fn Caller.frame(self, box: Int) -> Frame {
  // It names everyone who is in that box, and nobody else.
  claim result.runners
    == @plan.starts.filter(start => start.minute == @plan.next + box - 1).map(start => Name {
      bib: start.runner.bib,
      name: start.runner.name,
      course: start.runner.course,
    })

  claim result.box == box and result.is_held == @is_held

  minute = @plan.next + box - 1
  Frame {
    box,
    clock: @day.show_clock(@last_tick),
    start: @day.show_minute(minute),
    is_held: @is_held,
    runners: @plan.runners_at(minute)
      .map(runner => Name { bib: runner.bib, name: runner.name, course: runner.course }),
  }
}
