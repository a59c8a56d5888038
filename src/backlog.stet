// Work that one thread leaves for another. Whatever is posted while that thread is busy is merged,
// so posting never waits.
import tasks

pub trait Mergeable { merged(take self, take later: Self) -> Self }

pub type Backlog<T: Mergeable + Copy> { pending: T? = none, is_closed: Bool = false }

const changed = tasks.Notify.new()

pub fn Backlog.new() -> Backlog<T> { Backlog {} }

pub fn Backlog.post(edit self, take more: T) {
  claim @pending is some(work)
    and identical(
      work,
      if old @pending is some(earlier) { earlier.merged(old more) } else { old more },
    )

  @pending = match @pending.take() {
    some(earlier) => earlier.merged(more)
    none => more
  }

  changed.wake_all()
}

pub fn Backlog.close(edit self) {
  @is_closed = true
  changed.wake_all()
}

pub fn Backlog.has_closed(self) -> Bool { @is_closed }

pub fn Backlog.is_ready(self) -> Bool { @is_closed or @pending is not none }

pub fn Backlog.collect(edit self) -> T? { @pending.take() }

// Waits for a condition on any backlog. Returns false if the wait is canceled.
pub fn wait_until(condition: nonblocking fn() -> Bool) -> Bool {
  changed.wait_until(forever, condition)
}
