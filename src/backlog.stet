// What's still to be saved, and when. The view adds to it, and the saving thread takes from it.
import tasks
import ./survey { Survey }

// A change waits this long, so that those that follow are saved with it. That leaves time to write,
// so that it's on the disk within half a second. A failed save waits as long to be tried again.
const save_delay = 200ms

const backlog_changed = tasks.Notify.new()

// The view has to run again when this is woken.
pub const problem_changed = tasks.Notify.new()

pub locked port Backlog = BacklogState {
  offer,
  begin_save,
  end_save,
  close,
  is_empty,
  time_to_save,
  is_closed,
  problem,
}

pub type BacklogState {
  offered_revision: Int?,  // the App's revision that was last offered, or that the file began with
  unsaved: Frozen<Survey>? = none,
  due: MonotonicTime,     // when `unsaved` is to be saved
  failure: Text? = none,  // why the last save failed
  has_closed: Bool = false,
}

pub fn BacklogState.new(saved_revision: Int?) -> BacklogState {
  BacklogState { offered_revision: saved_revision, due: Clock.monotonic() }
}

fn BacklogState.is_empty(self) -> Bool { @unsaved is none }
fn BacklogState.time_to_save(self) -> Duration { max(@due - Clock.monotonic(), 0ms) }
fn BacklogState.is_closed(self) -> Bool { @has_closed }
fn BacklogState.problem(self) -> Text? { @failure }

fn BacklogState.offer(edit self, take current: Frozen<Survey>, revision: Int) {
  if @offered_revision == revision { return }
  if @unsaved is none { @due = Clock.monotonic() + save_delay }
  (@offered_revision, @unsaved) = (revision, current)
  backlog_changed.wake_all()
}

// Returns none if there's nothing to save.
fn BacklogState.begin_save(edit self) -> Frozen<Survey>? { @unsaved.take() }

fn BacklogState.end_save(edit self, take begun: Frozen<Survey>?, take failure: Text?) {
  // A survey that couldn't be saved is still to do, unless a later one has taken its place.
  claim if old failure is not none { @unsaved == (old @unsaved else old begun) }
  claim if old failure is none { @unsaved == old @unsaved }

  if failure is not none {
    if @unsaved is none { @unsaved = begun }
    @due = Clock.monotonic() + save_delay
  }

  if failure != @failure { problem_changed.wake_all() }
  @failure = failure
  backlog_changed.wake_all()
}

// Ends the waiting for saves to fall due. Whatever is unsaved stays, for a last save.
fn BacklogState.close(edit self) {
  @has_closed = true
  backlog_changed.wake_all()
}

// Returns false if the backlog is closed first.
pub fn wait_until_due() -> Bool {
  backlog_changed.wait_until(() => not Backlog.is_empty() or Backlog.is_closed())
    and not backlog_changed.wait_until(Backlog.time_to_save(), () => Backlog.is_closed())
}
