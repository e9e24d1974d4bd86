// Saves the survey on a thread of its own, since a key can keep the view busy for minutes.
import cores
import tasks
import ./not_saved { Overdraw }
import ./survey { Survey }
import ./survey_file { SurveyFile }

// A change waits this long, so that those that follow are saved with it. That leaves time to write,
// so that it's on the disk within half a second. A failed save waits as long to be tried again.
const save_delay = 200ms

const desk_changed = tasks.Notify.new()

// The view has to run again when this is woken.
pub const problem_changed = tasks.Notify.new()

pub locked port Desk = Handover {
  offer,
  begin_save,
  end_save,
  close,
  is_saved,
  time_to_save,
  is_closed,
  problem,
}

// What the view and the saving thread share.
pub type Handover {
  file: SurveyFile?,       // none while a save has it
  offered_revision: Int?,  // the App's revision that was last offered, or that the file began with
  unsaved: Frozen<Survey>? = none,
  due: MonotonicTime,     // when `unsaved` is to be saved
  failure: Text? = none,  // why the last save failed
  has_view_ended: Bool = false,
}

pub fn Handover.new(take file: SurveyFile, saved_revision: Int?) -> Handover {
  Handover { file, offered_revision: saved_revision, due: Clock.monotonic() }
}

fn Handover.is_saved(self) -> Bool { @unsaved is none }
fn Handover.time_to_save(self) -> Duration { max(@due - Clock.monotonic(), 0ms) }
fn Handover.is_closed(self) -> Bool { @has_view_ended }
fn Handover.problem(self) -> Text? { @failure }

fn Handover.offer(edit self, take current: Frozen<Survey>, revision: Int) {
  if @offered_revision == revision { return }
  if @unsaved is none { @due = Clock.monotonic() + save_delay }
  (@offered_revision, @unsaved) = (revision, current)
  desk_changed.wake_all()
}

// `survey` is none if there's nothing to save.
data Save { file: SurveyFile, survey: Frozen<Survey>? }

// Returns none while another save is under way.
fn Handover.begin_save(edit self) -> Save? {
  Save { file: try @file.take(), survey: @unsaved.take() }
}

fn Handover.end_save(edit self, take save: Save, take failure: Text?) {
  // A survey that couldn't be saved is still to do, unless a later one has taken its place.
  claim if old failure is not none { @unsaved == (old @unsaved else old save.survey) }
  claim if old failure is none { @unsaved == old @unsaved }

  if failure is not none {
    if @unsaved is none { @unsaved = save.survey }
    @due = Clock.monotonic() + save_delay
  }

  if failure != @failure { problem_changed.wake_all() }
  (@file, @failure) = (save.file, failure)
  desk_changed.wake_all()
}

fn Handover.close(edit self) {
  @has_view_ended = true
  desk_changed.wake_all()
}

// Saves the last survey that was offered, if that's still to do.
pub fn save_now() {
  // A save that failed is never taken for done.
  claim before Desk.end_save(ended, failure) {
    failure is not none or ended.survey is none or SurveyFile.save returned _
  }

  :ok(begun) = tasks.uncanceled(forever, () => desk_changed.wait_for_item(() => Desk.begin_save()))
    else panic("nothing interrupts the wait")
  var save = begun
  if save.survey is some(current) {
    save.file.save(current.value) catch e {
      Desk.end_save(save, "{e}")
      Overdraw.draw_if_in_view("{e}")
      fail e
    }
  }

  Desk.end_save(save, none)
}

// After a failure the work goes on, and the save is tried again.
pub fn try_to_save() {
  save_now() catch _ {}
}

fn keep_saving() {
  while desk_changed.wait_until(() => not Desk.is_saved() or Desk.is_closed()) {
    if desk_changed.wait_until(Desk.time_to_save(), () => Desk.is_closed()) { return }
    try_to_save()
  }
}

// Keeps saving until `work` returns. A signal doesn't stop that, since `work` may be too busy to
// return before the program is ended.
pub fn keep_saving_during<R: Copy + Owned>(work: concurrent fn() -> R) -> R {
  // Tasks share a thread, so a task would have to wait for a slow key. `cores.each` starts another
  // thread, but its core 0 is this one, which is left to `work`. It can only be called from the
  // first function of `tasks.all`.
  (_, result) = tasks.all(
    () => cores.each(2, core => if core == 1 { tasks.uncanceled(forever, keep_saving) }),
    () => {
      result = work()
      Desk.close()
      result
    },
  )

  result
}
