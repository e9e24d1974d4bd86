// Saves the survey on a thread of its own, since a key can keep the view busy for minutes.
import cores
import tasks
import ./backlog { Backlog }
import ./not_saved { Overdraw }
import ./survey_file { SurveyFile }

// The view's thread saves too, at Ctrl-Z and at the end. So a save takes the file out of this slot,
// and any other has to wait until it's back.
pub locked port FileSlot = FileSlotState { take_out, put_back }

pub type FileSlotState { file: SurveyFile? }

const file_put_back = tasks.Notify.new()

pub fn FileSlotState.new(take file: SurveyFile) -> FileSlotState { FileSlotState { file } }

fn FileSlotState.take_out(edit self) -> SurveyFile? { @file.take() }

fn FileSlotState.put_back(edit self, take file: SurveyFile) {
  @file = file
  file_put_back.wake_all()
}

fn wait_for_file() -> SurveyFile {
  :ok(file) = tasks.uncanceled(
    forever,
    () => file_put_back.wait_for_item(() => FileSlot.take_out()),
  ) else panic("nothing interrupts the wait")
  file
}

// Saves the last survey that was offered, if that's still to do.
pub fn save_now() {
  // A save that failed is never taken for done.
  claim before Backlog.end_save(ended, failure) {
    failure is not none or ended is none or SurveyFile.save returned _
  }

  // Whatever is taken from the backlog is answered for, so a failure can't drop it.
  claim after Backlog.begin_save() returned taken { Backlog.end_save(taken, _) called }

  // The file comes first and goes back last, so that an older survey is never saved over a newer.
  var file = wait_for_file()
  begun = Backlog.begin_save()
  if begun is some(current) {
    file.save(current.value) catch e {
      Backlog.end_save(begun, "{e}")
      Overdraw.draw_if_in_view("{e}")
      FileSlot.put_back(file)
      fail e
    }
  }

  Backlog.end_save(begun, none)
  FileSlot.put_back(file)
}

// After a failure the work goes on, and the save is tried again.
pub fn try_to_save() {
  save_now() catch _ {}
}

fn keep_saving() {
  while backlog.wait_until_due() { try_to_save() }
}

// Keeps saving until `work` returns. A signal doesn't stop that, since `work` may be too busy to
// return before the program is ended.
pub fn keep_saving_during<R: Copy + Owned>(work: concurrent fn() -> R) -> R {
  // Tasks share a thread, so a task would have to wait for a slow key. `cores.each` starts another
  // thread, but its core 0 is this one, which is left to `work`. It can only be called from the
  // first function of `tasks.all`.
  (_, result) = tasks.all(
    () => cores.each(2, core => if core == 1 { tasks.uncanceled(forever, keep_saving) }),
    () => {
      result = work()
      Backlog.close()
      result
    },
  )

  result
}
