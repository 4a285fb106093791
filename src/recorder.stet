// Saves in the background, so that voting and keying never wait for the disk.
import tasks
import ./archive { CallNumber, Entry, Summary }
import ./archivist { Batch }
import ./controller { Controls }
import ./live
import ./playlist { Page, PageNumber }
import ./signal { frame_length }

const retry_delay = 5s
const last_save_timeout = 2s

// What's known to be on disk.
type Recorder {
  last_call: CallNumber,
  last_page: PageNumber,
  controls: Controls?,  // none after a failed save, which may have worked
}

// Runs until it's canceled, and then saves what's left.
pub fn run(on_disk: Summary) {
  var recorder = Recorder {
    last_call: on_disk.last_call,
    last_page: on_disk.last_page,
    controls: on_disk.controls,
  }

  var delay = frame_length
  while tasks.sleep(delay) is :woke {
    delay = if recorder.save() { frame_length } else { retry_delay }
  }

  unfinished = live.change(controller => {
    controller.end_reception()
    controller.cancel_all()
  })

  for page in unfinished { report_unfinished(page) }
  _ = tasks.uncanceled(last_save_timeout, () => recorder.save())
}

fn report_unfinished(page: Page) {
  kind: LogLine = if page.kind is :alert { "alert" } else { "routine page" }
  Log.line("{kind} {page.number} from {page.console} is unfinished")
}

// Returns false if it has to be tried again.
fn Recorder.save(edit self) -> Bool {
  (calls, controls, last_page) = live.read(controller => {
    (controller.calls_to_save(), controller.controls(), controller.paging.last_number)
  })

  if calls.is_empty() and @controls == controls and @last_page == last_page { return true }

  entries = calls.map(call => {
    Entry { started: live.start_of(call.first), frames: call.frames, traffic: call.traffic }
  })

  archivist.save(Batch { last: @last_call, entries, controls, last_page }) catch e {
    @controls = none
    Log.line("can't save, with {calls.size} calls waiting: {e}")
    return false
  }

  @last_call += calls.size
  @last_page = last_page
  @controls = controls
  live.change(controller => controller.forget_saved_calls(calls.size))
  true
}
