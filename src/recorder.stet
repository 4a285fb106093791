// Saves in the background, so that voting and keying never wait for the disk.
import tasks
import ./archive { CallNumber, Entry, Summary }
import ./archivist { Batch }
import ./calls { Call }
import ./controller { Controller, Controls }
import ./live
import ./playlist { Page, PageNumber }
import ./signal { frame_length }

const retry_delay = 5s
const last_save_timeout = 2s

// What's known to be on disk.
type Recorder {
  last_call: CallNumber,
  last_page: PageNumber,
  controls: Controls?,  // none after a failed save of other controls, which may have worked
}

// What the disk should have, as of one moment.
data Snapshot { calls: List<Call>, controls: Controls, last_page: PageNumber }

fn snapshot_of(controller: Controller) -> Snapshot {
  Snapshot {
    calls: controller.calls_to_save(),
    controls: controller.controls(),
    last_page: controller.paging.last_number,
  }
}

// Runs until it's canceled, and then saves what's left. Returns false if any of that may be lost.
pub fn run(on_disk: Summary) -> Bool {
  var recorder = Recorder {
    last_call: on_disk.last_call,
    last_page: on_disk.last_page,
    controls: on_disk.controls,
  }

  var delay = frame_length, lost_earlier = 0
  while tasks.sleep(delay) is :woke {
    is_saved = recorder.save(live.read(snapshot_of))
    if is_saved {
      lost_earlier = live.read(controller => controller.lost_calls)
    }

    delay = if is_saved { frame_length } else { retry_delay }
  }

  recorder.shut_down(lost_earlier)
}

// The calls that a full queue has turned away count as lost, apart from those of a failure that the
// disk recovered from.
fn Recorder.shut_down(edit self, lost_earlier: Size) -> Bool {
  (unfinished, last, turned_away) = live.change(controller => {
    controller.end_reception()
    pages = controller.cancel_all()
    (pages, snapshot_of(controller), controller.lost_calls - lost_earlier)
  })

  for page in unfinished { report_unfinished(page) }
  is_saved = tasks.uncanceled(last_save_timeout, () => @save(last))
  if is_saved and turned_away == 0 { return true }

  count = turned_away + if is_saved { 0 } else { last.calls.size }
  calls_in_doubt: LogLine = if count == 1 { "1 call" } else { "{count} calls" }
  if @controls == last.controls {
    Log.line("{calls_in_doubt} may be lost, but the controls are saved")
  } else {
    Log.line("{calls_in_doubt} and the controls may be lost")
  }

  if @last_page != last.last_page { Log.line("the latest page number may be lost") }
  false
}

fn report_unfinished(page: Page) {
  kind: LogLine = if page.kind is :alert { "alert" } else { "routine page" }
  Log.line("{kind} {page.number} from {page.console} is unfinished")
}

// Returns false if it has to be tried again.
fn Recorder.save(edit self, snapshot: Snapshot) -> Bool {
  Snapshot { calls, controls, last_page } = snapshot
  if calls.is_empty() and @controls == controls and @last_page == last_page { return true }

  entries = calls.map(call => {
    Entry { started: live.start_of(call.first), frames: call.frames, traffic: call.traffic }
  })

  archivist.save(Batch { last: @last_call, entries, controls, last_page }) catch e {
    if @controls != controls { @controls = none }
    Log.line("can't save, with {calls.size} calls waiting: {e}")
    return false
  }

  @last_call += calls.size
  @last_page = last_page
  @controls = controls
  live.change(controller => controller.forget_saved_calls(calls.size))
  true
}
