// Saves in the background, so that voting and keying never wait for the disk.
import tasks
import ./archive { Batch, Entry, Summary }
import ./archivist
import ./calls { Call }
import ./controller { Controller }
import ./live
import ./playlist { Page }
import ./signal { frame_length }

const retry_delay = 5s
const last_save_timeout = 2s

type Recorder {
  on_disk: Summary,               // as of the last save that's known to have worked
  doubts_controls: Bool = false,  // A save of other controls has failed since, and may have worked.
  // How many calls a full queue had turned away when the disk last caught up. A shutdown doesn't
  // count those as its own losses.
  lost_earlier: Size = 0,
}

// Saves until it's canceled, which is how it learns of a shutdown. It's then what ends the call
// that's being received and the unfinished pages, so that its last save logs them. Returns false if
// anything may be lost.
pub fn run(on_disk: Summary) -> Bool {
  var recorder = Recorder { on_disk }
  recorder.keep_saving()

  (last_batch, lost_calls) = recorder.end_traffic()
  _ = tasks.uncanceled(last_save_timeout, () => recorder.save(last_batch))
  doubts = recorder.doubts(last_batch.summary, lost_calls)
  if doubts.is_empty() { return true }
  doubts.report()
  false
}

// ## Saving

fn Recorder.keep_saving(edit self) {
  var delay = frame_length
  while tasks.sleep(delay) is :woke {
    started = live.start_time()
    is_saved = @save(live.read(controller => @next_batch(controller, started)))
    if is_saved {
      @lost_earlier = live.read(controller => controller.backlog.lost)
    }

    delay = if is_saved { frame_length } else { retry_delay }
  }
}

// What would bring the disk up to date with a controller whose frame 0 began at `started`.
fn Recorder.next_batch(self, controller: Controller, started: Moment) -> Batch {
  var entries = List<Entry>()
  for call in take controller.backlog.to_list() {
    Call { first, frames, traffic } = take call
    entries.push(Entry { started: started + frame_length * first, frames, traffic })
  }

  summary = Summary {
    last_call: @on_disk.last_call + entries.size,
    last_page: controller.paging.last_page,
    controls: controller.controls(),
  }

  Batch { entries, summary }
}

// Returns false if it has to be tried again.
fn Recorder.save(edit self, batch: Batch) -> Bool {
  if batch.summary == @on_disk and not @doubts_controls { return true }

  count = batch.entries.size
  archivist.save(batch) catch e {
    if batch.summary.controls != @on_disk.controls { @doubts_controls = true }
    Log.line("can't save, with {count} calls waiting: {e}")
    return false
  }

  @on_disk = batch.summary
  @doubts_controls = false
  live.change(controller => controller.forget_saved_calls(count))
  true
}

// ## Shutting down

// Returns the last batch, and how many calls a full queue has turned away in all. The keys have
// already ended with their connections.
fn Recorder.end_traffic(self) -> (Batch, Size) {
  started = live.start_time()
  (unfinished, batch, lost_calls) = live.change(controller => {
    controller.end_reception()
    pages = controller.cancel_all()
    (pages, @next_batch(controller, started), controller.backlog.lost)
  })

  for page in unfinished { report_unfinished(page) }
  (batch, lost_calls)
}

fn report_unfinished(page: Page) {
  kind: LogLine = if page.kind is :alert { "alert" } else { "routine page" }
  Log.line("{kind} {page.number} from {page.console} is unfinished")
}

// What a shutdown may have lost.
data Doubts { calls: Size, has_controls: Bool, has_last_page: Bool }

fn Recorder.doubts(self, wanted: Summary, lost_calls: Size) -> Doubts {
  Doubts {
    calls: (wanted.last_call - @on_disk.last_call) + (lost_calls - @lost_earlier),
    has_controls: @doubts_controls or wanted.controls != @on_disk.controls,
    has_last_page: wanted.last_page != @on_disk.last_page,
  }
}

fn Doubts.is_empty(self) -> Bool { @calls == 0 and not @has_controls and not @has_last_page }

fn Doubts.report(self) {
  calls: LogLine = if @calls == 1 { "1 call" } else { "{@calls} calls" }
  if @has_controls {
    Log.line("{calls} and the controls may be lost")
  } else {
    Log.line("{calls} may be lost, but the controls are saved")
  }

  if @has_last_page { Log.line("the latest page number may be lost") }
}
