// Reads the log for clients, and watches for a disk that hangs so that it can't hold them up.
import tasks
import ./archive { CallNumber, Excerpt }
import ./archivist

// A console's next request waits behind its read, and may be an UNKEY.
const read_timeout = 1s

// While the disk hangs, this has a read that it didn't answer in time.
pub type Hang { overdue: OverdueRead? = none }
data OverdueRead { after: CallNumber? }

pub locked port Hangs = Hang { begin, end, overdue_read }

const hang_began = tasks.Notify.new()

pub fn Hang.new() -> Hang { Hang {} }

fn Hang.begin(edit self, overdue: OverdueRead) {
  @overdue = overdue
  hang_began.wake_all()
}

fn Hang.end(edit self) { @overdue = none }

fn Hang.overdue_read(self) -> OverdueRead? { @overdue }

// Returns none if the calls can't be read. Once a hang is known, it does so without waiting, or a
// console's waits would add up.
pub fn read_calls(after: CallNumber?) -> Excerpt? {
  if Hangs.overdue_read() is not none { return none }
  match tasks.within(read_timeout, () => archivist.read_calls(after)) {
    :whole(:found(excerpt)) | :cut_short(:found(excerpt)) => return excerpt
    :whole(:failed(e)) => Log.line("can't read the calls: {e}")
    :cut_short(:failed(_)) => {
      Hangs.begin(OverdueRead { after })
      Log.line("can't read the calls until the disk answers")
    }
  }

  none
}

// Repeats each hang's overdue read until the disk answers it in time, since other reads may come
// from a cache. Runs until it's canceled.
pub fn watch_hangs() {
  while hang_began.wait_for_item(() => Hangs.overdue_read()) is :ok(overdue) {
    asked = Clock.monotonic()
    _ = archivist.read_calls(overdue.after)
    if Clock.monotonic() - asked < read_timeout { Hangs.end() }
  }
}
