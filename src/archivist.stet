// Does the disk's work on a thread of its own. A disk that stops answering holds up every task of
// the thread that calls it, so the radios reach the archive only by asking here.
import error
import tasks
import server/mailbox { Mailbox }
import server/rules
import ./archive { Batch, CallNumber, Entry, database }
import ./live { Live }

// A console's next request waits behind its read, and may be an UNKEY.
const read_timeout = 1s

pub type Page = List<(CallNumber, Entry)>
pub type ReadResult = found(Page) | failed(error.Error)

// A save is answered with its failure, if it has one.
pub locked port Saves = Mailbox<Batch, error.Error?>
pub locked port Reads = Mailbox<CallNumber?, ReadResult>

// ## On the radios' thread

// While the disk hangs, this has a read that it didn't answer in time.
pub type Hang { overdue: Query? = none }
data Query { after: CallNumber? }

pub locked port Hangs = Hang { begin, end, overdue_read }

const hang_began = tasks.Notify.new()

pub fn Hang.new() -> Hang { Hang {} }

fn Hang.begin(edit self, overdue: Query) {
  @overdue = overdue
  hang_began.wake_all()
}

fn Hang.end(edit self) { @overdue = none }

fn Hang.overdue_read(self) -> Query? { @overdue }

// Returns once the batch is on disk. If it fails, the batch may still have been saved.
pub fn save(take batch: Batch) {
  if mailbox.call(Saves, batch) is some(e) { fail e }
}

// Returns none if the calls can't be read. Once a hang is known, it does so without waiting, or a
// console's waits would add up.
pub fn read_calls(after: CallNumber?) -> Page? {
  if Hangs.overdue_read() is not none { return none }
  match tasks.within(read_timeout, () => ask_for(after)) {
    :whole(:found(page)) | :cut_short(:found(page)) => return page
    :whole(:failed(e)) => Log.line("can't read the calls: {e}")
    :cut_short(:failed(_)) => {
      Hangs.begin(Query { after })
      Log.line("can't read the calls until the disk answers")
    }
  }

  none
}

// Repeats each hang's overdue read until the disk answers it in time, since other reads may come
// from a cache. Runs until it's canceled.
pub fn watch_hangs() {
  while hang_began.wait_for_item(() => Hangs.overdue_read()) is :ok(overdue) {
    asked = Clock.monotonic()
    _ = ask_for(overdue.after)
    if Clock.monotonic() - asked < read_timeout { Hangs.end() }
  }
}

fn ask_for(after: CallNumber?) -> ReadResult {
  mailbox.call(Reads, after, is_read_only: true) catch e { :failed(e) }
}

pub fn stop() { Saves.close() }

// ## On its own thread

// Runs until `stop` is called. Each request has its own task, so that a shutdown's last save
// doesn't wait behind one that it gave up on.
pub fn run() {
  // Only one thread keeps time, and it never waits for this one's lock.
  claim never uses Live

  database.upkeep().run(() => {
    tasks.cancel_when(
      () => mailbox.serve_each(Saves, answer_save),
      () => mailbox.serve_each(Reads, answer_read),
    )
  })
}

fn answer_save(take batch: Batch) -> error.Error? {
  database.change(rules.no_caller(), (saved, _) => saved.apply(batch)) catch e { return e }
  none
}

fn answer_read(take after: CallNumber?) -> ReadResult {
  page = archive.read_calls(after) catch e { return :failed(e) }
  :found(page)
}
