// Does the disk's work on a thread of its own. A disk that stops answering holds up every task of
// the thread that calls it, so the radios reach the archive only by asking here.
import error
import tasks
import server/mailbox { Mailbox }
import server/rules
import ./archive { Batch, CallNumber, Excerpt, database }
import ./live { Live }

pub type ReadResult = found(Excerpt) | failed(error.Error)

// A save is answered with its failure, if it has one.
pub locked port Saves = Mailbox<Batch, error.Error?>
pub locked port Reads = Mailbox<CallNumber?, ReadResult>

// ## On the radios' thread

// Returns once the batch is on disk. If it fails, the batch may still have been saved.
pub fn save(take batch: Batch) {
  if mailbox.call(Saves, batch) is some(e) { fail e }
}

// This waits for as long as the disk takes, so clients read through `log_reader`.
pub fn read_calls(after: CallNumber?) -> ReadResult {
  mailbox.call(Reads, after, is_read_only: true) catch e { :failed(e) }
}

pub fn stop() { Saves.close() }

// ## On its own thread

// Runs until `stop` is called. Each request has its own task, so that a shutdown's last save
// doesn't wait behind one that it gave up on.
pub fn run() {
  // Only one thread keeps time, and it never waits for this one's lock.
  claim never uses Live

  database.upkeep().run(() => {
    tasks.cancel_when(
      () => mailbox.serve_each(Saves, answer_save),
      () => mailbox.serve_each(Reads, answer_read),
    )
  })
}

fn answer_save(take batch: Batch) -> error.Error? {
  database.change(rules.no_caller(), (saved, _) => saved.apply(batch)) catch e { return e }
  none
}

fn answer_read(take after: CallNumber?) -> ReadResult {
  excerpt = archive.read_calls(after) catch e { return :failed(e) }
  :found(excerpt)
}
