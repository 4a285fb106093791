// What's kept on disk.
import error
import server/saved_state
import server/store
import ./calls { Traffic }
import ./controller { Controls }
import ./playlist { PageNumber }

const excerpt_size = 50

// Calls are numbered from 1, in the order that they ended.
pub type CallNumber = Size

pub data Entry { started: Moment, frames: Size, traffic: Traffic }

// As much of the log as one CALLS lists.
pub type Excerpt = List<(CallNumber, Entry)>

pub type Archive {
  pub controls: Controls = Controls {},
  pub last_page: PageNumber = 0,  // A page that never played has no entry to show its number.
  calls: store.Table<CallNumber, Entry, store.OnDisk> = store.Table(),
}

pub Archive is store.Tables

pub const database = saved_state.Database<Archive>.new()

pub Archive is saved_state.Stored {
  fn rules(before: Archive, after: Archive, edit tx: saved_state.Tx) {
    calls_are_fixed = after.calls.all_old_rows(before.calls, _ => false)
    tx.guard_rule("a logged call is never changed or removed", calls_are_fixed)
    tx.guard_rule("a page's number is never given back", after.last_page >= before.last_page)
  }
}

// All that an archive holds, apart from the entries themselves. A new run starts from this.
pub data Summary { last_call: CallNumber, last_page: PageNumber, controls: Controls }

// One save: the entries that it adds to the log, and the archive's summary once it has.
pub data Batch { entries: List<Entry>, summary: Summary }

// Fails if any entry can't be read. The store finds damage only in the rows that it's asked for.
pub fn read_summary() -> Summary {
  store.read_state(database.state(), archive => {
    // Older builds kept page numbers only in the log, and started them again at each restart.
    var last_page = archive.last_page
    for row in archive.calls.all() {
      if row.value().traffic is :played(page, _, _) { last_page = max(last_page, page.number) }
    }

    Summary { last_call: archive.calls.size(), last_page, controls: archive.controls }
  }) catch e {
    fail error.with_context(e, "checking the log")
  }
}

// It's safe to repeat, since a save that seemed to fail may have worked.
pub fn Archive.apply(edit self, batch: Batch) {
  Summary { last_call, last_page, controls } = batch.summary
  @add_calls(last_call - batch.entries.size, batch.entries)
  @last_page = last_page
  @controls = controls
}

// Adds those of the calls that follow this number and aren't here yet.
pub fn Archive.add_calls(edit self, after: CallNumber, entries: [Entry]) {
  for offset, entry in entries {
    number = after + 1 + offset
    if number > @calls.size() { @calls.insert(number, entry) }
  }
}

// The calls that follow a number, or else the latest ones.
pub fn read_calls(after: CallNumber?) -> Excerpt {
  store.read_state(database.state(), archive => {
    skipped = after else max(archive.calls.size() - excerpt_size, 0)
    archive.calls.all().after(skipped).limit(excerpt_size).to_list()
  })
}
