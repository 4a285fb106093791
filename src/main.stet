// voter --listen HOST:PORT --county FILE [--data DIR]
//
// A fire radio receiver voter. README.md describes the county's file and the protocol.
import cli
import cores
import net
import settings
import system
import tasks
import server/config
import server/listener
import server/mailbox
import server/saved_state
import server/saved_state_disk
import ./access
import ./archive { Summary, database }
import ./archivist { Reads, Saves }
import ./controller { Controller }
import ./county { County }
import ./keying { Keying }
import ./live { Live }
import ./log_reader { Hang, Hangs }
import ./places { Occupancy, Places }
import ./recorder
import ./session { Session }
import ./talk

// Only the clock moves the frames on.
claim never uses Controller.tick except [live.catch_up]

// Only a client's request forces a site, presses or moves a key, or ends a time-out.
claim never uses Controller.force except [Session.respond]
claim never uses Controller.key except [Session.respond]
claim never uses Controller.move except [Session.respond]
claim never uses Controller.unkey except [Session.respond]

// So a connection that ends can't give its key the full time again, as an UNKEY does.
claim never uses Keying.release except [Controller.unkey]

// Only a client's request or a shutdown cancels a page.
claim never uses Controller.cancel except [Session.respond]
claim never uses Controller.cancel_all except [recorder.run]

data Options is cli.Cli {
  listen: net.Address,  // where sites and consoles connect
  county: cli.File,     // the JSON file that lists the sites and transmitters
  data: cli.File?,      // the folder for the log, controls and page numbers (data by default)
}

fn read_county(file: cli.File) -> County {
  county = settings.json_file<County>(file.path())
  county.validate() catch mistake { fail config.exit_error(2, "{file}: {mistake}") }
  county
}

fn record(on_disk: Summary) {
  // This quits without closing the store, which would wait for a disk that may never answer.
  if not recorder.run(on_disk) { tasks.quit(1) }
}

fn serve(address: net.Address, roster: access.Roster, on_disk: Summary) {
  // A call on a file holds up its whole thread until the disk answers, and the radios can't wait.
  claim never uses files
  claim never uses saved_state.Store

  has_listened = listener.serve(
    address.host,
    address.port,
    talk.options,
    port => Console.line("listening on {address.line_with_port(port)}"),
    connection => talk.handle_connection(edit connection, roster),
    talk.send_goodbye,
    background: () => {
      _ = tasks.all(live.keep_time, log_reader.watch_hangs, () => record(on_disk))
    },
  )
  if not has_listened { tasks.quit(1) }
}

// The exit code is 2 for a bad setting, 3 if the data is in use, 4 if it's damaged, and 1 for any
// other failure.
fn main() {
  system.private_file_modes()  // so that this machine's other users can't read what it saves
  options = cli.read<Options>("voter")
  county = read_county(options.county)
  roster = access.read_roster(county)
  data: Path = options.data?.path() else "data"
  with saved_state.Store = saved_state_disk.open_in(database, data) {
    on_disk = archive.read_summary()
    var controller = Controller(county, on_disk.last_page)
    controller.restore(on_disk.controls)
    with Live = live.new(controller),
        Places = Occupancy(),
        Hangs = Hang(),
        Saves = mailbox.new(),
        Reads = mailbox.new() {
      cores.each(2, core => {
        if core == 0 {
          serve(options.listen, roster, on_disk)
          archivist.stop()
        } else {
          archivist.run()
        }
      })
    }
  }
}
