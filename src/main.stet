// voter --listen HOST:PORT --county FILE
//
// A fire radio receiver voter. README.md describes the county's file and the protocol.
import cli
import net
import settings
import system
import tasks
import server/config
import server/listener
import ./access
import ./controller { Controller }
import ./county { County }
import ./live { Live }
import ./talk

data Options is cli.Cli {
  listen: net.Address,  // where sites and consoles connect
  county: cli.File,     // the JSON file that lists the sites and transmitters
}

fn read_county(file: cli.File) -> County {
  county = settings.json_file<County>(file.path())
  county.validate() catch mistake { fail config.exit_error(2, "{file}: {mistake}") }
  county
}

fn serve(address: net.Address, roster: access.Roster) {
  has_listened = listener.serve(
    address.host,
    address.port,
    talk.options,
    port => Console.line("listening on {address.line_with_port(port)}"),
    connection => talk.handle_connection(edit connection, roster),
    talk.send_goodbye,
    background: live.keep_time,
  )
  if not has_listened { tasks.quit(1) }
}

// The exit code is 2 for a bad setting, and 1 for any other failure.
fn main() {
  system.private_file_modes()  // so that this machine's other users can't read what it saves
  options = cli.read<Options>("voter")
  county = read_county(options.county)
  roster = access.read_roster(county)
  with Live = live.new(Controller(county)) { serve(options.listen, roster) }
}
