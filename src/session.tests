import tasks
import ./fixtures { sample_county }

fn hasty_controller() -> Controller {
  var county = sample_county()
  county.tuning.key_timeout_frames = 2
  Controller(county)
}

with live.Live = live.new(hasty_controller()), places.Places = places.Occupancy()

// Each of one console's two connections keys, or moves the key to, a transmitter of its own.
const transmitters: List<Text> = ["north", "south"]

type Line = Int where 0 <= it < 2

type Step =
  | key(Line)
  | move(Line)
  | unkey(Line)
  | look_for_notice(Line)
  | wait_out_a_key
  | wait_a_frame

test "a connection is told once of each time-out that's logged for it" (steps: List<Step>) {
  var sessions = List.filled_by(2, _ => Session(:console("ann"))), told = ""
  for step in steps {
    match step {
      :key(line) => told.add(sessions[line].respond("KEY {transmitters[line]}") catch _ { "" })
      :move(line) => told.add(sessions[line].respond("MOVE {transmitters[line]}") catch _ { "" })
      :unkey(line) => told.add(sessions[line].respond("UNKEY"))
      :look_for_notice(line) => told.add(sessions[line].take_notice() else "")
      :wait_out_a_key => _ = tasks.sleep(200ms)
      :wait_a_frame => _ = tasks.sleep(100ms)
    }
  }

  calls = live.read(controller => controller.backlog.to_list())
  for edit session in sessions { told.add(session.take_notice() else "") }
  for transmitter in transmitters {
    expect told.count("TIMEOUT {transmitter}")
      == calls.count(call => call.traffic == :sent("ann", transmitter, :timed_out))
  }
}
