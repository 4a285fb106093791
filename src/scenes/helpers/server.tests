// Starts and stops the real main, on a simulated network, disk and clock.
import json
import server/rules
import server/saved_state
import server/saved_state_disk
import server/scenarios { checkpoint, close, send_sigterm, set_disk_fault, start, wait }
import /src/archive { Entry, database }
import /src/calls { Traffic }
import /src/county { County, Name, Tuning }
import /src/fixtures { county_file, sample_county }
import /src/main
import ./client { sign_in }

pub const site_names: List<Text> = ["ridge", "quarry", "town", "lake"]
pub const console_names: List<Text> = ["ann", "bo", "cy"]

pub fn token_of(name: Str) -> Text { "the-test-token-of-{name}" }
fn token_list(names: [Text]) -> Text { names.map(name => "{name}:{token_of(name)}").join(",") }
pub fn site_tokens(names: [Text]) -> Text { "SITE_TOKENS={token_list(names)}" }

// The sample county, but a receiver sticks and a key times out in twenty frames.
pub fn hasty_county() -> County {
  County { ..sample_county(), tuning: Tuning { stuck_frames: 20, key_timeout_frames: 20 } }
}

// The sample county, with more transmitters that overlap no other.
pub fn county_with(transmitters: List<Name>) -> County {
  var county = sample_county()
  county.transmitters.append(transmitters)
  county
}

// Runs the scene on a new server. With no county, that reads the sample's file as it's written.
pub fn with_server(county: County? = none, scene: fn()) {
  file = if county is some(changed) { json.encode(changed).into_bytes() } else { copy county_file }
  console_tokens = "CONSOLE_TOKENS={token_list(console_names)}"
  scenarios.run(
    main.main,
    settings: [
      "--listen",
      "127.0.0.1:8090",
      "--county",
      "county.json",
      site_tokens(site_names),
      console_tokens,
    ],
    files: [("county.json", file)],
    scene,
  )
}

// Starts the server on the same disk, and replaces Ann's connection.
pub fn start_again(settings: [Text] = []) {
  start(settings)
  close("ann")
  sign_in(["ann"])
}

// Sends SIGTERM. Returns the exit codes, and what standard error says may be lost.
pub fn shut_down() -> (List<Int>, List<Text>) {
  since = checkpoint()
  send_sigterm()
  (since.exit_codes(), since.log_lines().filter(line => line.contains("may be lost")))
}

// Returns once the store's upkeep has met the hang, since a scene can't go on from one inside a
// save.
pub fn hang_disk() {
  set_disk_fault(:stalled("data"))
  wait(10s)
}

// Stops the server and adds these entries to its log, which is then put in a table file.
pub fn stop_and_log(traffic: [Traffic]) {
  send_sigterm()
  scenarios.main_host().run_function(() => {
    entries = traffic.map(what => Entry { started: Moment.epoch(), frames: 5, traffic: what })
    with saved_state.Store = saved_state_disk.open_in(database, "data") {
      database.change(rules.no_caller(), (saved, _) => saved.add_calls(0, entries))
      database.erase_removed_data()
      saved_state_disk.close_engine()
    }
  })
}
