// The settings and the data that the server refuses to start with.
import sim
import server/scenarios { checkpoint, send_sigterm, start, write_file }
import /src/calls { Traffic }
import /src/county { Name }
import /src/fixtures { county_file }
import ./helpers/client { send, sign_in, status, whole_log }
import ./helpers/server { stop_and_log, token_of, with_server }

with scenarios

test "the server won't start with tokens that don't fit the county" {
  with_server(() => {
    send_sigterm()
    since = checkpoint()
    start([
      each(
        "SITE_TOKENS=nowhere:{token_of("nowhere")}",
        "CONSOLE_TOKENS=a=b:{token_of("ann")}",
        "CONSOLE_TOKENS=ann:{token_of("ridge")}",
      ),
    ])
    expect since.exit_codes() == [2]
  })
}

test "the server won't start with a mistake in the county's file" {
  with_server(() => {
    send_sigterm()
    (right, wrong) = each(
      (`["central", "south"]`, `["central", "suoth"]`),
      (`"overlaps": [["north", "central"], ["central", "south"]],`, ""),
      (`"sites"`, `"tuning": { "margin": 0 }, "sites"`),
    )
    write_file("county.json", county_file.replace(right, wrong))
    since = checkpoint()
    start([])
    expect since.exit_codes() == [2]
  })
}

test "a second server on the same data exits with 3, and leaves the first one alone" {
  with_server(() => {
    sign_in(["ann"])
    expect send("ann", "KEY north") == "OK north"
    second = scenarios.start_command("--listen 127.0.0.1:8091 --county county.json")
    expect second.wait_for_exit(30s) == 3 and second.stdout() == ""
    expect status("keyed") == "north:ann"
  })
}

// ## Damage

fn many_replies(count: Size) -> List<Traffic> {
  List.filled_by(count, n => :sent("ann", Name("hill-{n * n}"), :unkeyed))
}

fn biggest_table_file() -> (Text, List<u8>) {
  scenarios.main_host().edit_disk(disk => {
    tables = disk.files.keys().filter(path => path.ends_with(".table"))
    biggest: Text = tables.max_by(path => disk.files[path].size) else panic("there's no table file")
    (biggest, disk.files[biggest])
  })
}

fn with_bit_changed(bytes: [u8], bit: Size) -> List<u8> {
  var changed = copy bytes
  changed[bit / 8] ^= u8(1) << (bit % 8)
  changed
}

// A panic, which it catches, is how the store ends a task of its own that reads a damaged row.
fn allow_damaged_read() { sim.allow_panics(1) }

test "the server won't start with a bit changed in the middle of a table file" {
  allow_damaged_read()
  with_server(() => {
    stop_and_log(many_replies(1_500))
    (path, sound) = biggest_table_file()
    damaged = with_bit_changed(sound, sound.size * 4)
    write_file(path, damaged)
    since = checkpoint()
    start([])
    expect since.exit_codes() == [4] and since.output() == "" and since.was_logged("damaged")
    expect scenarios.read_file_bytes(path) == damaged

    write_file(path, sound)
    start([])
    sign_in(["ann"])
    expect whole_log().size == 1_500
  })
}

type Percent = Int where 0 <= it <= 100
type Nearby = Int where 0 <= it < 256

test "whichever bit of a table file is changed, a server that starts can list the whole log" (
  place: Percent,
  nearby: Nearby,
) {
  set_time_limit(120s)
  allow_damaged_read()
  with_server(() => {
    stop_and_log(many_replies(1_500))
    (path, sound) = biggest_table_file()
    damaged = with_bit_changed(sound, (sound.size * 8 - 256) * place / 100 + nearby)
    write_file(path, damaged)
    since = checkpoint()
    start([])
    if not since.exit_codes().is_empty() {
      expect since.exit_codes() == [4] and since.output() == "" and since.was_logged("damaged")
      expect scenarios.read_file_bytes(path) == damaged
    } else {
      sign_in(["ann"])
      expect whole_log() == List.filled_by(1_500, n => {
        "{n + 1} TX frames=5 transmitter=hill-{n * n} console=ann ended=unkeyed"
      })
    }
  })
}
