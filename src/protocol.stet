// Parses the lines that clients send. README.md describes each request.
import ./playlist { Kind, PageNumber }
import ./rejection { Rejection }
import ./signal { Frame, Quality, max_script_frames }

// A receiver site reports what it hears, and a dispatch console operates the voter.
pub type Role = site | console

pub data SignIn { role: Role, token: Text }

// What any client may ask.
pub type Query = time | status | sites | pages | calls(after: Size?)

// A quality for each frame from `first` on. None stands for the frame in which the report arrives.
pub data Report { first: Frame?, qualities: List<Quality> }

// A console's changes to the vote.
pub type Control = disable(site: Text) | enable(site: Text) | force(site: Text) | auto

// With no transmitters, it's for all of them.
pub data PageRequest { kind: Kind, frames: Size, transmitters: List<Text> }

pub type Request =
  | query(Query)
  | report(Report)
  | control(Control)
  | key(transmitter: Text?)
  | move(transmitter: Text?)
  | unkey
  | page(PageRequest)
  | cancel(PageNumber?)  // none for a number that's too large to be a page's

pub fn parse_sign_in(line: [u8]) -> SignIn? {
  match (try line.utf8()).words().list() {
    ["SITE", token] => SignIn { role: :site, token }
    ["CONSOLE", token] => SignIn { role: :console, token }
    else => none
  }
}

pub fn parse(line: [u8]) -> Request {
  text = line.utf8() else fail Rejection.unknown
  words = text.words().list()
  match words {
    ["TIME"] => :query(:time)
    ["STATUS"] => :query(:status)
    ["SITES"] => :query(:sites)
    ["PAGES"] => :query(:pages)
    ["CALLS"] => :query(:calls(none))
    ["CALLS", after] => :query(:calls(parse_size(after) else fail Rejection.bad))
    ["REPORT", first, _, ..] => :report(parse_report(first, words[2..]) else fail Rejection.bad)
    ["DISABLE", site] => :control(:disable(site))
    ["ENABLE", site] => :control(:enable(site))
    ["FORCE", site] => :control(:force(site))
    ["AUTO"] => :control(:auto)
    ["KEY"] => :key(none)
    ["KEY", transmitter] => :key(transmitter)
    ["MOVE"] => :move(none)
    ["MOVE", transmitter] => :move(transmitter)
    ["UNKEY"] => :unkey
    ["PAGE", ..] => :page(parse_page(:routine, words[1..]) else fail Rejection.bad)
    ["ALERT", ..] => :page(parse_page(:alert, words[1..]) else fail Rejection.bad)
    ["CANCEL", number] if number.bytes.all(byte => byte.is_digit()) => :cancel(parse_size(number))
    ["TIME" | "STATUS" | "SITES" | "PAGES" | "CALLS" | "REPORT", ..] => fail Rejection.bad
    ["DISABLE" | "ENABLE" | "FORCE" | "AUTO", ..] => fail Rejection.bad
    ["KEY" | "MOVE" | "UNKEY" | "CANCEL", ..] => fail Rejection.bad
    else => fail Rejection.unknown
  }
}

// A run is a quality such as "70", or "70x30" for thirty frames of it.
fn parse_report(first: Str, runs: [Str]) -> Report? {
  var qualities = List<Quality>()
  for run in runs {
    (quality, repeats) = run.cut('x')
    count = try (repeats else "1").parse_digits(10)
    if not 1 <= count <= max_script_frames - qualities.size { return none }
    qualities.grow_by(count, try Quality.of(try quality.parse_digits(10)))
  }

  if first == "now" { return Report { first: none, qualities } }
  Report { first: try parse_size(first), qualities }
}

fn parse_page(kind: Kind, arguments: [Str]) -> PageRequest? {
  frames = try parse_size(try arguments.first())
  PageRequest { kind, frames, transmitters: arguments[1..].map(name => Text(name)) }
}

fn parse_size(word: Str) -> Size? { Size.of(try word.parse_digits(10)) }
