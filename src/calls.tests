// Each letter is the site that carried one frame, and a dot is a quiet frame.
fn calls_of(frames: Str) -> List<Call> {
  var reception = Reception(gap_frames: 3), calls = List<Call>()
  for frame, letter in frames.bytes {
    ended = if letter == '.' {
      reception.quiet(frame)
    } else {
      reception.carried(frame, "{Char(letter)}", :best)
    }

    if ended is some(call) { calls.push(call) }
  }

  calls
}

// The site that carried each of the call's frames.
fn Call.carriers(self) -> Text {
  :received(legs) = @traffic else panic("a reception made a call that was sent")
  legs.map(leg => leg.site.repeat(leg.frames)).join("")
}

test "a call goes on through a short fade, and ends after the gap" {
  calls = calls_of(".aa..ab...c...d..")
  expect calls.map(call => "{call.first}+{call.frames} {call.carriers()}") == ["1+6 aaab", "10+1 c"]
}

test "a call with more than 64 legs goes on as a new one" {
  expect calls_of("{"ab".repeat(32)}b...").size == 1
  calls = calls_of("{"ab".repeat(32)}aa...")
  expect calls.map(call => (call.first, call.frames)) == [(0, 64), (64, 2)]
}

type Heard = a | b | nothing

test "every frame that was carried is logged once, under its site" (frames: List<Heard>) {
  script = frames.map(heard => if heard is :nothing { "." } else { heard.name }).join("").repeat(20)
  expect calls_of("{script}...").map(call => call.carriers()).join("") == script.replace(".", "")
}
