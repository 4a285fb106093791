// Acts in exact frames.
import tasks
import server/scenarios { close, wait }
import /src/county { County }
import ./client { air_in, current_frame, receive, send, sign_in }
import ./server { with_server }

// Runs the scene on a new server, with two consoles and two sites signed in.
pub fn with_dispatchers(county: County? = none, scene: fn(Timeline)) {
  with_server(county: county, () => {
    sign_in(["ann", "bo", "ridge", "lake"])
    scene(Timeline())
  })
}

// Counts frames from `first`, which is a little ahead when the timeline is made.
pub type Timeline { pub first: Int, start: Moment }

pub fn Timeline.new() -> Timeline {
  start = Clock.now() + 1s
  Timeline { first: current_frame() + 10, start }
}

pub fn Timeline.wait_until(self, frame: Int) { wait(@start + 100ms * frame - Clock.now()) }

// Sends requests that all have to be answered in that frame, and returns their replies.
pub fn Timeline.send(self, frame: Int, connection: Str, requests: Str) -> Text {
  @wait_until(frame)
  replies = send(connection, "TIME\n{requests}\nTIME")
  time_line = "OK {@first + frame}"
  expect replies.starts_with("{time_line}\n") and replies.ends_with("\n{time_line}")
  replies.trim_prefix("{time_line}\n").trim_suffix("\n{time_line}")
}

// Bo keys north as the timeline starts, and Ann sends these requests later in that frame.
pub fn Timeline.send_behind_key(self, requests: Str) -> Text {
  (keyed, replies) = tasks.all(
    () => @send(0, "bo", "KEY north"),
    () => {
      @wait_until(0)
      wait(1ms)
      @send(0, "ann", requests)
    },
  )

  expect keyed == "OK north"
  replies
}

// Closes Ann's connection in that frame, and signs her in on another.
pub fn Timeline.break_link(self, frame: Int) {
  @wait_until(frame)
  close("ann")
  sign_in(["ann"])
}

// Waits for the console's TIMEOUT line, and returns the frame in which it came.
pub fn Timeline.await_timeout(self, console: Str, transmitter: Str) -> Int {
  expect receive(console, 5s) == "TIMEOUT {transmitter}\n"
  current_frame() - @first - 1  // A read returns a frame after the last byte.
}

// Checks STATUS in each of these frames. A read takes just over a frame, so two sites alternate.
pub fn Timeline.expect_keyed(self, first: Int, last: Int, keyed: Str, timed_out: Str = "-") {
  _ = tasks.map_index(last - first + 1, offset => {
    reply = @send(first + offset, if offset % 2 == 0 { "ridge" } else { "lake" }, "STATUS")
    expect air_in(reply) == "keyed={keyed} timed_out={timed_out}"
  })
}
