// Page numbers across restarts.
import server/scenarios { power_loss, send_sigterm, set_disk_fault, start, wait }
import /src/calls { Traffic }
import /src/playlist { Page }
import ./helpers/client { logged_calls, send, sign_in, whole_log }
import ./helpers/server { shut_down, start_again, stop_and_log, with_server }

with scenarios

test "an alert that a crash lost doesn't have the number of one that's logged as done" {
  with_server(() => {
    sign_in(["ann"])
    expect send("ann", "ALERT 5") == "OK 1"
    wait(2s)
    send_sigterm()
    start_again()
    expect send("ann", "ALERT 50") == "OK 2"
    wait(1s)
    scenarios.kill()
    start_again()
    expect logged_calls().map(line => line.ends_with(" page=1 ended=done")) == [true, true, true]
    expect send("ann", "PAGE 5") == "OK 3" and send("ann", "CANCEL 2") == "ERR no_such_page"
  })
}

test "numbers go on from the highest in the log of a build that started them again at 1" {
  with_server(() => {
    numbers = [1, 2, 3, 1]
    stop_and_log(numbers.map(number => {
      Traffic.played(Page { number, kind: :routine, console: "ann", frames: 5 }, "north", :done)
    }))

    start([])
    sign_in(["ann"])
    expect logged_calls() == List.filled_by(4, at => {
      "{at + 1} PAGE frames=5 transmitter=north console=ann page={numbers[at]} ended=done"
    })

    expect send("ann", "PAGE 5") == "OK 4"
  })
}

type FewPages = Int where 0 <= it <= 3
type Stop = shutdown | crash | power_cut

// One run of the server. Its short pages are logged if it pauses, and its long ones don't finish.
data Shift {
  pages: FewPages,
  are_alerts: Bool,
  are_long: Bool,
  has_sound_disk: Bool,
  pauses: Bool,
  stop: Stop,
}

fn highest_logged_page() -> Int {
  words = whole_log().join(" ")
  words.words().filter_map(word => (try word.strip_prefix("page=")).to_int()).max() else 0
}

test "however the server stops, a number that was logged or could be saved isn't given again" (
  shifts: [Shift; 4],
) {
  set_time_limit(120s)
  with_server(() => {
    sign_in(["ann"])
    var given = 0, kept = 0
    for shift in shifts {
      if not shift.has_sound_disk { set_disk_fault(:full, optional: true) }
      request =
        "{if shift.are_alerts { "ALERT" } else { "PAGE" }} {if shift.are_long { 90 } else { 1 }}"
      for page in 0..shift.pages {
        number = send("ann", request).trim_prefix("OK ").to_int() else panic("it was refused")
        expect if page == 0 { kept < number <= given + 1 } else { number == given + 1 }
        given = number
      }

      if shift.pauses { wait(1s) }
      could_save = shift.has_sound_disk and (shift.pauses or shift.stop is :shutdown)
      if could_save and shift.pages > 0 { kept = given }
      match shift.stop {
        :shutdown => {
          expect shut_down().0 == if could_save or shift.pages == 0 { [0] } else { [1] }
        }
        :crash => scenarios.kill()
        :power_cut => power_loss()
      }

      set_disk_fault(:ok)
      start_again()
      kept = max(kept, highest_logged_page())
    }
  })
}
