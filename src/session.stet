// Carries out a signed-in client's requests.
import ./access { Client }
import ./controller { Controller }
import ./county { Name }
import ./keying { KeyId }
import ./live
import ./log_reader
import ./places { Place }
import ./protocol { Control, Query }
import ./rejection { Rejection }
import ./replies

// However a connection ends, even in a panic, this takes its key off the air.
unique type HeldKey { id: KeyId } cleanup abandon(id)

fn abandon(id: KeyId) { live.change(controller => controller.abandon(id)) }

pub unique type Session { client: Client, held: HeldKey? = none, place: Place }
  claim every method { @client == old @client }

// Fails if the client has no place left.
pub fn Session.new(client: Client) -> Session { Session { client, place: places.occupy(client) } }

// Returns the reply.
pub fn Session.respond(edit self, line: [u8]) -> Text {
  // A site reports only for itself, and a console presses, moves and releases only its own key.
  claim before Controller.report(_, site, _, _) { old @client == :site(site) }
  claim before Controller.key(_, console, _) { old @client == :console(console) }
  claim before Controller.move(_, console, _) { old @client == :console(console) }
  claim before Controller.unkey(_, console) { old @client == :console(console) }

  // Only a console has the controls.
  claim before Controller.set_disabled(_, _, _) { old @client is :console(_) }
  claim before Controller.force(_, _) { old @client is :console(_) }
  claim before Controller.end_force(_) { old @client is :console(_) }

  // Only a console pages, in its own name, or cancels.
  claim before Controller.page(_, _, console, _, _) { old @client == :console(console) }
  claim before Controller.cancel(_, _) { old @client is :console(_) }

  match protocol.parse(line) {
    :query(query) => answer(query)
    :report(report) => {
      :site(site) = @client else fail Rejection.forbidden
      late = live.change(controller => {
        controller.report(site, report.first else controller.now, report.qualities)
      })

      "OK accepted={report.qualities.size - late} late={late}"
    }
    :control(control) => {
      console = @console()
      set_control(control)
      Log.line("{console} changed the controls: {control}")
      "OK"
    }
    :key(transmitter) => {
      console = @console()
      key = live.change(controller => controller.key(console, transmitter))
      @replace_key(HeldKey { id: key.id }, "OK {key.transmitter}")
    }
    :move(transmitter) => {
      console = @console()
      moved_to = live.change(controller => controller.move(console, transmitter))
      "OK {moved_to}"
    }
    :unkey => {
      console = @console()
      live.change(controller => controller.unkey(console))
      @replace_key(none, "OK")
    }
    :page(page) => {
      console = @console()
      number = live.change(
        controller => controller.page(page.kind, console, page.frames, page.transmitters)
      )
      "OK {number}"
    }
    :cancel(number) => {
      _ = @console()
      live.change(controller => controller.cancel(number else fail Rejection.no_such_page))
      "OK"
    }
  }
}

fn Session.console(self) -> Name {
  :console(name) = @client else fail Rejection.forbidden
  name
}

// If the last key was cut off just before the request, its notice goes ahead of `reply`.
fn Session.replace_key(edit self, take next: HeldKey?, reply: Str) -> Text {
  notice = @take_notice()
  @held = next
  if notice is some(line) { "{line}\n{reply}" } else { reply }
}

pub fn Session.has_notice(self) -> Bool {
  @held is some(held) and live.notice_for(held.id) is not none
}

// A dispatcher is told at once that a key was cut off, so as not to go on talking to nobody.
pub fn Session.take_notice(edit self) -> Text? {
  notice = try live.notice_for(try @held?.id)
  @held = none
  match notice.cause {
    :timed_out => "TIMEOUT {notice.key.transmitter}"
    :preempted => "PREEMPTED {notice.key.transmitter}"
  }
}

fn answer(query: Query) -> Text {
  match query {
    :time => live.read(controller => "OK {controller.now}")
    :status => live.read(replies.status)
    :sites => live.read(replies.sites)
    :pages => live.read(replies.pages)
    :calls(after) => replies.calls(log_reader.read_calls(after) else fail Rejection.down)
  }
}

fn set_control(control: Control) {
  live.change(controller => match control {
    :disable(site) => controller.set_disabled(site, true)
    :enable(site) => controller.set_disabled(site, false)
    :force(site) => controller.force(site)
    :auto => controller.end_force()
  })
}
