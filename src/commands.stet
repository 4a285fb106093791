// Carries out a signed-in client's requests.
import ./access { Client }
import ./live
import ./protocol { Control, Query }
import ./rejection { Rejection }
import ./replies

// Returns the reply.
pub fn respond(client: Client, line: [u8]) -> Text {
  match protocol.parse(line) {
    :query(query) => answer(query)
    :report(report) => {
      :site(site) = client else fail Rejection.forbidden
      late = live.change(controller => {
        controller.report(site, report.first else controller.now, report.qualities)
      })

      "OK accepted={report.qualities.size - late} late={late}"
    }
    :control(control) => {
      :console(console) = client else fail Rejection.forbidden
      set_control(control)
      Log.line("{console} changed the controls: {control}")
      "OK"
    }
  }
}

fn answer(query: Query) -> Text {
  match query {
    :time => live.read(controller => "OK {controller.now}")
    :status => live.read(replies.status)
    :sites => live.read(replies.sites)
  }
}

fn set_control(control: Control) {
  live.change(controller => match control {
    :disable(site) => controller.set_disabled(site, true)
    :enable(site) => controller.set_disabled(site, false)
    :force(site) => controller.force(site)
    :auto => controller.end_force()
  })
}
