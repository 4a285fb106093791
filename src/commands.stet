// Carries out a signed-in client's requests.
import ./access { Client }
import ./live
import ./protocol { Query, Report }
import ./rejection { Rejection }
import ./replies

// Returns the reply.
pub fn respond(client: Client, line: [u8]) -> Text {
  match protocol.parse(line) {
    :query(query) => answer(query)
    :report(report) => {
      :site(site) = client else fail Rejection.forbidden
      late = live.change(controller => {
        controller.report(site, report.first else controller.now, report.qualities)
      })

      "OK accepted={report.qualities.size - late} late={late}"
    }
  }
}

fn answer(query: Query) -> Text {
  match query {
    :time => live.read(controller => "OK {controller.now}")
    :status => live.read(replies.status)
    :sites => live.read(replies.sites)
  }
}
