// Words the answers to polls. A dash stands for "none", and no name can be mistaken for it.
import ./archive { CallNumber, Entry }
import ./controller { Controller }
import ./county { SiteId }
import ./keying { Key }

pub fn status(controller: Controller) -> Text {
  selection = controller.voter.selection
  [
    "OK frame={controller.now}",
    "selected={site_name(controller, selection?.site)}",
    "reason={selection?.reason.name else "-"}",
    "forced={site_name(controller, controller.voter.forced)}",
    "steer={controller.steered_transmitter()}",
    "keyed={key_list(controller.keying.on_air)}",
    "timed_out={key_list(controller.keying.timed_out)}",
    "unsaved={controller.unsaved_calls.size()}",
    "lost={controller.lost_calls}",
  ].join(" ")
}

fn key_list(keys: [Key]) -> Text {
  if keys.is_empty() { return "-" }
  keys.map(key => "{key.transmitter}:{key.console}").join(",")
}

pub fn sites(controller: Controller) -> Text {
  listing(List.filled_by(controller.county.sites.size, site => site_line(controller, site)))
}

fn site_line(controller: Controller, id: SiteId) -> Text {
  site = controller.county.sites[id]
  receiver = controller.voter.receivers[id]
  [
    "{site.name} transmitter={site.transmitter}",
    "health={receiver.health(controller.voter.tuning).name}",
    "quality={receiver.quality.map(quality => "{quality}") else "-"}",
    "late={controller.late_frames[id]}",
  ].join(" ")
}

pub fn calls(page: [(CallNumber, Entry)]) -> Text {
  listing(page.map(((number, entry)) => "{number} {entry.started} {call_details(entry)}"))
}

fn call_details(entry: Entry) -> Text {
  match entry.traffic {
    :received(legs) => {
      carriers = legs.map(leg => "{leg.site}:{leg.frames}:{leg.reason.name}")
      "RX frames={entry.frames} sites={carriers.join(",")}"
    }
    :sent(console, transmitter, ending) => {
      "TX frames={entry.frames} transmitter={transmitter} console={console} ended={ending.name}"
    }
  }
}

fn site_name(controller: Controller, site: SiteId?) -> Text {
  controller.county.sites[site else return "-"].name
}

fn listing(lines: [Text]) -> Text {
  var reply = "OK {lines.size}"
  for line in lines { reply.add("\n{line}") }
  reply
}
