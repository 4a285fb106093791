// Words the answers to polls. A dash stands for "none", and no name can be mistaken for it.
import ./archive { Entry, Excerpt }
import ./controller { Controller }
import ./county { SiteId }
import ./keying { Key }
import ./playlist { Kind, Playlist, Progress, Turn }

pub fn status(controller: Controller) -> Text {
  selection = controller.voter.selection
  [
    "OK frame={controller.now}",
    "selected={site_name(controller, selection?.site)}",
    "reason={selection?.reason.name else "-"}",
    "forced={site_name(controller, controller.voter.forced)}",
    "steer={controller.steered_transmitter()}",
    "keyed={comma_list(key_labels(controller.keying.on_air) + turn_labels(controller))}",
    "timed_out={comma_list(key_labels(controller.keying.timed_out))}",
    "unsaved={controller.backlog.size()}",
    "lost={controller.backlog.lost}",
  ].join(" ")
}

fn key_labels(keys: [Key]) -> List<Text> { keys.map(key => "{key.transmitter}:{key.console}") }

fn turn_labels(controller: Controller) -> List<Text> {
  turns = controller.paging.alerts.on_air + controller.paging.routine.on_air
  if turns.is_empty() { return [] }
  numbers = Map.of(turns, turn => (turn.transmitter, turn.page.number))
  controller.county.transmitters.filter_map(name => "{name}:{try numbers.get(name)}")
}

pub fn pages(controller: Controller) -> Text {
  listing(page_lines(controller.paging.alerts) + page_lines(controller.paging.routine))
}

fn page_lines(list: Playlist) -> List<Text> {
  list.unfinished.map(progress => page_line(progress, list.on_air))
}

fn page_line(progress: Progress, on_air: [Turn]) -> Text {
  page = progress.page
  playing = playlist.transmitters_of(page, on_air)
  unplayed = Set.of(progress.unplayed)
  [
    "{page.number} {kind_word(page.kind)} console={page.console} frames={page.frames}",
    "done={comma_list(progress.transmitters.filter(name => not unplayed.has(name)))}",
    "on_air={comma_list(progress.unplayed.filter(name => playing.has(name)))}",
    "waiting={comma_list(progress.unplayed.filter(name => not playing.has(name)))}",
  ].join(" ")
}

table kind_word(kind: Kind) -> Str {
  :routine => "PAGE"
  :alert   => "ALERT"
}

pub fn sites(controller: Controller) -> Text {
  listing(List.filled_by(controller.county.sites.size, site => site_line(controller, site)))
}

fn site_line(controller: Controller, id: SiteId) -> Text {
  site = controller.county.sites[id]
  receiver = controller.voter.receivers[id]
  [
    "{site.name} transmitter={site.transmitter}",
    "health={receiver.health(controller.voter.tuning).name}",
    "quality={receiver.quality.map(quality => "{quality}") else "-"}",
    "late={controller.late_frames[id]}",
  ].join(" ")
}

pub fn calls(excerpt: Excerpt) -> Text {
  listing(excerpt.map(((number, entry)) => "{number} {entry.started} {call_details(entry)}"))
}

fn call_details(entry: Entry) -> Text {
  match entry.traffic {
    :received(legs) => {
      carriers = legs.map(leg => "{leg.site}:{leg.frames}:{leg.reason.name}")
      "RX frames={entry.frames} sites={carriers.join(",")}"
    }
    :sent(console, transmitter, ending) => {
      "TX frames={entry.frames} transmitter={transmitter} console={console} ended={ending.name}"
    }
    :played(page, transmitter, ending) => [
      "{kind_word(page.kind)} frames={entry.frames} transmitter={transmitter}",
      "console={page.console} page={page.number} ended={ending.name}",
    ].join(" ")
  }
}

fn site_name(controller: Controller, site: SiteId?) -> Text {
  controller.county.sites[site else return "-"].name
}

fn comma_list(items: [Text]) -> Text {
  if items.is_empty() { "-" } else { items.join(",") }
}

fn listing(lines: [Text]) -> Text {
  var reply = "OK {lines.size}"
  for line in lines { reply.add("\n{line}") }
  reply
}
