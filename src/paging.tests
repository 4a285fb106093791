// Compares what dispatchers see with a plain model, which lists every turn and counts its frames.
import ./archive { Entry }
import ./controller { Controller }
import ./county { County, Tuning }
import ./fixtures { sample_county }
import ./replies

const timeout = 4

type Tower = west | central | north | south
type Dispatcher = ann | bo | cy
type Length = Int where 1 <= it <= timeout
type Stage = waiting | on_air | done

data ModelPage { number: Size, is_alert: Bool, console: Dispatcher, frames: Length }
data ModelTurn { page: ModelPage, tower: Tower, stage: Stage = :waiting, played: Size = 0 }
data ModelKey { console: Dispatcher, tower: Tower, played: Size = 0 }

type Model {
  overlaps: List<(Tower, Tower)>,
  now: Size = 0,
  accepted: Size = 0,
  turns: List<ModelTurn> = [],  // by rank, and then in the county's order
  keys: List<ModelKey> = [],
  used: [Size; 3] = [0; 3],  // Each console's key time. No run is long enough for a long break.
  notices: List<Text> = [],
  log: List<Text> = [],
}

fn ModelPage.rank(self) -> (Bool, Size) { (not @is_alert, @number) }

fn ModelPage.word(self) -> Text {
  if @is_alert { "ALERT" } else { "PAGE" }
}

fn Model.clash(self, first: Tower, second: Tower) -> Bool {
  first == second or @overlaps.has((first, second)) or @overlaps.has((second, first))
}

fn Model.unfinished(self) -> List<ModelPage> {
  var pages = @turns.filter(turn => turn.stage != :done).map(turn => turn.page)
  pages.dedup()
  pages
}

fn Model.end_turn(edit self, at: Size, ended: Str) {
  turn = @turns[at]
  if turn.stage != :on_air { return }
  what = "{turn.page.word()} frames={turn.played} transmitter={turn.tower.name}"
  whose = "console={turn.page.console.name} page={turn.page.number}"
  @log.push("{@now - turn.played} {what} {whose} ended={ended}")
  @turns[at].stage = if ended == "done" { :done } else { :waiting }
  @turns[at].played = 0
}

fn Model.log_key(edit self, key: ModelKey, ended: Str) {
  what = "TX frames={key.played} transmitter={key.tower.name} console={key.console.name}"
  @log.push_unique("{@now - key.played} {what} ended={ended}")  // Identical presses share an entry.
}

fn Model.end_key(edit self, key: ModelKey, ended: Str) {
  @log_key(key, ended)
  if ended != "unkeyed" { @notices.push("{key.console.name} {ended} {key.tower.name}") }
  @keys.retain(other => other != key)
}

fn Model.cut_turns(edit self, tower: Tower) {
  for at in 0..@turns.size {
    if @clash(@turns[at].tower, tower) { @end_turn(at, "preempted") }
  }
}

fn Model.is_busy(self, console: Dispatcher, tower: Tower) -> Bool {
  alerts = @turns.filter(turn => turn.page.is_alert and turn.stage == :on_air)
  keys = @keys.filter(key => key.console != console)
  (alerts.map(turn => turn.tower) + keys.map(key => key.tower)).any(other => @clash(other, tower))
}

fn Model.may_start(self, turn: ModelTurn) -> Bool {
  is_keyed = @keys.any(key => @clash(key.tower, turn.tower))
  in_the_way = @turns.filter(other => {
    is_ahead = other.stage == :waiting and other.page.rank() < turn.page.rank()
    @clash(other.tower, turn.tower) and (other.stage == :on_air or is_ahead)
  })

  if turn.page.is_alert { return not in_the_way.any(other => other.page.is_alert) }
  in_the_way.is_empty() and not is_keyed
}

fn Model.tick(edit self) {
  @now += 1
  for edit key in @keys { key.played += 1 }
  for key in copy @keys {
    @used[Int(key.console)] += 1
    if @used[Int(key.console)] == timeout { @end_key(key, "timed_out") }
  }

  for at in 0..@turns.size {
    if @turns[at].stage == :on_air { @turns[at].played += 1 }
    if @turns[at].played == @turns[at].page.frames { @end_turn(at, "done") }
  }

  for at in 0..@turns.size {
    turn = @turns[at]
    if turn.stage != :waiting or not @may_start(turn) { continue }
    for key in @keys.filter(key => @clash(key.tower, turn.tower)) { @end_key(key, "preempted") }
    @cut_turns(turn.tower)
    @turns[at].stage = :on_air
  }
}

type Recent = Int where 0 <= it <= 3

type Action =
  | page(Length, List<Tower>)
  | alert(Length, List<Tower>)
  | cancel(pages_ago: Recent)
  | key(Tower)
  | move(Tower)
  | unkey

fn Model.add(
  edit self,
  is_alert: Bool,
  console: Dispatcher,
  frames: Length,
  named: [Tower],
) -> Text {
  if named.any(tower => named.count(other => other == tower) > 1) { return "bad" }
  queued = @unfinished().count(page => page.console == console and page.is_alert == is_alert)
  if queued == 8 { return "queue_full" }
  @accepted += 1
  page = ModelPage { number: @accepted, is_alert, console, frames }
  for tower in Tower.all {
    if named.is_empty() or named.has(tower) { @turns.push(ModelTurn { page, tower }) }
  }

  @turns.sort_by(turn => turn.page.rank())
  "{@accepted}"
}

fn Model.act(edit self, console: Dispatcher, action: Action) -> Text {
  match action {
    :page(frames, named) => return @add(false, console, frames, named)
    :alert(frames, named) => return @add(true, console, frames, named)
    :cancel(pages_ago) => {
      number = @accepted - pages_ago
      if not @unfinished().any(page => page.number == number) { return "no_such_page" }
      for at in 0..@turns.size {
        if @turns[at].page.number == number { @end_turn(at, "cancelled") }
      }

      @turns.retain(turn => turn.page.number != number)
    }
    :key(tower) => {
      if @keys.any(key => key.console == console) { return "keyed" }
      if @used[Int(console)] == timeout { return "timed_out" }
      if @is_busy(console, tower) { return "busy" }
      @cut_turns(tower)
      @keys.push(ModelKey { console, tower })
    }
    :move(tower) => {
      at = @keys.find_where(key => key.console == console) else return "not_keyed"
      if @is_busy(console, tower) { return "busy" }
      if @keys[at].tower != tower {
        @log_key(@keys[at], "moved")
        @cut_turns(tower)
        @keys[at] = ModelKey { console, tower }
      }

      return tower.name
    }
    :unkey => {
      for key in @keys.filter(key => key.console == console) { @end_key(key, "unkeyed") }
      @used[Int(console)] = 0
    }
  }

  "ok"
}

fn listed(items: [Text]) -> Text {
  if items.is_empty() { "-" } else { items.join(",") }
}

fn Model.keyed(self) -> Text {
  turns = @turns.filter(turn => turn.stage == :on_air).sorted_by(turn => Int(turn.tower))
  keys = @keys.map(key => "{key.tower.name}:{key.console.name}")
  listed(keys + turns.map(turn => "{turn.tower.name}:{turn.page.number}"))
}

fn Model.listing(self) -> Text {
  var reply = "OK {@unfinished().size}"
  for page in @unfinished() {
    reply.add("\n{page.number} {page.word()} console={page.console.name} frames={page.frames}")
    for stage in [Stage.done, :on_air, :waiting] {
      turns = @turns.filter(turn => turn.page == page and turn.stage == stage)
      reply.add(" {stage.name}={listed(turns.map(turn => Text(turn.tower.name)))}")
    }
  }

  reply
}

// ## The real thing

fn names(towers: [Tower]) -> List<Text> { towers.map(tower => Text(tower.name)) }

fn act(edit controller: Controller, console: Name, action: Action, accepted: Size) -> Text {
  match action {
    :page(frames, named) => return "{controller.page(:routine, console, frames, names(named))}"
    :alert(frames, named) => return "{controller.page(:alert, console, frames, names(named))}"
    :cancel(pages_ago) => controller.cancel(max(accepted - pages_ago, 0))
    :key(tower) => _ = controller.key(console, tower.name)
    :move(tower) => return controller.move(console, tower.name)
    :unkey => controller.unkey(console)
  }

  "ok"
}

// The log's lines, with each one's first frame in place of its number and time.
fn log_of(controller: Controller) -> List<Text> {
  controller.backlog.to_list().map(call => {
    entry = Entry { started: Moment.epoch(), frames: call.frames, traffic: call.traffic }
    "{call.first} {replies.calls([(1, entry)]).words().list()[4..].join(" ")}"
  })
}

type Pause = Int where 0 <= it <= 2

data Step { console: Dispatcher, action: Action, pause: Pause }

test "keys, pages and alerts share the air as in the model" (
  overlap: [Bool; 6],
  steps: [Step; 24],
) {
  pairs = Tower.all.flat_map(first => Tower.all[..Int(first)].map(second => (first, second)))
  var model = Model { overlaps: [] }
  for at, pair in pairs {
    if overlap[at] { model.overlaps.push(pair) }
  }

  var controller = Controller(County {
    ..sample_county(),
    transmitters: Tower.all.map(tower => Name(tower.name)),
    overlaps: model.overlaps.map(((first, second)) => (Name(first.name), Name(second.name))),
    tuning: Tuning { key_timeout_frames: timeout },
  })

  for step in steps {
    reply = act(
      edit controller,
      Name(step.console.name),
      step.action,
      model.accepted,
    ) catch reason {
      Text(reason.name)
    }

    expect reply == model.act(step.console, step.action)
    expect_same_air(controller, model)
    for _ in 0..step.pause {
      controller.tick()
      model.tick()
      expect_same_air(controller, model)
    }
  }

  notices = controller.untold.map(notice => {
    "{notice.key.console} {notice.cause.name} {notice.key.transmitter}"
  })

  expect notices.sorted() == model.notices.sorted()
  expect log_of(controller).sorted() == model.log.sorted()
}

fn expect_same_air(controller: Controller, model: Model) {
  expect replies.status(controller).contains(" keyed={model.keyed()} ")
  expect replies.pages(controller) == model.listing()
}
