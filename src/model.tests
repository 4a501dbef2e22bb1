// Plays random sheets and random steps through the broker, and compares every line that each client
// gets with a plain model. The model calls none of the broker's code.
import shared_state
import ./broker { Shared }
import ./clients { ClientId }
import ./events { Role }
import ./protocol
import ./sheet { Word }

const tick_ms = 500  // The model counts time in ticks.
const cue_count = 4
const scene_count = 3
const departments = ["lights", "sound"]
const seat_roles = ["manager", "lights", "lights", "sound"]

type CueNumber = Int where 0 <= it < cue_count
type Seat = Int where 0 <= it < 4
type Small = Int where 0 <= it <= 2
type CueOrUnknown = Int where 0 <= it <= cue_count
type SceneOrUnknown = Int where 0 <= it <= scene_count

// ## Sheets

type Involves = lights | sound | both

// A cue sets `setting` to the cue's own number. `lead` counts back to the cue that starts it.
data Plan { involves: Involves, setting: Small, confirm: Bool, lead: Small, delay: Small }

fn Plan.has(self, department: Str) -> Bool { @involves is :both or @involves.name == department }

fn starts(plans: [Plan], lead: Int) -> List<Int> {
  List.filled_by(cue_count, i => i).filter(cue => cue > lead and cue - plans[cue].lead == lead)
}

// Each scene has two cues, and there's an empty one at the end.
fn sheet_json(plans: [Plan]) -> Text {
  cues = List.filled_by(cue_count, number => {
    plan = plans[number]
    changes = departments
      .filter(department => plan.has(department))
      .map(department => "\"{department}\": \{\"s{plan.setting}\": \"{number}\"}")
    follow_ons = starts(plans, number).map(cue => "\"{cue}\": {plans[cue].delay * tick_ms}")
    "\{\"name\": \"{number}\", \"confirm\": {plan.confirm}, "
      + "\"set\": \{{changes.join(",")}}, \"starts\": \{{follow_ons.join(",")}}}"
  })

  scenes = [cues[..2], cues[2..], cues[4..]]
  scene_texts = List.filled_by(3, i => "\{\"name\": \"{i}\", \"cues\": [{scenes[i].join(",")}]}")
  opening = `{"s0": "off", "s1": "off", "s2": "off"}`
  "\{\"departments\": \{\"lights\": {opening}, \"sound\": {opening}}, "
    + "\"scenes\": [{scene_texts.join(",")}]}"
}

// ## The model

// A ready repeats the number of the cue's standby, or if it's stale, the one before.
type Request =
  | standby(CueOrUnknown)
  | go(CueOrUnknown)
  | cancel(CueOrUnknown)
  | jump(SceneOrUnknown)
  | jump_to_cue(SceneOrUnknown, CueOrUnknown)
  | pause
  | resume
  | ready(cue: CueOrUnknown, is_stale: Bool)
  | short_ready(CueOrUnknown)
  | unready(CueOrUnknown)
  | status
  | heartbeat(ticks: Small)

data Refused { reason: Text }

data Pending {
  cue: Int,
  call: Int,
  ready_seats: List<Int> = [],
  due: Int? = none,
  is_held: Bool = false,
}

data Promise { limit: Int, ticks_silent: Int = 0 }

type News = called(call: Int) | ended(cue: Int)

data Model {
  plans: List<Plan>,
  pending: List<Pending> = [],
  arrivals: List<Int> = [],  // The seats, in the order that they last joined.
  calls: Int = 0,
  now: Int = 0,  // It leaves out the time that the show has spent paused.
  is_paused: Bool = false,
  is_connected: List<Bool> = [false, false, false, false],  // by seat
  heard: List<Text> = ["", "", "", ""],                     // by seat
  promises: Map<Int, Promise> = Map(),                      // by seat
  in_place: Map<Text, Map<Int, Text>> = Map(),              // by department, and then by setting

  // By seat, what has happened since it joined, and after the newest call number that it has typed.
  maybe_unseen: List<List<News>> = [[], [], [], []],
}

fn Model.record(edit self, news: News) {
  for edit list in @maybe_unseen { list.push(news) }
}

fn Model.tell(edit self, seat: Int, line: Str) {
  if @is_connected[seat] { @heard[seat].add("{line}\n") }
}

fn Model.signal_to(edit self, seat: Int, cue: Int, line: Str, shows_changes: Bool = false) {
  plan = @plans[cue]
  if seat == 0 { return @tell(seat, line) }
  if not plan.has(seat_roles[seat]) { return }
  @tell(seat, if shows_changes { "{line} s{plan.setting}={cue}" } else { "{line}" })
}

fn Model.signal(edit self, cue: Int, line: Str, shows_changes: Bool = false) {
  for seat in 0..4 { @signal_to(seat, cue, line, shows_changes) }
}

fn Model.crew_line(self) -> Text {
  "CREW lights={Int(@is_connected[1]) + Int(@is_connected[2])} sound={Int(@is_connected[3])}"
}

fn Model.board_line(self, pending: Pending) -> Text {
  var ready = List<Text>(), waiting = List<Text>()
  for department in departments {
    if not @plans[pending.cue].has(department) { continue }
    is_ready = pending.ready_seats.any(seat => seat_roles[seat] == department)
    if is_ready { ready.push(department) } else { waiting.push(department) }
  }

  "BOARD {pending.cue} ready={ready.join(",")} waiting={waiting.join(",")}"
}

fn Model.tell_settings(edit self, seat: Int) {
  values = @in_place.get(seat_roles[seat]) else return
  @tell(seat, "SETTINGS " + values.map((setting, value) => "s{setting}={value}").join(" "))
}

fn Model.find(self, cue: Int) -> Int? { @pending.find_where(pending => pending.cue == cue) }

fn Model.find_or_refuse(self, cue: Int) -> Int {
  if cue == cue_count { fail Refused { reason: "no_such_cue" } }
  @find(cue) else fail Refused { reason: "not_on_standby" }
}

fn Model.stand_by(edit self, cue: Int) {
  if cue == cue_count { fail Refused { reason: "no_such_cue" } }
  if @find(cue) is not none { fail Refused { reason: "already_on_standby" } }
  @calls += 1
  @pending.push(Pending { cue, call: @calls })
  @record(:called(@calls))
  @signal(cue, "STANDBY {cue} {@calls}", shows_changes: true)
}

// The manager decides from the board, so that's all that this goes by.
fn Model.go(edit self, cue: Int) {
  at = @find_or_refuse(cue)
  plan = @plans[cue]
  if plan.confirm and not @board_line(@pending[at]).ends_with("waiting=") {
    fail Refused { reason: "not_ready" }
  }

  _ = @pending.remove(at)
  @record(:ended(cue))
  @signal(cue, "GO {cue}", shows_changes: true)
  for department in departments {
    if plan.has(department) {
      @in_place.get_or_insert(department, Map())[plan.setting] = "{cue}"
    }
  }

  for follower in starts(@plans, cue) {
    if @find(follower) is none { @stand_by(follower) }
    @pending[@find_or_refuse(follower)].due = @now + @plans[follower].delay
    @signal(follower, "FOLLOW {follower} {@plans[follower].delay * tick_ms}")
  }
}

fn Model.cancel(edit self, cue: Int) {
  _ = @pending.remove(@find_or_refuse(cue))
  @record(:ended(cue))
  @signal(cue, "CANCEL {cue}")
}

fn Model.jump(edit self, scene: Int, target: Int? = none) {
  if scene == scene_count { fail Refused { reason: "no_such_scene" } }
  if target is some(cue) and (cue == cue_count or cue / 2 != scene) {
    fail Refused { reason: "no_such_cue" }
  }

  while @pending.first() is some(pending) { @cancel(pending.cue) }

  for department in departments {
    var values = Map.of([0, 1, 2], setting => (setting, Text("off")))
    for cue in 0..(target else (2 * scene)) {
      if @plans[cue].has(department) { values[@plans[cue].setting] = "{cue}" }
    }

    @in_place[department] = values
  }

  for seat in 0..4 {
    @tell(seat, if target is some(cue) { "JUMP {scene} {cue}" } else { "JUMP {scene}" })
    @tell_settings(seat)
  }
}

fn Model.pause(edit self) {
  if @is_paused { return }
  @is_paused = true
  for pending in copy @pending { @record(:ended(pending.cue)) }

  for at in 0..@pending.size {
    @calls += 1
    @pending[at].call = @calls
    @pending[at].ready_seats = []
    @record(:called(@calls))
  }

  for seat in 0..4 {
    @tell(seat, "PAUSED")
    @report_pending(seat)
  }
}

fn Model.resume(edit self) {
  if not @is_paused { fail Refused { reason: "not_paused" } }
  @is_paused = false
  for seat in 0..4 { @tell(seat, "RESUMED") }

  for pending in copy @pending {
    due = pending.due else continue
    @signal(pending.cue, "FOLLOW {pending.cue} {(due - @now) * tick_ms}")
  }
}

fn Model.answer(edit self, seat: Int, cue: Int, is_ready: Bool, is_stale: Bool = false) {
  at = @find_or_refuse(cue)
  if not @plans[cue].has(seat_roles[seat]) { fail Refused { reason: "not_your_cue" } }
  if is_stale { fail Refused { reason: "stale_call" } }
  @set_ready(at, seat, is_ready)
}

fn Model.set_ready(edit self, at: Int, seat: Int, is_ready: Bool) {
  if @pending[at].ready_seats.has(seat) == is_ready { return }
  @pending[at].ready_seats.retain(other => other != seat)
  if is_ready { @pending[at].ready_seats.push(seat) }
  @tell(0, @board_line(@pending[at]))
}

fn Model.report(edit self, seat: Int) {
  if @is_paused { @tell(seat, "PAUSED") }
  if seat == 0 { @tell(0, @crew_line()) }
  @tell_settings(seat)
  @report_pending(seat)
}

fn Model.report_pending(edit self, seat: Int) {
  for pending in copy @pending {
    cue = pending.cue
    @signal_to(seat, cue, "STANDBY {cue} {pending.call}", shows_changes: true)
    if pending.due is some(due) {
      @signal_to(seat, cue, "FOLLOW {cue} {(due - @now) * tick_ms}")
    } else if pending.is_held {
      @signal_to(seat, cue, "HELD {cue}")
    }

    if seat == 0 { @tell(0, @board_line(pending)) }
  }
}

fn Model.carry_out(edit self, seat: Int, request: Request) {
  is_for_operators = request is :ready(_, _) | :short_ready(_) | :unready(_)
  if request is not :status | :heartbeat(_) and is_for_operators == (seat == 0) {
    fail Refused { reason: "not_allowed" }
  }

  match request {
    :standby(cue) => @stand_by(cue)
    :go(cue) => {
      if @is_paused { fail Refused { reason: "paused" } }
      @run_timers()
      @go(cue)
    }
    :cancel(cue) => @cancel(cue)
    :jump(scene) => @jump(scene)
    :jump_to_cue(scene, cue) => @jump(scene, cue)
    :pause => @pause()
    :resume => @resume()
    :ready(cue, is_stale) => {
      @answer(seat, cue, true, is_stale)
      call = @pending[@find_or_refuse(cue)].call
      if @maybe_unseen[seat].find(:called(call)) is some(at) {
        @maybe_unseen[seat].remove_range(0, at + 1)
      }
    }
    :short_ready(cue) => @answer(seat, cue, true, @maybe_unseen[seat].has(:ended(cue)))
    :unready(cue) => @answer(seat, cue, false)
    :status => @report(seat)
    :heartbeat(0) => fail Refused { reason: "bad_command" }
    :heartbeat(limit) => @promises[seat] = Promise { limit }
  }
}

fn Model.ask(edit self, seat: Int, request: Request) {
  if edit @promises.get(seat) is some(promise) { promise.ticks_silent = 0 }
  @carry_out(seat, request) catch refused { return @tell(seat, "ERR {refused.reason}") }
  @tell(seat, "OK")
}

fn Model.join(edit self, seat: Int) {
  @is_connected[seat] = true
  @maybe_unseen[seat] = []
  @arrivals.retain(other => other != seat)
  @arrivals.push(seat)
  @ask(seat, :status)
  if seat != 0 { @tell(0, @crew_line()) }
}

fn Model.leave(edit self, seat: Int) {
  @is_connected[seat] = false
  @promises.swap_remove(seat)
  for at in 0..@pending.size { @set_ready(at, seat, false) }

  if seat != 0 { @tell(0, @crew_line()) }
}

fn Model.tick(edit self) {
  if not @is_paused { @now += 1 }
  for seat in copy @arrivals {
    edit promise = @promises.get(seat) else continue
    promise.ticks_silent += 1
    if promise.ticks_silent < promise.limit { continue }
    @heard[seat] = "BYE silent\n"  // It isn't told of others who fall silent with it.
    @leave(seat)
  }
}

// Ends the countdowns that are due. Followers are later on the sheet, so one pass is enough.
fn Model.run_timers(edit self) {
  if @is_paused { return }
  for cue in 0..cue_count {
    at = @find(cue) else continue
    if @pending[at].due != @now { continue }
    @go(cue) catch _ {
      @pending[at].due = none
      @pending[at].is_held = true
      @signal(cue, "HELD {cue}")
    }
  }
}

fn Model.line_for(self, request: Request) -> Text {
  match request {
    :standby(cue) => "standby {cue}"
    :go(cue) => "go {cue}"
    :cancel(cue) => "cancel {cue}"
    :jump(scene) => "jump {scene}"
    :jump_to_cue(scene, cue) => "jump {scene} {cue}"
    :pause => "pause"
    :resume => "resume"
    :ready(cue, is_stale) => {
      call = @pending.first_where(pending => pending.cue == cue)?.call else 0
      "ready {cue} {call - Int(is_stale)}"
    }
    :short_ready(cue) => "ready {cue}"
    :unready(cue) => "unready {cue}"
    :status => "status"
    :heartbeat(ticks) => "heartbeat {ticks * tick_ms}"
  }
}

// ## Comparing it with the broker

type Step =
  | ask(Seat, Request)  // The seat joins first, if it isn't connected.
  | manage(Request)
  | standby(CueNumber)
  | standby_and_go(CueNumber)
  | everyone_ready(CueNumber)
  | everyone_short_ready(CueNumber)
  | heartbeat(Seat, Small)
  | pause_or_resume
  | resume  // With more of these than pauses, a show spends most of its steps running.
  | leave(Seat)
  | reconnect(Seat)

// A production in the broker, beside its model.
data Stage { name: Text, model: Model, clients: Map<Int, ClientId> = Map() }

fn role_of(seat: Int) -> Role {
  if seat == 0 { :manager } else { :operator(Word(seat_roles[seat])) }
}

fn Stage.join(edit self, seat: Int) {
  if @clients.has(seat) { return }
  @clients[seat] =
    shared_state.change(Shared, (broker, tx) => broker.join(edit tx, @name, role_of(seat)))
  @model.join(seat)
}

fn Stage.leave(edit self, seat: Int) {
  client = @clients.swap_remove(seat) else return
  shared_state.change(Shared, (broker, tx) => broker.leave(edit tx, @name, client))
  if @model.is_connected[seat] { @model.leave(seat) }
}

fn Stage.ask(edit self, seat: Int, request: Request) {
  @join(seat)
  broker.handle_line(@name, @clients[seat], protocol.parse_command(@model.line_for(request)))
  @model.ask(seat, request)
}

fn Stage.take_step(edit self, step: Step) {
  match step {
    :ask(seat, request) => @ask(seat, request)
    :manage(request) => @ask(0, request)
    :standby(cue) => @ask(0, :standby(cue))
    :standby_and_go(cue) => for request in [Request.standby(cue), :go(cue)] { @ask(0, request) }
    :everyone_ready(cue) => for seat in 1..4 { @ask(seat, :ready(cue, false)) }
    :everyone_short_ready(cue) => for seat in 1..4 { @ask(seat, :short_ready(cue)) }
    :heartbeat(seat, ticks) => @ask(seat, :heartbeat(ticks))
    :pause_or_resume => @ask(0, if @model.is_paused { :resume } else { :pause })
    :resume => @ask(0, :resume)
    :leave(seat) => @leave(seat)
    :reconnect(seat) => {
      @leave(seat)
      @join(seat)
    }
  }
}

fn Stage.run_timers_and_compare(edit self) {
  for _ in 0..cue_count {
    shared_state.change(Shared, (broker, tx) => broker.end_countdown(edit tx, @name))
  }

  @model.run_timers()
  @compare()
}

fn Stage.compare(edit self) {
  for seat, client in copy @clients {
    outbox = shared_state.change(Shared, (broker, _) => broker.take_outbox(client))
    expect outbox.text == replace(edit @model.heard[seat], "")
    expect outbox.is_dropped == not @model.is_connected[seat]
    if outbox.is_dropped { @leave(seat) }
  }
}

// The simulated clock gains a millisecond after a few thousand changes, and the model's doesn't.
shared type ManualClock { ms: Int = 0 }

ManualClock is Clock {
  fn now(self) -> Moment { Moment.from_ms(@ms) }
  fn monotonic(self) -> MonotonicTime { MonotonicTime.distant_past() + Duration.from_ms(@ms) }
  fn monotonic_micros(self) -> Int { @ms * 1000 }
}

// The timers don't get to run after the last tick, so a follow-on may be left due.
fn Stage.let_time_pass(edit self, ticks: Int, advance_clock: fn()) {
  for _ in 0..ticks {
    @run_timers_and_compare()
    advance_clock()
    @model.tick()
  }
}

// Most steps are in the first production, so that it gets far into a show. With `next_step`, the
// timers don't get to run first.
data Turn { step: Step, stage: Small, followed_by: Sequel }
type Sequel = next_step | timers | tick

test "everyone in two productions hears what the model says" (
  plans: [[Plan; 4]; 2],
  turns: List<Turn>,
) with Clock = ManualClock {} {
  var stages = [0, 1].map(at => Stage { name: "{at}", model: Model { plans: copy plans[at][..] } })
  sheets = Map.of(stages, stage => (Word(stage.name), sheet.parse(sheet_json(stage.model.plans))))
  with Shared = broker.new(sheets) {
    for edit stage in stages {
      for seat in 0..4 { stage.join(seat) }

      stage.run_timers_and_compare()
    }

    for turn in turns {
      stages[turn.stage / 2].take_step(turn.step)
      for edit stage in stages { stage.compare() }

      if turn.followed_by is :next_step { continue }
      for edit stage in stages { stage.run_timers_and_compare() }

      if turn.followed_by is not :tick { continue }
      Clock.ms += tick_ms
      for edit stage in stages {
        stage.model.tick()
        stage.run_timers_and_compare()
      }
    }

    for edit stage in stages {
      for seat in 0..4 { stage.ask(seat, :status) }

      stage.run_timers_and_compare()
    }
  }
}

test "goes that come faster than the timer do what the model says" (
  plans: [Plan; 4],
  is_answered: [Bool; 4],
  goes: [CueOrUnknown; 4],
) {
  var stage = Stage { name: "p", model: Model { plans: copy plans[..] } }
  with Shared = broker.new(Map.of_pairs([(Word("p"), sheet.parse(sheet_json(plans)))])) {
    for cue in 0..cue_count {
      stage.take_step(:standby(cue))
      if is_answered[cue] { stage.take_step(:everyone_ready(cue)) }
    }

    for cue in goes {
      // An operator's go is refused, and hurries nothing along.
      for seat in [1, 0] { stage.ask(seat, :go(cue)) }

      stage.compare()
    }

    stage.run_timers_and_compare()
  }
}

test "a show that's paused with follow-ons pending does what the model says" (
  plans: [Plan; 4],
  goes: [CueNumber; 2],
  while_paused: [Step; 2],
  is_answered: [Bool; 4],
  ticks: [Small; 2],
) with Clock = ManualClock {} {
  var stage = Stage { name: "p", model: Model { plans: copy plans[..] } }
  with Shared = broker.new(Map.of_pairs([(Word("p"), sheet.parse(sheet_json(plans)))])) {
    for cue in goes {
      for step in [Step.standby(cue), :everyone_ready(cue), :standby_and_go(cue)] {
        stage.take_step(step)
      }
    }

    stage.let_time_pass(ticks[0], () => Clock.ms += tick_ms)
    stage.ask(0, :pause)
    stage.compare()
    for step in while_paused {
      stage.take_step(step)
      stage.compare()
    }

    for cue in 0..cue_count {
      if is_answered[cue] { stage.take_step(:everyone_ready(cue)) }
    }

    stage.let_time_pass(ticks[1], () => Clock.ms += tick_ms)
    stage.run_timers_and_compare()  // If the manager has fallen silent, they join again next.
    stage.ask(0, :resume)
    stage.let_time_pass(6, () => Clock.ms += tick_ms)
    stage.run_timers_and_compare()
  }
}

// ## Readies that are slow to arrive

type SlowStep =
  | call(CueNumber)  // It's canceled first, if it's on standby.
  | go(CueNumber)
  | jump
  | pause_and_resume
  | send(cue: CueNumber, is_short: Bool)
  | arrive

// A line that's on its way, and the call that its operator was looking at.
data Answer { request: Request, line: Text, call: Int }

fn Stage.deliver(edit self, seat: Int, answer: Answer) {
  is_current = @model.pending.any(pending => pending.call == answer.call)
  broker.handle_line(@name, @clients[seat], protocol.parse_command(answer.line))

  match answer.request {
    :ready(cue, _) => @model.ask(seat, :ready(cue, not is_current))
    else => @model.ask(seat, answer.request)
  }

  // This would show a mistake in the rule for short readies, which the model and the broker share.
  expect is_current or not @model.heard[seat].ends_with("OK\n")
  @compare()
}

test "however slow a ready is, it only counts for the call that its operator was looking at" (
  plans: [Plan; 4],
  steps: List<SlowStep>,
) with Clock = ManualClock {} {
  seat = 1
  for_everyone = plans.map(plan => Plan { ..plan, involves: :both, confirm: false })
  var stage = Stage { name: "p", model: Model { plans: for_everyone } }
  var on_the_way = Deque<Answer>()
  with Shared = broker.new(Map.of_pairs([(Word("p"), sheet.parse(sheet_json(for_everyone)))])) {
    stage.join(seat)
    for cue in 0..cue_count { stage.ask(0, :standby(cue)) }

    for step in steps {
      match step {
        :call(cue) => for request in [Request.cancel(cue), :standby(cue)] { stage.ask(0, request) }
        :go(cue) => for request in [Request.go(cue), :standby(cue)] { stage.ask(0, request) }
        :jump => {
          stage.ask(0, :jump(0))
          for cue in 0..cue_count { stage.ask(0, :standby(cue)) }
        }
        :pause_and_resume => for request in [Request.pause, :resume] { stage.ask(0, request) }
        :send(cue, is_short) => {
          call = stage.model.pending.first_where(pending => pending.cue == cue)?.call else continue
          request: Request = if is_short { :short_ready(cue) } else { :ready(cue, false) }
          on_the_way.push_back(Answer { request, line: stage.model.line_for(request), call })
        }
        :arrive => if on_the_way.pop_front() is some(answer) { stage.deliver(seat, answer) }
      }

      stage.compare()
    }

    while on_the_way.pop_front() is some(answer) { stage.deliver(seat, answer) }
  }
}
