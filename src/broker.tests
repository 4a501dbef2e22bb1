// These tests drive a broker with no connections. Its one production is "p", and its timers only
// run when a test says so, which makes them as late as can be.
import ./pending

// ## Sheets

// Each standby and go is about 200 bytes a setting to the scenery department.
fn wide_sheet(setting_count: Size = 100, delay: Duration = 0ms) -> Sheet {
  settings =
    Map.of(List.filled_by(setting_count, i => i), i => (Word("line-{i}"), Word("x".repeat(200))))
  changes = Map.of_pairs([(Word("scenery"), settings)])
  cues: List<sheet.Cue> = [
    sheet.Cue { name: "wide", changes },
    sheet.Cue { name: "lead", changes, follow_ons: Map.of_pairs([(Word("trap"), delay)]) },
    sheet.Cue { name: "trap", changes, needs_confirmation: true },
  ]
  Sheet.new(changes, [sheet.Scene { name: "a", cues }])
}

// Each cue is listed with those that it starts.
fn follow_on_sheet(starts: [(Str, List<(Str, Duration)>)]) -> Sheet {
  changes = Map.of_pairs([(Word("scenery"), Map<Word, Word>())])
  cues = starts.map(((name, followers)) => sheet.Cue {
    name: Word(name),
    changes,
    follow_ons: Map.of(followers, ((follower, delay)) => (Word(follower), delay)),
  })

  Sheet.new(changes, [sheet.Scene { name: "a", cues }])
}

// ## Driving the broker

fn broker_with(plan: Sheet) -> SharedState<Broker> { new(Map.of_pairs([(Word("p"), plan)])) }

fn join_as(role: Role) -> ClientId {
  shared_state.change(Shared, (broker, tx) => broker.join(edit tx, "p", role))
}

fn join_manager() -> ClientId { join_as(:manager) }

fn join_operator() -> ClientId { join_as(:operator("scenery")) }

fn hear_from(client: ClientId) {
  shared_state.change(Shared, (broker, tx) => broker.hear_from(edit tx, "p", client))
}

// Unlike a line, this doesn't start a heartbeat's time again.
fn ask(client: ClientId, command: Command) { handle_command("p", client, command) }

// Takes one step of a go that has just been read.
fn try_go(manager: ClientId, cue: Word) -> Progress {
  go = shared_state.read(Shared, broker => broker.read_go("p", cue))
  shared_state.change(Shared, (broker, tx) => broker.try_go(edit tx, "p", manager, go))
}

// Sends a go that has to get its answer, whichever that is, with no follow-on ahead of it.
fn go_at_once(manager: ClientId, cue: Word) { expect try_go(manager, cue) == :done }

fn run_timer() {
  shared_state.change(Shared, (broker, tx) => broker.end_countdown(edit tx, "p"))
}

fn tell(client: ClientId, lines: Str) {
  shared_state.change(Shared, (broker, tx) => broker.tell(edit tx, client, lines))
}

fn take_outbox(client: ClientId) -> Outbox {
  shared_state.change(Shared, (broker, _) => broker.take_outbox(client))
}

// Returns what the client has been sent by the time that its last command is answered.
fn answer_to(client: ClientId, requests: [Command]) -> Text {
  for command in requests { ask(client, command) }

  take_outbox(client).text
}

fn trap_standby() -> pending.Standby {
  shared_state.read(Shared, broker => copy broker.shows.at("p").standbys["trap"])
}

// ## Slow clients

test "a client that falls too far behind loses its ready at once, and the rest carry on" {
  with Shared = broker_with(wide_sheet()) {
    manager = join_manager()
    slow = join_operator()
    quick = join_operator()
    ask(manager, :standby("trap"))
    ask(slow, :ready("trap", events.Call(1)))
    for _ in 0..30 {
      ask(manager, :standby("wide"))
      go_at_once(manager, "wide")
      expect take_outbox(quick).text.contains("GO wide")
    }

    expect take_outbox(manager).text.contains("BOARD trap ready= waiting=scenery\nCREW scenery=1\n")

    // Its task may still read a command before it sees that it was dropped.
    ask(slow, :ready("trap", events.Call(1)))
    go_at_once(manager, "trap")
    expect take_outbox(manager).text == "ERR not_ready\n"
    expect take_outbox(slow) == Outbox { text: "BYE too_slow\n", is_dropped: true }

    shared_state.change(Shared, (broker, tx) => broker.leave(edit tx, "p", slow))
    expect not shared_state.read(Shared, broker => broker.has_output(manager))
  }
}

test "a ready doesn't clear a go that its operator is too far behind to be sent" {
  with Shared = broker_with(wide_sheet(delay: 1s)) {
    manager = join_manager()
    slow = join_operator()
    ask(manager, :standby("lead"))
    go_at_once(manager, "lead")
    ask(slow, :ready("trap", events.Call(2)))

    // The go is the very next event after the one that takes the backlog past 1 MB.
    var is_on_standby = false
    while shared_state.read(Shared, broker => broker.outboxes.at(slow).backlog()) <= 1 << 20 {
      if is_on_standby { go_at_once(manager, "wide") } else { ask(manager, :standby("wide")) }
      is_on_standby = not is_on_standby
      expect trap_standby().ready.has(slow)
    }

    _ = take_outbox(manager)
    withdrawal = "BOARD trap ready= waiting=scenery\nCREW scenery=0\n"
    is_by_hand = each(true, false)
    if is_by_hand {
      go_at_once(manager, "trap")
      expect take_outbox(manager).text == "{withdrawal}ERR not_ready\n"
    } else {
      _ = tasks.sleep(1s)
      run_timer()
      expect take_outbox(manager).text == "{withdrawal}HELD trap\n"
    }
  }
}

test "a long report doesn't get a client dropped as it joins" {
  with Shared = broker_with(wide_sheet(setting_count: 6000)) {
    manager = join_manager()
    ask(manager, :jump("a", none))
    latecomer = join_operator()
    outbox = take_outbox(latecomer)
    expect not outbox.is_dropped
    expect outbox.text.size > 1 << 20 and outbox.text.ends_with("\nOK\n")
  }
}

test "a jump's long settings don't get an operator dropped by the next signal" {
  with Shared = broker_with(wide_sheet(setting_count: 6000)) {
    manager = join_manager()
    operator = join_operator()
    ask(manager, :jump("a", none))
    _ = join_operator()
    outbox = take_outbox(operator)
    expect not outbox.is_dropped
    expect outbox.text.size > 1 << 20 and outbox.text.starts_with("OK\nJUMP a\nSETTINGS ")
  }
}

test "no one message, however long, gets an operator dropped" {
  setting_count = each(4000, 4900, 5100, 12_000)  // from under 1 MB to over 2 MB
  long = each(Command.jump("a", none), :standby("wide"), :go("trap"), :status)
  with Shared = broker_with(wide_sheet(setting_count)) {
    manager = join_manager()
    operator = join_operator()
    ask(manager, :standby("trap"))
    ask(operator, :ready("trap", events.Call(1)))
    _ = take_outbox(operator)

    // It comes between short ones, and then everything looks for slow clients.
    tell(operator, "ERR bad_command\n")
    match long {
      :go(cue) => go_at_once(manager, cue)
      :status => ask(operator, long)
      else => ask(manager, long)
    }

    tell(operator, "ERR bad_command\n".repeat(2000))
    go_at_once(manager, "lead")
    run_timer()
    _ = join_operator()

    outbox = take_outbox(operator)
    expect not outbox.is_dropped
    expect outbox.text.size > 200 * setting_count
  }
}

// ## Goes and follow-ons

test "a go waits for what's due in every sequence, in the order that it fell due" {
  plan = follow_on_sheet([("1", [("3", 2s)]), ("2", [("4", 1s)]), ("3", []), ("4", [])])
  with Shared = broker_with(plan) {
    manager = join_manager()
    _ = answer_to(manager, [:standby("1"), :go("1"), :standby("2"), :go("2"), :standby("1")])
    _ = tasks.sleep(2s)
    expect answer_to(manager, [:go("1")]) == "GO 4\nGO 3\nGO 1\nSTANDBY 3 6\nFOLLOW 3 2000\nOK\n"
  }
}

test "a go doesn't repeat a cue that has just gone by itself, even if it's on standby again" {
  with Shared = broker_with(follow_on_sheet([("1", [("2", 2s)]), ("2", [("3", 1s)]), ("3", [])])) {
    manager = join_manager()
    _ = answer_to(manager, [:standby("2"), :go("2"), :standby("1"), :go("1")])
    _ = tasks.sleep(2s)
    expect answer_to(manager, [:go("3")])
      == "GO 3\nGO 2\nSTANDBY 3 5\nFOLLOW 3 1000\nERR not_on_standby\n"
  }
}

test "a go doesn't make a follow-on go early or out of its turn" {
  starts: [(Str, List<(Str, Duration)>)] = [
    ("1", [("2", 1s), ("4", 2s)]),
    ("2", [("3", 1s)]),
    ("3", []),
    ("4", []),
    ("5", []),
  ]
  with Shared = broker_with(follow_on_sheet(starts)) {
    manager = join_manager()
    _ = answer_to(manager, [:standby("1"), :go("1"), :standby("5")])
    _ = tasks.sleep(2s)

    // Cue 2 is a second late, so 3 has time left, and 4 isn't due until 3 has gone.
    expect answer_to(manager, [:go("5")]) == "GO 2\nSTANDBY 3 5\nFOLLOW 3 1000\nGO 5\nOK\n"
    _ = tasks.sleep(1s)
    expect answer_to(manager, [:go("5")]) == "GO 3\nGO 4\nERR not_on_standby\n"
  }
}

test "a go that's waiting for follow-ons is refused by a pause, even one that has ended" {
  is_resumed_at_once = each(true, false)
  cue = each(Word("last"), "19", "unknown")  // Cue 19 isn't on standby until 18 goes.
  names = List.filled_by(20, number => "{number}")
  var starts = List<(Str, List<(Str, Duration)>)>()
  for at, name in names {
    starts.push((name, if names.get(at + 1) is some(next) { [(next, 0ms)] } else { [] }))
  }

  starts.push(("last", []))
  with Shared = broker_with(follow_on_sheet(starts)) {
    (manager, deputy) = (join_manager(), join_manager())
    _ = answer_to(manager, [:standby("last"), :standby("0"), :go("0")])
    tasks.all(
      () => {
        lines = answer_to(manager, [:go(cue)])
        expect lines.starts_with("GO 1\n") and lines.ends_with("\nERR paused\n")
        expect lines.cut_text("PAUSED\n").1 is some(later) and not later.contains("GO ")
      },
      () => {
        for _ in 0..5 { _ = tasks.sleep(0ms) }

        ask(deputy, :pause)
        if is_resumed_at_once { ask(deputy, :resume) }
      },
    )

    if not is_resumed_at_once { ask(deputy, :resume) }
    goes =
      answer_to(deputy, [:go("last")]).lines().filter_map(line => copy try line.strip_prefix("GO "))
    expect goes == names + ["last"]
  }
}

// ## Heartbeats

// The operator is ready for the trap, and has a heartbeat of one second.
fn join_ready_operator(manager: ClientId) -> ClientId {
  operator = join_operator()
  ask(operator, :heartbeat(1s))
  ask(operator, :ready("trap", trap_standby().call))
  for client in [manager, operator] { _ = take_outbox(client) }

  operator
}

test "a ready ends with its heartbeat's time, even if the timer hasn't noticed" {
  (silence, is_in_time) = each((999ms, true), (1s, false), (1h, false))
  is_by_hand = each(true, false)
  with Shared = broker_with(wide_sheet(1, delay: if is_by_hand { 2h } else { 900ms })) {
    manager = join_manager()
    ask(manager, :standby("lead"))
    go_at_once(manager, "lead")
    operator = join_ready_operator(manager)

    _ = tasks.sleep(silence)
    if is_by_hand {
      go_at_once(manager, "trap")
    } else if each(true, false) {
      run_timer()
    } else {
      expect try_go(manager, "wide") == :postponed
    }

    withdrawal = "BOARD trap ready= waiting=scenery\nCREW scenery=0\n"
    expect take_outbox(manager).text == match (is_in_time, is_by_hand) {
      (true, true) => "GO trap\nOK\n"
      (true, false) => "GO trap\n"
      (false, true) => "{withdrawal}ERR not_ready\n"
      (false, false) => "{withdrawal}HELD trap\n"
    }

    expect take_outbox(operator).is_dropped == not is_in_time
  }
}

test "a line that's read too late doesn't save a console, and a colleague's ready still counts" {
  with Shared = broker_with(wide_sheet(1)) {
    manager = join_manager()
    ask(manager, :standby("trap"))
    late = join_ready_operator(manager)
    prompt = join_ready_operator(manager)

    _ = tasks.sleep(999ms)
    hear_from(prompt)
    _ = tasks.sleep(1ms)
    hear_from(late)
    ask(late, :heartbeat(60s))
    expect take_outbox(late) == Outbox { text: "BYE silent\n", is_dropped: true }

    go_at_once(manager, "trap")
    expect take_outbox(manager).text
      == "BOARD trap ready=scenery waiting=\nCREW scenery=1\nGO trap\nOK\n"
  }
}

test "a manager isn't silent while their go waits for follow-ons" {
  with Shared = broker_with(wide_sheet(1)) {
    manager = join_manager()
    for command in [Command.heartbeat(500ms), :standby("wide"), :standby("lead")] {
      ask(manager, command)
    }

    go_at_once(manager, "lead")
    _ = tasks.sleep(400ms)
    expect try_go(manager, "wide") == :postponed
    _ = tasks.sleep(400ms)
    go_at_once(manager, "wide")
    expect take_outbox(manager).text.ends_with("HELD trap\nGO wide\nOK\n")
  }
}
