// Each standby and go is about 200 bytes a setting to the scenery department.
fn wide_sheet(setting_count: Size = 100, delay: Duration = 0ms) -> Sheet {
  settings =
    Map.of(List.filled_by(setting_count, i => i), i => (Word("line-{i}"), Word("x".repeat(200))))
  changes = Map.of_pairs([(Word("scenery"), settings)])
  cues: List<sheet.Cue> = [
    sheet.Cue { name: "wide", changes },
    sheet.Cue { name: "lead", changes, follow_ons: Map.of_pairs([(Word("trap"), delay)]) },
    sheet.Cue { name: "trap", changes, needs_confirmation: true },
  ]
  Sheet.new(changes, [sheet.Scene { name: "a", cues }])
}

fn Broker.ask(edit self, edit tx: Tx, client: ClientId, command: Command) {
  if command is :go(cue) {
    expect @try_go(edit tx, "p", client, @read_go("p", cue)) == :done
  } else {
    @run_now(edit tx, "p", client, command)
  }
}

test "a client that falls too far behind loses its ready at once, and the rest carry on" {
  var broker = Broker {}, tx = Tx.for_test()
  broker.shows.put("p", Show(wide_sheet()))
  manager = broker.join(edit tx, "p", :manager)
  slow = broker.join(edit tx, "p", :operator("scenery"))
  quick = broker.join(edit tx, "p", :operator("scenery"))
  broker.ask(edit tx, manager, :standby("trap"))
  broker.ask(edit tx, slow, :ready("trap", events.Call(1)))
  for _ in 0..30 {
    broker.ask(edit tx, manager, :standby("wide"))
    broker.ask(edit tx, manager, :go("wide"))
    expect broker.take_outbox(quick).text.contains("GO wide")
  }

  expect broker.take_outbox(manager).text
    .contains("BOARD trap ready= waiting=scenery\nCREW scenery=1\n")

  // Its task may still read a command before it sees that it was dropped.
  broker.ask(edit tx, slow, :ready("trap", events.Call(1)))
  broker.ask(edit tx, manager, :go("trap"))
  expect broker.take_outbox(manager).text == "ERR not_ready\n"
  expect broker.take_outbox(slow) == Outbox { text: "BYE too_slow\n", is_dropped: true }

  broker.leave(edit tx, "p", slow)
  expect not broker.has_output(manager)
}

test "a ready doesn't clear a go that its operator is too far behind to be sent" {
  var broker = Broker {}, tx = Tx.for_test()
  broker.shows.put("p", Show(wide_sheet(delay: 1s)))
  manager = broker.join(edit tx, "p", :manager)
  slow = broker.join(edit tx, "p", :operator("scenery"))
  broker.ask(edit tx, manager, :standby("lead"))
  broker.ask(edit tx, manager, :go("lead"))
  broker.ask(edit tx, slow, :ready("trap", events.Call(2)))

  // The go is the very next event after the one that takes the backlog past 1 MB.
  var is_on_standby = false
  while broker.outboxes.at(slow).backlog() <= 1 << 20 {
    broker.ask(edit tx, manager, if is_on_standby { :go("wide") } else { :standby("wide") })
    is_on_standby = not is_on_standby
    expect broker.shows.at("p").standbys["trap"].ready.has(slow)
  }

  _ = broker.take_outbox(manager)
  withdrawal = "BOARD trap ready= waiting=scenery\nCREW scenery=0\n"
  is_by_hand = each(true, false)
  if is_by_hand {
    broker.ask(edit tx, manager, :go("trap"))
    expect broker.take_outbox(manager).text == "{withdrawal}ERR not_ready\n"
  } else {
    _ = tasks.sleep(1s)
    broker.end_countdown(edit tx, "p")
    expect broker.take_outbox(manager).text == "{withdrawal}HELD trap\n"
  }
}

test "a long report doesn't get a client dropped as it joins" {
  var broker = Broker {}, tx = Tx.for_test()
  broker.shows.put("p", Show(wide_sheet(setting_count: 6000)))
  manager = broker.join(edit tx, "p", :manager)
  broker.ask(edit tx, manager, :jump("a", none))
  latecomer = broker.join(edit tx, "p", :operator("scenery"))
  outbox = broker.take_outbox(latecomer)
  expect not outbox.is_dropped
  expect outbox.text.size > 1 << 20 and outbox.text.ends_with("\nOK\n")
}

test "a jump's long settings don't get an operator dropped by the next signal" {
  var broker = Broker {}, tx = Tx.for_test()
  broker.shows.put("p", Show(wide_sheet(setting_count: 6000)))
  manager = broker.join(edit tx, "p", :manager)
  operator = broker.join(edit tx, "p", :operator("scenery"))
  broker.ask(edit tx, manager, :jump("a", none))
  _ = broker.join(edit tx, "p", :operator("scenery"))
  outbox = broker.take_outbox(operator)
  expect not outbox.is_dropped
  expect outbox.text.size > 1 << 20 and outbox.text.starts_with("OK\nJUMP a\nSETTINGS ")
}

test "no one message, however long, gets an operator dropped" {
  setting_count = each(4000, 4900, 5100, 12_000)  // from under 1 MB to over 2 MB
  long = each(Command.jump("a", none), :standby("wide"), :go("trap"), :status)
  var broker = Broker {}, tx = Tx.for_test()
  broker.shows.put("p", Show(wide_sheet(setting_count)))
  manager = broker.join(edit tx, "p", :manager)
  operator = broker.join(edit tx, "p", :operator("scenery"))
  broker.ask(edit tx, manager, :standby("trap"))
  broker.ask(edit tx, operator, :ready("trap", events.Call(1)))
  _ = broker.take_outbox(operator)

  // It comes between short ones, and then everything looks for slow clients.
  broker.tell(edit tx, operator, "ERR bad_command\n")
  broker.ask(edit tx, if long is :status { operator } else { manager }, long)
  broker.tell(edit tx, operator, "ERR bad_command\n".repeat(2000))
  broker.ask(edit tx, manager, :go("lead"))
  broker.end_countdown(edit tx, "p")
  _ = broker.join(edit tx, "p", :operator("scenery"))

  outbox = broker.take_outbox(operator)
  expect not outbox.is_dropped
  expect outbox.text.size > 200 * setting_count
}

// ## Goes and follow-ons

// No timer runs in these tests, so it's as late as can be.

// Each cue is listed with those that it starts.
fn broker_with(starts: [(Str, List<(Str, Duration)>)]) -> SharedState<Broker> {
  changes = Map.of_pairs([(Word("scenery"), Map<Word, Word>())])
  cues = starts.map(((name, followers)) => sheet.Cue {
    name: Word(name),
    changes,
    follow_ons: Map.of(followers, ((follower, delay)) => (Word(follower), delay)),
  })

  new(Map.of_pairs([(Word("p"), Sheet.new(changes, [sheet.Scene { name: "a", cues }]))]))
}

fn join_manager() -> ClientId {
  shared_state.change(Shared, (broker, tx) => broker.join(edit tx, "p", :manager))
}

// Returns what the client has been sent by the time that its last command is answered.
fn answer_to(client: ClientId, requests: [Command]) -> Text {
  for command in requests { handle_command("p", client, command) }

  shared_state.change(Shared, (broker, _) => broker.take_outbox(client)).text
}

test "a go waits for what's due in every sequence, in the order that it fell due" {
  with Shared = broker_with([("1", [("3", 2s)]), ("2", [("4", 1s)]), ("3", []), ("4", [])]) {
    manager = join_manager()
    _ = answer_to(manager, [:standby("1"), :go("1"), :standby("2"), :go("2"), :standby("1")])
    _ = tasks.sleep(2s)
    expect answer_to(manager, [:go("1")]) == "GO 4\nGO 3\nGO 1\nSTANDBY 3 6\nFOLLOW 3 2000\nOK\n"
  }
}

test "a go doesn't repeat a cue that has just gone by itself, even if it's on standby again" {
  with Shared = broker_with([("1", [("2", 2s)]), ("2", [("3", 1s)]), ("3", [])]) {
    manager = join_manager()
    _ = answer_to(manager, [:standby("2"), :go("2"), :standby("1"), :go("1")])
    _ = tasks.sleep(2s)
    expect answer_to(manager, [:go("3")])
      == "GO 3\nGO 2\nSTANDBY 3 5\nFOLLOW 3 1000\nERR not_on_standby\n"
  }
}

test "a go doesn't make a follow-on go early or out of its turn" {
  starts: [(Str, List<(Str, Duration)>)] = [
    ("1", [("2", 1s), ("4", 2s)]),
    ("2", [("3", 1s)]),
    ("3", []),
    ("4", []),
    ("5", []),
  ]
  with Shared = broker_with(starts) {
    manager = join_manager()
    _ = answer_to(manager, [:standby("1"), :go("1"), :standby("5")])
    _ = tasks.sleep(2s)

    // Cue 2 is a second late, so 3 has time left, and 4 isn't due until 3 has gone.
    expect answer_to(manager, [:go("5")]) == "GO 2\nSTANDBY 3 5\nFOLLOW 3 1000\nGO 5\nOK\n"
    _ = tasks.sleep(1s)
    expect answer_to(manager, [:go("5")]) == "GO 3\nGO 4\nERR not_on_standby\n"
  }
}

test "a go that's waiting for follow-ons is refused by a pause, even one that has ended" {
  is_resumed_at_once = each(true, false)
  cue = each(Word("last"), "19", "unknown")  // Cue 19 isn't on standby until 18 goes.
  names = List.filled_by(20, number => "{number}")
  var starts = List<(Str, List<(Str, Duration)>)>()
  for at, name in names {
    starts.push((name, if names.get(at + 1) is some(next) { [(next, 0ms)] } else { [] }))
  }

  starts.push(("last", []))
  with Shared = broker_with(starts) {
    (manager, deputy) = (join_manager(), join_manager())
    _ = answer_to(manager, [:standby("last"), :standby("0"), :go("0")])
    tasks.all(
      () => {
        lines = answer_to(manager, [:go(cue)])
        expect lines.starts_with("GO 1\n") and lines.ends_with("\nERR paused\n")
        expect lines.cut_text("PAUSED\n").1 is some(later) and not later.contains("GO ")
      },
      () => {
        for _ in 0..5 { _ = tasks.sleep(0ms) }

        handle_command("p", deputy, :pause)
        if is_resumed_at_once { handle_command("p", deputy, :resume) }
      },
    )

    if not is_resumed_at_once { handle_command("p", deputy, :resume) }
    goes =
      answer_to(deputy, [:go("last")]).lines().filter_map(line => copy try line.strip_prefix("GO "))
    expect goes == names + ["last"]
  }
}

// ## Heartbeats

// The operator is ready for the trap, and has a heartbeat of one second.
fn Broker.join_ready_operator(edit self, edit tx: Tx, manager: ClientId) -> ClientId {
  operator = @join(edit tx, "p", :operator("scenery"))
  @ask(edit tx, operator, :heartbeat(1s))
  @ask(edit tx, operator, :ready("trap", @shows.at("p").standbys["trap"].call))
  for client in [manager, operator] { _ = @take_outbox(client) }

  operator
}

test "a ready ends with its heartbeat's time, even if the timer hasn't noticed" {
  (silence, is_in_time) = each((999ms, true), (1s, false), (1h, false))
  is_by_hand = each(true, false)
  var broker = Broker {}, tx = Tx.for_test()
  broker.shows.put("p", Show(wide_sheet(1, delay: if is_by_hand { 2h } else { 900ms })))
  manager = broker.join(edit tx, "p", :manager)
  broker.ask(edit tx, manager, :standby("lead"))
  broker.ask(edit tx, manager, :go("lead"))
  operator = broker.join_ready_operator(edit tx, manager)

  _ = tasks.sleep(silence)
  if is_by_hand {
    broker.ask(edit tx, manager, :go("trap"))
  } else if each(true, false) {
    broker.end_countdown(edit tx, "p")
  } else {
    expect broker.try_go(edit tx, "p", manager, broker.read_go("p", "wide")) == :postponed
  }

  withdrawal = "BOARD trap ready= waiting=scenery\nCREW scenery=0\n"
  expect broker.take_outbox(manager).text == match (is_in_time, is_by_hand) {
    (true, true) => "GO trap\nOK\n"
    (true, false) => "GO trap\n"
    (false, true) => "{withdrawal}ERR not_ready\n"
    (false, false) => "{withdrawal}HELD trap\n"
  }

  expect broker.take_outbox(operator).is_dropped == not is_in_time
}

test "a line that's read too late doesn't save a console, and a colleague's ready still counts" {
  var broker = Broker {}, tx = Tx.for_test()
  broker.shows.put("p", Show(wide_sheet(1)))
  manager = broker.join(edit tx, "p", :manager)
  broker.ask(edit tx, manager, :standby("trap"))
  late = broker.join_ready_operator(edit tx, manager)
  prompt = broker.join_ready_operator(edit tx, manager)

  _ = tasks.sleep(999ms)
  broker.hear_from(edit tx, "p", prompt)
  _ = tasks.sleep(1ms)
  broker.hear_from(edit tx, "p", late)
  broker.ask(edit tx, late, :heartbeat(60s))
  expect broker.take_outbox(late) == Outbox { text: "BYE silent\n", is_dropped: true }

  broker.ask(edit tx, manager, :go("trap"))
  expect broker.take_outbox(manager).text
    == "BOARD trap ready=scenery waiting=\nCREW scenery=1\nGO trap\nOK\n"
}

test "a manager isn't silent while their go waits for follow-ons" {
  var broker = Broker {}, tx = Tx.for_test()
  broker.shows.put("p", Show(wide_sheet(1)))
  manager = broker.join(edit tx, "p", :manager)
  for command in [Command.heartbeat(500ms), :standby("wide"), :standby("lead"), :go("lead")] {
    broker.ask(edit tx, manager, command)
  }

  _ = tasks.sleep(400ms)
  expect broker.try_go(edit tx, "p", manager, broker.read_go("p", "wide")) == :postponed
  _ = tasks.sleep(400ms)
  broker.ask(edit tx, manager, :go("wide"))
  expect broker.take_outbox(manager).text.ends_with("HELD trap\nGO wide\nOK\n")
}
