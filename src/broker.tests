// Each standby and go is about 200 bytes a setting to the scenery department.
fn wide_sheet(setting_count: Size = 100) -> Sheet {
  settings =
    Map.of(List.filled_by(setting_count, i => i), i => (Word("line-{i}"), Word("x".repeat(200))))
  changes = Map.of_pairs([(Word("scenery"), settings)])
  cues: List<sheet.Cue> = [
    sheet.Cue { name: "wide", changes },
    sheet.Cue { name: "lead", changes, follow_ons: Map.of_pairs([(Word("trap"), 0ms)]) },
    sheet.Cue { name: "trap", changes, needs_confirmation: true },
  ]
  Sheet.new(changes, [sheet.Scene { name: "a", cues }])
}

test "a client that falls too far behind loses its ready at once, and the rest carry on" {
  var broker = Broker {}, tx = Tx.for_test()
  broker.shows.put("p", Show(wide_sheet()))
  manager = broker.join(edit tx, "p", :manager)
  slow = broker.join(edit tx, "p", :operator("scenery"))
  quick = broker.join(edit tx, "p", :operator("scenery"))
  broker.run(edit tx, "p", manager, :standby("trap"))
  broker.run(edit tx, "p", slow, :ready("trap", events.Call(1)))
  for _ in 0..30 {
    broker.run(edit tx, "p", manager, :standby("wide"))
    broker.run(edit tx, "p", manager, :go("wide"))
    expect broker.take_outbox(quick).text.contains("GO wide")
  }

  expect broker.take_outbox(manager).text
    .contains("BOARD trap ready= waiting=scenery\nCREW scenery=1\n")

  // Its task may still read a command before it sees that it was dropped.
  broker.run(edit tx, "p", slow, :ready("trap", events.Call(1)))
  broker.run(edit tx, "p", manager, :go("trap"))
  expect broker.take_outbox(manager).text == "ERR not_ready\n"
  expect broker.take_outbox(slow) == Outbox { text: "BYE too_slow\n", is_last: true }

  broker.leave(edit tx, "p", slow)
  expect not broker.has_output(manager)
}

test "a ready doesn't clear a go that its operator is too far behind to be sent" {
  var broker = Broker {}, tx = Tx.for_test()
  broker.shows.put("p", Show(wide_sheet()))
  manager = broker.join(edit tx, "p", :manager)
  slow = broker.join(edit tx, "p", :operator("scenery"))
  broker.run(edit tx, "p", manager, :standby("lead"))
  broker.run(edit tx, "p", manager, :go("lead"))
  broker.run(edit tx, "p", slow, :ready("trap", events.Call(2)))

  // The go is the very next event after the one that takes the backlog past 1 MB.
  var is_on_standby = false
  while broker.outboxes.at(slow).backlog() <= 1 << 20 {
    broker.run(edit tx, "p", manager, if is_on_standby { :go("wide") } else { :standby("wide") })
    is_on_standby = not is_on_standby
    expect broker.shows.at("p").standbys["trap"].ready.has(slow)
  }

  _ = broker.take_outbox(manager)
  withdrawal = "BOARD trap ready= waiting=scenery\nCREW scenery=0\n"
  is_by_hand = each(true, false)
  if is_by_hand {
    broker.run(edit tx, "p", manager, :go("trap"))
    expect broker.take_outbox(manager).text == "{withdrawal}ERR not_ready\n"
  } else {
    broker.end_countdown(edit tx, "p")
    expect broker.take_outbox(manager).text == "{withdrawal}HELD trap\n"
  }
}

test "a long report doesn't get a client dropped as it joins" {
  var broker = Broker {}, tx = Tx.for_test()
  broker.shows.put("p", Show(wide_sheet(setting_count: 6000)))
  manager = broker.join(edit tx, "p", :manager)
  broker.run(edit tx, "p", manager, :jump("a"))
  latecomer = broker.join(edit tx, "p", :operator("scenery"))
  outbox = broker.take_outbox(latecomer)
  expect not outbox.is_last
  expect outbox.text.size > 1 << 20 and outbox.text.ends_with("\nOK\n")
}

test "a jump's long settings don't get an operator dropped by the next signal" {
  var broker = Broker {}, tx = Tx.for_test()
  broker.shows.put("p", Show(wide_sheet(setting_count: 6000)))
  manager = broker.join(edit tx, "p", :manager)
  operator = broker.join(edit tx, "p", :operator("scenery"))
  broker.run(edit tx, "p", manager, :jump("a"))
  _ = broker.join(edit tx, "p", :operator("scenery"))
  outbox = broker.take_outbox(operator)
  expect not outbox.is_last
  expect outbox.text.size > 1 << 20 and outbox.text.starts_with("OK\nJUMP a\nSETTINGS ")
}

test "no one message, however long, gets an operator dropped" {
  setting_count = each(4000, 4900, 5100, 12_000)  // from under 1 MB to over 2 MB
  long = each(Command.jump("a"), :standby("wide"), :go("trap"), :status)
  var broker = Broker {}, tx = Tx.for_test()
  broker.shows.put("p", Show(wide_sheet(setting_count)))
  manager = broker.join(edit tx, "p", :manager)
  operator = broker.join(edit tx, "p", :operator("scenery"))
  broker.run(edit tx, "p", manager, :standby("trap"))
  broker.run(edit tx, "p", operator, :ready("trap", events.Call(1)))
  _ = broker.take_outbox(operator)

  // It comes between short ones, and then everything looks for slow clients.
  broker.tell(edit tx, operator, "ERR bad_command\n")
  broker.run(edit tx, "p", if long is :status { operator } else { manager }, long)
  broker.tell(edit tx, operator, "ERR bad_command\n".repeat(2000))
  broker.run(edit tx, "p", manager, :go("lead"))
  broker.end_countdown(edit tx, "p")
  _ = broker.join(edit tx, "p", :operator("scenery"))

  outbox = broker.take_outbox(operator)
  expect not outbox.is_last
  expect outbox.text.size > 200 * setting_count
}
