// A real timer always runs a little late, which a simulated one doesn't. These tests choose how
// late it is.

// Cue N sets the wash to N, and starts the cues that are listed for it, after that many ms.
fn show_with(follow_ons: [List<(Int, Int)>], confirmed: Int? = none) -> Show {
  wash = Word("wash")
  cues = List.filled_by(follow_ons.size, number => Cue {
    name: Word("{number}"),
    changes: Map.of_pairs([(Word("lights"), Map.of_pairs([(wash, Word("{number}"))]))]),
    needs_confirmation: confirmed == number,
    follow_ons: Map.of(follow_ons[number], ((cue, ms)) => (Word("{cue}"), Duration.from_ms(ms))),
  })

  departments = Map.of_pairs([(Word("lights"), Map.of_pairs([(wash, Word("off"))]))])
  scenes: List<sheet.Scene> = [
    sheet.Scene { name: "first", cues },
    sheet.Scene { name: "second", cues: [] },
  ]
  Show(Sheet.new(departments, scenes))
}

fn Show.call(edit self, cue: Word, now: MonotonicTime) {
  @stand_by(cue)
  @go(cue, now)
}

// Returns the cues that have gone since the last call.
fn Show.take_goes(edit self) -> List<Text> {
  @take_events().filter_map(event => if event is :go(cue) { Text(cue.name) } else { none })
}

test "follow-ons whose delays add up to the same go in the sheet's order" {
  (first, second) = each((0, 0), (100, 0), (100, 100))
  var show = show_with([[(1, first), (3, first + second)], [(2, second)], [], []])
  var now = Clock.monotonic()
  show.call("0", now)
  while show.next_countdown() is some(next) {
    now = max(now, next.due) + 50us
    show.end_countdown(now)
  }

  expect show.take_goes() == ["0", "1", "2", "3"]

  performed = copy show.settings
  show.jump("second")
  expect show.settings == performed
}

const cue_count = 6
const cue_numbers: List<Int> = List.filled_by(cue_count, cue => cue)

// A cue is started by an earlier one, which `lead` picks. The first cue's plan isn't used.
data Plan { lead: u8, delay_ms: Int where 0 <= it <= 2, lateness_us: u16 }

fn lead_of(plans: [Plan], cue: Int) -> Int { Int(plans[cue].lead) % cue }

// Nothing starts the first `called_by_hand` cues.
fn planned_show(plans: [Plan], called_by_hand: Int) -> Show {
  followers = cue_numbers.filter(cue => cue >= called_by_hand)
  show_with(
    cue_numbers.map(
      lead => followers
        .filter(cue => lead_of(plans, cue) == lead)
        .map(cue => (cue, plans[cue].delay_ms))
    )
  )
}

// How long after the first cue the sheet puts this one.
fn planned_ms(plans: [Plan], cue: Int) -> Int {
  if cue == 0 { 0 } else { planned_ms(plans, lead_of(plans, cue)) + plans[cue].delay_ms }
}

test "however late the timer is, follow-ons keep their order and their full delays" (
  plans: [Plan; cue_count],
) {
  var show = planned_show(plans, called_by_hand: 1)
  var now = Clock.monotonic(), went_at = Map<Text, MonotonicTime>()
  show.call("0", now)
  for plan in plans {
    for cue in show.take_goes() { went_at[cue] = now }

    next = show.next_countdown() else break
    now = max(now, next.due) + Int(plan.lateness_us) * 1us
    show.end_countdown(now)
  }

  expect went_at.keys() == cue_numbers.sorted_by(cue => planned_ms(plans, cue)).map(cue => "{cue}")
  for cue in 1..cue_count {
    gap = went_at["{cue}"] - went_at["{lead_of(plans, cue)}"]
    expect gap >= Duration.from_ms(plans[cue].delay_ms)
  }
}

// Calls cues 0 and 1, and returns the cues that go, each with how long the show had run by then.
// The timer is late before each turn, and the show is then paused for that turn's `pauses`, if any.
fn performance(plans: [Plan], pauses: [u32?]) -> List<(Text, Duration)> {
  var show = planned_show(plans, called_by_hand: 2)
  var now = MonotonicTime.distant_past() + 1h, running_time = 0ms, goes = List<(Text, Duration)>()
  for cue in [Word("1"), "0"] { show.call(cue, now) }

  for turn, plan in plans {
    next = show.next_countdown() else break
    wait = max(next.due - now, 0ms) + Int(plan.lateness_us) * 1us
    now += wait
    running_time += wait
    if pauses[turn] is some(length_us) {
      show.pause(now)
      now += Int(length_us) * 1us
      show.end_countdown(now)
      expect show.next_countdown() is none
      show.resume(now)
    }

    show.end_countdown(now)
    for cue in show.take_goes() { goes.push((cue, running_time)) }
  }

  goes
}

test "apart from the time that they take, pauses make no difference to when follow-ons go" (
  plans: [Plan; cue_count],
  pauses: [u32?; cue_count],
) {
  unpaused = performance(plans, List.filled_by(cue_count, _ => none))
  expect unpaused.size == cue_count
  expect performance(plans, pauses) == unpaused
}

test "follow-ons that were overdue at a pause have 0 left, and go in the order that they fell due" {
  var show = show_with([[(2, 200)], [(3, 100)], [], []])
  start = Clock.monotonic()
  for cue in [Word("0"), "1"] { show.call(cue, start) }

  _ = show.take_events()
  show.pause(start + 1s)
  show.resume(start + 1h)
  expect show.take_events().count(event => event is :follow(_, left) and left == 0ms) == 4
  for _ in 0..2 { show.end_countdown(start + 1h) }

  expect show.take_goes() == ["3", "2"]
}

test "a late sequence doesn't hold up the follow-on of another go" {
  var show = show_with([[(1, 100)], [(2, 5000)], [], [(4, 100)], []])
  start = Clock.monotonic()
  show.call("0", start)
  show.end_countdown(start + 10s)
  show.call("3", start + 10s)
  show.end_countdown(start + 10.1s)
  expect show.take_goes() == ["0", "1", "3", "4"]
}

test "a follow-on that was held begins a sequence of its own" {
  var show = show_with([[(1, 100), (3, 5000)], [(2, 2000)], [], []], confirmed: 1)
  start = Clock.monotonic()
  operator = ClientId(1)
  show.join(operator, :operator("lights"))
  show.call("0", start)
  show.end_countdown(start + 100ms)
  show.mark_ready(operator, "1", show.standbys["1"].call)
  show.go("1", start + 4s)
  show.end_countdown(start + 5s)
  expect show.take_goes() == ["0", "1", "3"]
}

test "a follow-on that the manager calls early begins a sequence of its own" {
  var show = show_with([[(1, 4000), (3, 3000)], [(2, 100)], [], []])
  start = Clock.monotonic()
  show.call("0", start)
  show.go("1", start + 1s)
  show.end_countdown(start + 1.1s)
  expect show.take_goes() == ["0", "1", "2"]
}
