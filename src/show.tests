// A real timer always runs a little late, which a simulated one doesn't. These tests choose how
// late it is.

// Cue N sets the wash to N, and starts the cues that are listed for it, after that many ms.
fn show_with(follow_ons: [List<(Int, Int)>]) -> Show {
  wash = Word("wash")
  cues = List.filled_by(follow_ons.size, number => Cue {
    name: Word("{number}"),
    changes: Map.of_pairs([(Word("lights"), Map.of_pairs([(wash, Word("{number}"))]))]),
    follow_ons: Map.of(follow_ons[number], ((cue, ms)) => (Word("{cue}"), Duration.from_ms(ms))),
  })

  departments = Map.of_pairs([(Word("lights"), Map.of_pairs([(wash, Word("off"))]))])
  scenes: List<sheet.Scene> = [
    sheet.Scene { name: "first", cues },
    sheet.Scene { name: "second", cues: [] },
  ]
  Show(Sheet.new(departments, scenes))
}

fn Show.call(edit self, cue: Word, now: MonotonicTime) {
  @stand_by(cue)
  @go(cue, now)
}

// Returns the cues that have gone since the last call.
fn Show.take_goes(edit self) -> List<Text> {
  @take_events().filter_map(event => if event is :go(cue) { Text(cue.name) } else { none })
}

test "follow-ons whose delays add up to the same go in the sheet's order" {
  (first, second) = each((0, 0), (100, 0), (100, 100))
  var show = show_with([[(1, first), (3, first + second)], [(2, second)], [], []])
  var now = Clock.monotonic()
  show.call("0", now)
  while show.next_countdown() is some(next) {
    now = max(now, next.due) + 50us
    show.end_countdown(now)
  }

  expect show.take_goes() == ["0", "1", "2", "3"]

  performed = copy show.settings
  show.jump("second")
  expect show.settings == performed
}
