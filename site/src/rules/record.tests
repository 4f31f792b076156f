import ../geometry/vector { Vector }
import ./apprentice { new_day, play }
import ./design { Motif }
import ./samples { all_over, finished, finished_in }

fn after_turns(turns: Int) -> Day {
  var day = new_day(:frantic)
  play(edit day, turns)
  day
}

test "a day is read back as it was, and can be played to its end" {
  day = after_turns(each(20, 90, 142, 148, 200, 500))
  patches = json.decode<Record>(json.encode(Record(day))).rebuilt() else panic("it keeps the rules")
  expect patches == day.patches()
  expect Record(day).is_complete() == (day.phase is :finished)

  var resumed = Day.resume(day.pace, patches, Vector(1000.0, 300.0), 2)
  expect resumed.is_serpent_begun()
  play(edit resumed, 500)
  expect resumed.phase is :finished
}

test "a sprinkled day is read back with its time, which a page from before the can leaves out" {
  var day = after_turns(4)
  day.sprinkle()
  (passed_ms, left_ms, seen_ms) =
    each((0, 53_000, 38_000), (43_000, 10_000, 1), (52_999, 1, 1), (53_000, 0, 0))
  day.advance(passed_ms)
  record = json.decode<Record>(json.encode(Record(day)))
  expect record.is_sprinkled and record.rebuilt() == day.patches()
  expect day.patches()[0].wet_ms == left_ms and record.patches[0].wet_ms == seen_ms
}

test "a clock can only be above its pace's after a sprinkle, and then by 15 seconds at most" {
  (is_sprinkled, most_ms) = each((false, 0), (true, 15_000))
  for added_ms in [most_ms, most_ms + 1] {
    patches = List.filled(4, PatchRecord { tiles: [], wet_ms: 40_000, added_ms })
    record = Record { pace: :frantic, patches, is_stretch_begun: true, is_sprinkled }
    expect (record.rebuilt() is none) == (added_ms > most_ms)
  }
}

test "a record that breaks a rule is refused" {
  var record = Record(after_turns(40))
  edit first = record.patches[0]
  match each(0..6) {
    0 => first.tiles.push(copy first.tiles[0])
    1 => first.tiles[0].footprint.corners.reverse()
    2 => first.tiles[0].footprint.corners.clear()
    3 => first.wet_ms = 40_001
    4 => record.patches.swap(0, 1)
    else => record.patches.truncate(3)
  }

  expect record.rebuilt() is none
}

test "a day in any motif has its design in every stretch, and is read back with it" {
  set_time_limit(2m)
  design = all_over(:coral, Motif.all[each(1..5)], :cobalt)
  var day = Day(:frantic, Vector(1050.0, 280.0), 1, design: design)
  expect day.tarp.shards.all(it => it.piece.plate.glaze is :coral | :cobalt)
  play(edit day, 500)
  expect day.phase is :finished and day.patches().map(it => it.plot.design) == design
  expect day.patches().all(it => it.true_to_color() > 0.2)
  expect json.decode<Record>(json.encode(Record(day))).rebuilt() == day.patches()
}

test "a record with no design is Classic, but one with a damaged design can't be read" {
  record = finished_in(all_over(:coral, :sun, :cobalt))
  text = `{"pace":"steady","patches":` + json.encode(record.patches)
  expect json.try_decode<Record>(text + "}") == finished(12)
  expect json.try_decode<Record>("{text},\"design\":{json.encode(record.design)}}") == record

  rest = json.encode(record.design[1..])[1..]
  damaged: Text = each(
    "null",
    "[]",
    `"classic"`,
    "[" + rest,
    "[null," + rest,
    `[{"ground_glaze":"plum","motif":"moon","motif_glaze":"green"},` + rest,
    `[{"ground_glaze":"mud","motif":"sun","motif_glaze":"green"},` + rest,
    `[{"ground_glaze":"plum","motif":"sun","motif_glaze":"plum"},` + rest,
    `[{"ground_glaze":"plum","motif_glaze":"green"},` + rest,
  )

  expect json.try_decode<Record>("{text},\"design\":{damaged}}") is none
}
