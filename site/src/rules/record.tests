import ../geometry/vector { Vector }
import ./apprentice { new_day, play }
import ./design { Motif }
import ./samples { all_over, finished, finished_in }

fn after_turns(turns: Int) -> Day {
  var day = new_day(:frantic)
  play(edit day, turns)
  day
}

test "a day is read back as it was, and can be played to its end" {
  day = after_turns(each(20, 90, 142, 148, 200, 500))
  patches = json.decode<Record>(json.encode(Record(day))).rebuilt() else panic("it keeps the rules")
  expect patches == day.patches()
  expect Record(day).is_complete() == (day.phase is :finished)

  var resumed = Day.resume(day.pace, patches, Vector(1000.0, 300.0), 2)
  expect resumed.has_begun()
  play(edit resumed, 500)
  expect resumed.phase is :finished
}

test "a record that breaks a rule is refused" {
  var record = Record(after_turns(40))
  edit first = record.patches[0]
  match each(0..6) {
    0 => first.tiles.push(copy first.tiles[0])
    1 => first.tiles[0].footprint.corners.reverse()
    2 => first.tiles[0].footprint.corners.clear()
    3 => first.wet_ms = 40_001
    4 => record.patches.swap(0, 1)
    else => record.patches.truncate(3)
  }

  expect record.rebuilt() is none
}

test "a day in any motif has its design in every stretch, and is read back with it" {
  set_time_limit(2m)
  design = all_over(:coral, Motif.all[each(1..5)], :cobalt)
  var day = Day(:frantic, Vector(1050.0, 280.0), 1, design: design)
  expect day.tarp.shards.all(it => it.piece.plate.glaze is :coral | :cobalt)
  play(edit day, 500)
  expect day.phase is :finished and day.patches().map(it => it.plot.design) == design
  expect day.patches().all(it => it.true_to_color() > 0.2)
  expect json.decode<Record>(json.encode(Record(day))).rebuilt() == day.patches()
}

test "a record with no design is Classic, but one with a damaged design can't be read" {
  record = finished_in(all_over(:coral, :sun, :cobalt))
  text = `{"pace":"steady","patches":` + json.encode(record.patches)
  expect json.try_decode<Record>(text + "}") == finished(12)
  expect json.try_decode<Record>("{text},\"design\":{json.encode(record.design)}}") == record

  rest = json.encode(record.design[1..])[1..]
  damaged: Text = each(
    "null",
    "[]",
    `"classic"`,
    "[" + rest,
    "[null," + rest,
    `[{"ground_glaze":"plum","motif":"moon","motif_glaze":"green"},` + rest,
    `[{"ground_glaze":"mud","motif":"sun","motif_glaze":"green"},` + rest,
    `[{"ground_glaze":"plum","motif":"sun","motif_glaze":"plum"},` + rest,
    `[{"ground_glaze":"plum","motif_glaze":"green"},` + rest,
  )

  expect json.try_decode<Record>("{text},\"design\":{damaged}}") is none
}
