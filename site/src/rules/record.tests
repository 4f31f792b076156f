import ../geometry/vector { Vector }
import ./apprentice { new_day, play }

fn after_turns(turns: Int) -> Day {
  var day = new_day(:frantic)
  play(edit day, turns)
  day
}

test "a day is read back as it was, and can be played to its end" {
  day = after_turns(each(20, 90, 142, 148, 200, 500))
  patches = json.decode<Record>(json.encode(Record(day))).rebuilt() else panic("it keeps the rules")
  expect patches == day.patches()
  expect Record(day).is_complete() == (day.phase is :finished)

  var resumed = Day.resume(day.pace, patches, Vector(1000.0, 300.0), 2)
  expect resumed.has_begun()
  play(edit resumed, 500)
  expect resumed.phase is :finished
}

test "a record that breaks a rule is refused" {
  var record = Record(after_turns(40))
  edit first = record.patches[0]
  match each(0..6) {
    0 => first.tiles.push(copy first.tiles[0])
    1 => first.tiles[0].footprint.corners.reverse()
    2 => first.tiles[0].footprint.corners.clear()
    3 => first.wet_ms = 40_001
    4 => record.patches.swap(0, 1)
    else => record.patches.truncate(3)
  }

  expect record.rebuilt() is none
}
