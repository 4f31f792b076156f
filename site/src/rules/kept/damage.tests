import ../plate { Glaze }
import ../samples { all_over, finished, hard_record }

test "one serpent that can't be read is the only one that a save loses" {
  glazes = [Glaze.cobalt, Glaze.green, Glaze.coral, Glaze.plum]
  whole = Kept {
    serpent: 4,
    record: hard_record(1, 1, glaze: glazes[0]),
    awaiting_file: Map.of([1, 2], it => (it, hard_record(3, it, glaze: glazes[it]))),
    numberless: hard_record(3, 3, glaze: glazes[3]),
  }

  expect read(json.encode(whole)) == whole
  damaged = each(0..4)
  var expected = Kept { ..whole, is_damaged: true }
  match damaged {
    0 => expected.record = none
    3 => expected.numberless = none
    else => expected.awaiting_file.retain((number, _) => number != damaged)
  }

  tile_glaze = `"glaze":` + json.encode(glazes[damaged])
  expect read(json.encode(whole).replace(tile_glaze, `"glaze":"mud"`)) == expected
}

test "a design that's damaged before any break is reported, and loses no other serpent" {
  whole = Kept { serpent: 2, draft: all_over(:coral, :sun, :plum), numberless: finished(1) }
  text = json.encode(whole)
  expect read(text) == whole
  expect read(text.replace("lattice", "mud"))
    == Kept { ..whole, numberless: none, is_damaged: true }
  draft = json.encode(whole.design())
  damaged =
    each(text.replace(`"sun"`, `"moon"`), text.replace(draft, "null"), text.replace(draft, "[]"))
  var kept = read(damaged) else panic("the rest can be read")
  expect kept == Kept { ..whole, draft: none, is_damaged: true }
  kept.settle(cabinet_with(1, 1), Map())
  expect kept.design() == surprise(2)
}

test "a record that breaks the rules doesn't stop new work from being kept" {
  var kept = Kept { record: Record { pace: :frantic, patches: [] } }
  expect kept.keep(kept.day(:steady, tarp_size, 1))
}

test "a save that's older than its serpent's file can't make its mortar wet again" {
  var kept = Kept { serpent: 4, record: hard_record(2, 5) }
  kept.settle(cabinet_with(4, 5), Map())
  expect kept == Kept { serpent: 4, record: finished(5) }
}

test "a save that has lost count goes on after the last serpent that was filed" {
  var kept = Kept { serpent: each(0, 4) }
  kept.settle(cabinet_with(4, 5), Map())
  expect kept == Kept { serpent: 5, draft: surprise(5) }
}
