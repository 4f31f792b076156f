import json
import ./samples { finished, hard_record, shard_count }

// Each is given as its number, and how many shards it has.
fn serpents(sizes: [(Int, Int)]) -> Serpents {
  Map.of(sizes, ((number, shards)) => (number, finished(shards)))
}

test "the serpents are in the order of their numbers, once each, without those that were removed" {
  cabinet = Cabinet { filed: serpents([(10, 1), (9, 2), (4, 3)]), removed: Set.of([4, 5]) }
  in_saves = serpents([(11, 4), (9, 5), (5, 6), (-1, 7)])
  expect cabinet.numbers(in_saves) == [-1, 9, 10, 11]
  expect [-1, 9, 10, 11].filter_map(it => cabinet.find(it, in_saves)).map(it => shard_count(it))
    == [7, 2, 1, 4]
}

test "only a whole serpent that keeps the rules is read as a finished one" {
  var record = hard_record(3, 2)
  expect json.try_decode<Finished>(json.encode(record)) == finished(2)
  match each(0..3) {
    0 => record.patches[0].tiles.push(copy record.patches[0].tiles[0])
    1 => record.patches[11].wet_ms = 1
    else => record.patches.truncate(8)
  }

  expect json.try_decode<Finished>(json.encode(record)) is none
}

expect [0, 2, 3, 5, 9].map(wanted => nearest([2, 5, 7], wanted) else -1) == [0, 0, 0, 1, 2]
expect nearest([], 1) is none
