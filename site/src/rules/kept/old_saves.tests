import ../samples { finished, hard_record }

test "the serpents in the two old slots come in their order, and each only once" {
  last = Kept { record: finished(1) }
  expect summary(serpents_in_old_slots(last, last)) == [(0, 1)]
  expect summary(serpents_in_old_slots(Kept { record: hard_record(1, 2) }, last)) == [(-2, 1)]
  expect summary(serpents_in_old_slots(Kept { serpent: 3, numberless: finished(1) }, last))
    == [(2, 1)]
  expect summary(
    serpents_in_old_slots(Kept { serpent: 3, record: finished(3), numberless: finished(2) }, last)
  ) == [(-2, 1), (2, 2), (3, 3)]
}

test "a numberless serpent isn't kept twice if an old slot has it too" {
  older = serpents_in_old_slots(Kept { serpent: 1, record: finished(1) }, Kept())
  shards = each(1, 2)
  var kept = Kept { serpent: 5, numberless: finished(shards) }
  kept.settle(Cabinet {}, older)
  expect summary(kept.finished()) == if shards == 1 { [] } else { [(4, 2)] }
}

test "two serpents that are just alike are both kept" {
  var kept = Kept { serpent: 1, record: finished(0), numberless: finished(0) }
  kept.settle(Cabinet {}, Map())
  expect summary(kept.finished()) == [(0, 0), (1, 0)]
}
