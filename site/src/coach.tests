import random
import ./geometry/vector { Vector }
import ./rules/plate { Pattern, Plate }
import ./rules/tarp { Tarp }

test "the advice says how to snap a shard just when that would break it" {
  var tarp = Tarp(Vector(1000.0, 300.0)), rng = random.new(1), id = 0
  tarp.unload([Plate { glaze: :plum, pattern: Pattern.all[each(0..6)] }], edit rng)
  tarp.advance(1000)
  while tarp.shard(id) is some(shard) {
    breaks = tarp.snap(id, edit rng) is not none
    id += 1
    if shard.piece.is_whole() { continue }
    expect [about_chosen(shard), about_hovered(shard)].all(it => it.contains("snap it") == breaks)
  }
}
