test "every patch and the whole tarp are in view, in any window" (width: u16, height: u16) {
  layout = Layout(Vector(F64(width) + 1.0, F64(height) + 1.0))
  corner = layout.tarp_origin + layout.tarp_size
  expect corner.x < layout.size.x and corner.y < layout.size.y
  for setter in 0..crew_size {
    station = layout.station(setter)
    expect plot_width / 2.0 <= station.x <= layout.size.x - plot_width / 2.0
    expect 200.0 < station.y < layout.tarp_origin.y - 150.0
  }
}

test "a phone that's held upright gets two rows" {
  expect Layout(Vector(390.0, 750.0)).rows.size == 2
  expect Layout(Vector(750.0, 390.0)).rows.size == 1
}

test "a shard that's let go over a patch goes to its setter, however it was moving" {
  layout = Layout(each(least_wide, least_tall))
  flick: Vector? = each(none, Vector(-3.0, -1.0), Vector(0.0, 1.0))
  for setter in 0..crew_size {
    expect layout.catcher(layout.station(setter) + Vector(125.0, 80.0), flick) == setter
  }
}

test "a shard that's let go over the tarp stays there, unless it's flicked at someone" {
  layout = Layout(least_wide)
  below_third = layout.station(2) + Vector(0.0, 300.0)
  flicks: List<Vector?> = [none, Vector(1.0, -0.1), Vector(0.0, 1.0)]
  expect flicks.all(flick => layout.catcher(below_third, flick) is none)
  for setter, x in [-1.8, -0.8, 0.1, 0.9] {
    expect layout.catcher(below_third, Vector(x, -1.0)) == setter
  }
}
