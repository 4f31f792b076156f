test "every patch and the whole tarp are in view, in any window" (width: u16, height: u16) {
  layout = Layout(Vector(F64(width) + 1.0, F64(height) + 1.0))
  corner = layout.tarp_origin + layout.tarp_size
  expect corner.x < layout.size.x and corner.y < layout.size.y
  for setter in 0..crew_size {
    station = layout.station(setter)
    expect plot_width / 2.0 <= station.x <= layout.size.x - plot_width / 2.0
    expect 200.0 < station.y < layout.tarp_origin.y - 150.0
  }
}

test "a phone that's held upright gets two rows" {
  expect Layout(Vector(390.0, 750.0)).rows.size == 2
  expect Layout(Vector(750.0, 390.0)).rows.size == 1
}
