test "the kerbs cover all that's outside a plot, and nothing inside it" (x: u16, y: u16) {
  point = Vector(F64(x % 4001) - 400.5, F64(y % 601) - 100.0)
  depth = half_height - (point.y - spine(point.x)).abs()
  for number in 0..plot_count {
    is_covered = Plot(number).kerbs.any(kerb => kerb.polygon().contains(point))
    is_alongside = (point.x / plot_width).floor() == F64(number)

    // The straight runs stray from the curve by less than a unit.
    if not is_alongside or depth < -1.0 { expect is_covered }
    if is_alongside and depth > 1.0 { expect not is_covered }
  }
}

test "every plot has the same area, and two colors" {
  plot = Plot(each(0..plot_count))
  expect plot.rim.area().is_near(260.0 * 144.0, 1e-6)
  expect plot.ground_glaze != plot.diamond_glaze
}
