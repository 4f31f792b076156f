import ./samples { all_over }

test "the kerbs cover all that's outside a plot, and nothing inside it" (x: u16, y: u16) {
  point = Vector(F64(x % 4001) - 400.5, F64(y % 601) - 100.0)
  depth = half_height - (point.y - spine(point.x)).abs()
  for number in 0..plot_count {
    is_covered = Plot(number).kerbs.any(kerb => kerb.polygon().contains(point))
    is_alongside = (point.x / plot_width).floor() == F64(number)

    // The straight runs stray from the curve by less than a unit.
    if not is_alongside or depth < -1.0 { expect is_covered }
    if is_alongside and depth > 1.0 { expect not is_covered }
  }
}

test "every plot has the same area, and two colors" {
  plot = Plot(each(0..plot_count))
  expect plot.rim.area().is_near(260.0 * 144.0, 1e-6)
  expect plot.design.ground_glaze != plot.design.motif_glaze
}

// How far inside a motif a point is, and negative outside it. This goes by the table of motifs in
// README.md, and shares no code with their shapes, so that one slip can't change both.
fn depth_in(motif: Motif, point: Vector, middle: Vector) -> F64 {
  (across, drop) = (point.x - middle.x, point.y - spine(point.x))
  match motif {
    :diamond => panic("only the diamond's area is tested, below")
    :sun => 60.0 - point.distance_to(middle)
    :ribbon => 24.0 - drop.abs()
    :checks => max(min(-across, -drop), min(across, drop))
    :plain => -100.0
  }
}

test "each motif is where it's meant to be, in every plot, and the rest is ground" {
  motif = each(Motif.sun, :ribbon, :checks, :plain)
  for number in 0..plot_count {
    plot = Plot(number, design: all_over(:coral, motif, :cobalt))
    for i in 0..26 * 14 {
      x = plot.middle.x + 10.0 * F64(i % 26) - 125.0
      point = Vector(x, spine(x) + 10.0 * F64(i / 26) - 65.0)
      speck = Polygon.box(-0.5, -0.5, 0.5, 0.5).moved(point)
      depth = depth_in(motif, point, plot.middle)
      if depth.abs() < 1.5 { continue }
      expect plot.area_in_color(speck, :coral).is_near(if depth > 0.0 { 1.0 } else { 0.0 }, 1e-6)
      expect plot.area_in_color(speck, :cobalt).is_near(if depth > 0.0 { 0.0 } else { 1.0 }, 1e-6)
      expect plot.area_in_color(speck, :plum) == 0.0
    }
  }
}

test "each motif has its share of a plot" {
  (motif, area) = each(
    (Motif.diamond, 176.0 * 72.0),
    (:sun, 11_310.0),
    (:ribbon, 260.0 * 48.0),
    (:checks, 260.0 * 72.0),
    (:plain, 0.0),
  )

  for number in 0..plot_count {
    plot = Plot(number, design: all_over(:coral, motif, :cobalt))
    expect plot.area_in_color(plot.rim, :coral).is_near(area, 0.003 * area)
  }
}
