import ./samples { all_over }

fn patch(motif_glaze: Glaze, motif: Motif, ground_glaze: Glaze) -> PatchDesign {
  PatchDesign { ground_glaze, motif, motif_glaze }
}

test "Classic is how every serpent looked before designs" {
  expect classic.all(it => it.motif is :diamond)
  expect classic.map(it => "{it.motif_glaze.name}/{it.ground_glaze.name}").join(" ")
    == "saffron/green coral/turquoise saffron/cobalt coral/turquoise plum/green cobalt/saffron "
      + "turquoise/coral cobalt/saffron green/coral saffron/plum coral/cobalt saffron/plum"
}

test "one part of one patch is changed, unless that takes the other part's glaze" {
  (change, expected) = each(
    (Change.motif(4, :sun), patch(:plum, :sun, :green)),
    (Change.ground_glaze(4, :coral), patch(:plum, :diamond, :coral)),
    (Change.motif_glaze(4, :coral), patch(:coral, :diamond, :green)),
    (Change.ground_glaze(4, :plum), patch(:green, :diamond, :plum)),
    (Change.motif_glaze(4, :green), patch(:green, :diamond, :plum)),
    (Change.ground_glaze(4, :green), patch(:plum, :diamond, :green)),
  )

  expect changed(classic, change, 4) == classic[..4] + [expected] + classic[5..]
  expect changed(classic, change, 8) == classic
}

test "a patch or a whole design is copied to the open patches, and no others" {
  fixed = each(0, 4, 8, 12)
  suns = all_over(:coral, :sun, :plum)
  expect changed(suns, :same_as(classic), fixed) == suns[..fixed] + classic[fixed..]
  expect changed(classic, :use_for_all(1), fixed)
    == classic[..fixed] + List.filled(12 - fixed, patch(:coral, :diamond, :turquoise))
}

test "a surprise gives no patch the ground or the motif of a neighbor, even a fixed one" (
  seed: Int,
) {
  for fixed in [0, 4, 8, 12] {
    design = changed(classic, :surprise(seed), fixed)
    expect design[..fixed] == classic[..fixed]
    for i in max(fixed, 1)..12 {
      expect design[i].ground_glaze != design[i - 1].ground_glaze
      expect design[i].motif != design[i - 1].motif
    }
  }
}

test "a surprise can give any patch any design" {
  designs = List.filled_by(3000, seed => surprise(seed))
  for i in 0..12 { expect Set.of(designs.map(it => it[i])).size == 6 * 5 * 5 }
}
