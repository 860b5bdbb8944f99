import ./samples { sample_berth, sample_hull }

test "the blocks stop exactly the leeway short of each fitting" {
  blocks = sample_berth().blocks
  var gaps = List<(Length, Length)>()
  for i in 1..blocks.size {
    gap = (blocks[i - 1].fore_edge() / millimeter, blocks[i].aft_edge() / millimeter)
    if gap.1 - gap.0 > 2000 { gaps.push(gap) }
  }

  expect gaps == [(-15_800, -12_200), (1250, 4750)]
}

test "the blocks are packed up to follow the keel" {
  blocks = sample_berth().blocks
  expect blocks
    .filter(block => block.at.abs() <= 7500 * millimeter)
    .all(block => block.top == 1_700_000)

  // This block is 4.25 m along the rise, which is 1 in 11.
  expect blocks.has(Block { at: -11_750_000, top: 1_700_000 + 386_363 })
}

test "blocks never overlap, wherever the fittings are" (places: List<i8>, extra_leeway: u8) {
  fittings = places.map(place => Fitting { kind: :thruster, at: Int(place) * 110 * millimeter })
  leeway = Leeway.of((500 + 10 * Int(extra_leeway)) * millimeter) else panic("too little leeway")
  blocks = Berth(Hull { ..sample_hull(), fittings }, leeway).blocks
  for i in 1..blocks.size { expect blocks[i - 1].fore_edge() < blocks[i].aft_edge() }
}
