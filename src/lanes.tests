fn sets_of<planes>(lists: [List<u8>]) -> Sets<planes> {
  var sets = [[u32(0); 16]; planes]
  for lane, masks in lists {
    for mask in masks { sets[mask / 32][lane] |= u32(1) << (mask % 32) }
  }

  sets
}

fn expect_xored<planes>(bytes: [u8], byte: u8, lane: Size) {
  (masks, offset) = (bytes.map(mask => mask % u8(32 * planes)), byte % u8(32 * planes))
  before = List.filled(lane, List<u8>())
  var sets = sets_of<planes>([])
  add_xored(edit sets, sets_of<planes>(before + [masks]), offset)
  expect sets == sets_of<planes>(before + [masks.map(mask => mask ^ offset)])
  expect sizes(sets)[lane] == u32(Set.of(masks).size)
}

test "XORs the masks of a lane, within planes and across them" (masks: List<u8>, offset: u8) {
  lane = each(0, 7, 15)
  expect_xored<1>(masks, offset, lane)
  expect_xored<2>(masks, offset, lane)
  expect_xored<4>(masks, offset, lane)
}

fn expect_listed<planes>(bytes: [u8], byte: u8) {
  masks = Set.of(bytes.map(mask => mask % u8(32 * planes))).keys().sorted()
  start = byte % u8(32 * planes + 1)
  var set = in_lane(sets_of<planes>([masks]), 0)
  if masks.first() is some(least) {
    expect set.least_from(start) == (masks.first_where(mask => mask >= start) else least)
  }

  for i, mask in masks {
    expect set.size() == masks.size - i and set.has(mask) and set.least() == mask
    if i % 2 == 0 { set.remove_least() } else { set.remove(mask) }
    expect not set.has(mask)
  }

  expect set.is_empty()
}

test "goes through the masks of a lane" (masks: List<u8>, start: u8) {
  expect_listed<1>(masks, start)
  expect_listed<2>(masks, start)
  expect_listed<4>(masks, start)
}
