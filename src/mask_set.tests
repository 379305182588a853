fn set_of(masks: [u8]) -> MaskSet<4> {
  var set = MaskSet<4> {}
  for mask in masks { set.add(mask) }
  set
}

fn MaskSet.list(self) -> List<Int> { List.filled_by(256, i => i).filter(i => @has(u16(i))) }

test "holds what was added and not removed" (masks: List<u8>, removed: u8, start: u8) {
  var set = set_of(masks)
  set.remove(removed)
  expected = Set.of(masks).filter(mask => mask != removed).map(mask => Int(mask)).sorted()
  expect set.list() == expected
  expect set.size() == expected.size
  expect set.first_from(start).map(mask => Int(mask))
    == expected.filter(mask => mask >= start).min()
}

test "filters by XOR, within words and across them" (others: List<u8>, offset: u8) {
  all = set_of(List.filled_by(256, i => u8(i)))
  var kept = copy all, rest = copy all
  kept.keep_xored(set_of(others), offset)
  rest.remove_all(kept)
  expect kept.list() == set_of(others.map(mask => mask ^ offset)).list()
  expect rest.list() == all.list().filter(mask => not kept.has(u16(mask)))

  rest.keep(kept)
  expect rest.size() == 0
}
