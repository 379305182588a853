fn scanned(row: Str) -> (u64, List<Text>)? {
  settings = [("1", "10"), ("off", "seven b"), ("a,b", "eight by")].map(((low, high)) => Setting {
    name: "",
    low,
    high,
  })

  var scanner = RowScanner(4, settings, [3, 0, 1]), lows = [u64(0)]
  if not scanner.scan(row, edit lows) { return none }
  (lows[0], scanner.other_cells.map(cell => Text(row[cell.start..cell.end])))
}

test "recognizes short levels, and leaves the other cells" {
  expect scanned("off,eight by,5,1") == (0b11, ["eight by", "5"])
  expect scanned("seven b,a,b,10") == (0, ["a", "b"])
  expect scanned("OFF,,,100") == (0, ["OFF", "", "", "100"])
}

test "refuses too few cells or too many" {
  expect scanned(each("", "off", "off,x,y", "off,x,y,1,", "off,x,y,1,1")) is none
}
