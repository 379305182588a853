test "passes on all that was added, in order" (pieces: List<List<u8>>) {
  var output = Output(), written = List<u8>(), expected = List<u8>()
  for piece in pieces + [List.filled(each(31, 32, 33, enough_to_write), u8(7))] + pieces {
    output.add_snippet(Snippet(piece))
    output.end_line(bytes => written.extend(bytes))
    expected.append(concat([piece, "\n"]))
    expect expected.size - written.size < enough_to_write
  }

  output.flush(bytes => written.extend(bytes))
  expect written == expected
}
