// Reads a run sheet that has its results. This module cuts the text into rows for sheet_rows.stet,
// and takes it a piece at a time, so that a large sheet is never whole in memory.
import csv
import ./bad_sheet { BadSheet }
import ./experiment { Experiment }
import ./sheet_rows { SheetRows }
import ./study { Study }

pub type SheetReader {
  rows: SheetRows,
  lines_read: Size = 0,
  unread: Text = "",  // These lines end inside quotes.
  is_in_quotes: Bool = false,
}

pub fn read(study: Study, text: Str) -> Experiment {
  var reader = SheetReader(study)
  reader.add(text)
  reader.finish()
}

pub fn SheetReader.new(study: Study) -> SheetReader { SheetReader { rows: SheetRows(study) } }

// Every piece but the last has to end with a line ending.
pub fn SheetReader.add(edit self, piece: Str) {
  var rest = piece
  while not @rows.has_heading() and not rest.is_empty() {
    end = min(rest.find_or_end('\n') + 1, rest.size)
    @add_as_csv(rest[..end])
    rest = rest[end..]
  }

  while @unread.is_empty() and not rest.is_empty() {
    end = rest.find_in_or_end(row_stops)
    ending = if rest[end..].starts_with("\r\n") { 2 } else { Int(rest[end..].starts_with("\n")) }
    if ending == 0 or not @rows.add_plain_row(rest[..end], @lines_read + 1) { break }
    @lines_read += 1
    rest = rest[end + ending..]
  }

  if not rest.is_empty() { @add_as_csv(rest) }
}

const row_stops = ascii_set("\"\r\n")

fn SheetReader.add_as_csv(edit self, lines: Str) {
  @unread.add(lines)
  @is_in_quotes = @is_in_quotes != (lines.count("\"") % 2 == 1)
  if not @is_in_quotes { @read_unread() }
}

fn SheetReader.read_unread(edit self) {
  text = replace(edit @unread, "")

  // A blank line goes first, so that a byte-order mark is only dropped at the start of the sheet.
  lines_before = max(@lines_read - 1, 0)
  source = if @lines_read == 0 { text } else { "\n{text}" }
  @lines_read += text.count("\n")
  var reader = csv.reader(source, ',')
  {
    while reader.next() { @rows.add_row(reader.row, lines_before + reader.line) }
  } catch csv.ParseError(e) {
    fail BadSheet { message: "{csv.ParseError { ..e, line: lines_before + e.line }}" }
  }
}

pub fn SheetReader.finish(edit self) -> Experiment {
  claim if succeeds { @rows.were_planned_by(result.design) }
  claim if succeeds and (old @unread).is_empty() { identical(result.results, old @rows.results) }

  if not @unread.is_empty() { @read_unread() }
  @rows.finish()
}
