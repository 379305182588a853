// Gathers short pieces of text, and passes them on in large ones, so that no report is ever whole
// in memory.

// Text that's added many times. Copying a fixed number of bytes is quicker than copying just
// enough.
pub type Snippet { head: [u8; head_size], size: Size, tail: List<u8> }
  claim @size <= head_size

pub spec fn Snippet.text(self) -> [u8] { @head.first_items(@size) + @tail }

const head_size = 32

pub fn Snippet.new(text: [u8]) -> Snippet {
  claim result.text() == text

  var head = [u8(0); head_size]
  size = min(text.size, head_size)
  head[..size].copy_from(text[..size])
  Snippet { head, size, tail: copy text[size..] }
}

pub type Output { pub readonly bytes: List<u8> = [] }

pub fn Output.new() -> Output { Output {} }

pub inline fn Output.add(edit self, text: [u8]) { @bytes.extend(text) }

pub inline fn Output.add_snippet(edit self, snippet: Snippet) {
  claim @bytes == old @bytes + snippet.text()

  end = @bytes.size + snippet.size
  @bytes.extend(snippet.head)
  @bytes.truncate(end)
  if not snippet.tail.is_empty() { @bytes.extend(snippet.tail) }
}

pub fn Output.add_number(edit self, number: Int) { @bytes.extend_number(number, 10) }

pub fn Output.add_repeated(edit self, byte: u8, count: Size) { @bytes.grow_by(count, byte) }

// With the line that crosses it, this is usually under 64 KB, which a pipe holds.
const enough_to_write = 56 * 1024

pub inline fn Output.end_line<E>(edit self, write: fn([u8]) fails E) {
  @bytes.push('\n')
  if @bytes.size >= enough_to_write { @flush(write) }
}

pub fn Output.flush<E>(edit self, write: fn([u8]) fails E) {
  write(@bytes)
  @bytes.clear()
}
