// The lines that go to the worker and come back. A request is its number, and then a space and the
// message if there is one. A reply is any line whose first word is that number.

pub type Message = Text where not it.contains("\n"), "has to be one line"

// Linux takes a write of this size to a pipe either whole or not at all (PIPE_BUF). So unless one
// request is longer than this, a worker is never left with half a line when its trial ends.
const atomic_write_bytes = 4096

// The requests that are next to be written. It holds one write's worth, however many are due.
pub type Outbox { pub readonly bytes: List<u8> = [], line_end: Text, last_added: Int = 0 }

pub fn Outbox.new(message: Message?) -> Outbox {
  Outbox { line_end: if message is some(text) { " {text}\n" } else { "\n" } }
}

// Adds as many requests as fit, up to the one numbered `last_due`.
pub fn Outbox.fill(edit self, last_due: Int) {
  while @last_added < last_due and @bytes.size < atomic_write_bytes {
    line_start = @bytes.size
    @bytes.extend_number(@last_added + 1, 10)
    @bytes.extend(@line_end)
    if line_start > 0 and @bytes.size > atomic_write_bytes {
      @bytes.truncate(line_start)
      return
    }

    @last_added += 1
  }
}

// Removes the bytes that the pipe took, and returns how many requests they completed.
pub fn Outbox.remove_written(edit self, size: Int) -> Int {
  completed = @bytes[..size].count(byte => byte == '\n')
  @bytes.remove_range(0, size)
  completed
}

// An Int has at most 19 digits. The next two bytes show whether the number ends there, so the rest
// of a line can't change what it answers.
const head_bytes = 21

// Splits the worker's output into lines. It keeps only the start of an unfinished line, so a line
// may be of any length.
pub type Inbox { head: List<u8> = [] }

pub fn Inbox.new() -> Inbox { Inbox {} }

// Calls `on_line` for each line that `chunk` completes, with the number that the line starts with.
pub fn Inbox.add(edit self, chunk: [u8], on_line: fn(Int?)) {
  var rest = chunk
  loop {
    (piece, after) = rest.cut('\n')
    @head.extend(piece.first_items(head_bytes - @head.size))
    rest = after else return
    on_line(leading_number(@head))
    @head.clear()
  }
}

const blank = ascii_set(" \t")

// The number has to be spelled as it was sent, so that a log line which starts with a date or a
// time isn't taken for a reply.
fn leading_number(line: [u8]) -> Int? {
  text = line.strip_suffix("\r") else line
  word = text[..text.find_in(blank) else text.size]
  if word.starts_with("0") { none } else { word.parse_digits(10) }
}
