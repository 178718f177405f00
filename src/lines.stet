// The lines that go to the worker and come back. A request is its number, and then a space and the
// message if there is one. A reply is any line whose first word is that number, but for a
// terminal's echo of the request.
part proofs/lines

// It needn't be UTF-8.
pub type Message = List<u8> where not it.has('\n')

// Linux takes a write of this size to a pipe either whole or not at all (PIPE_BUF). So only a
// request that's longer than this can be half written when its trial ends.
const atomic_write_bytes = 4096

// What follows a request's number.
pub spec fn tail_of(message: Message?) -> [u8] {
  claim result.count_of('\n') == 1

  if message is some(text) { [' '] + text + ['\n'] } else { ['\n'] }
}

// The lines of the first `count` requests.
pub spec fn requests(message: Message?, count: Int) -> [u8] {
  claim result.count_of('\n') == max(count, 0)

  if count <= 0 { return [] }
  requests(message, count - 1) + decimal(count) + tail_of(message)
}

pub spec fn ends_mid_line(bytes: [u8]) -> Bool { bytes.last() is some(byte) and byte != '\n' }

fn after_number(message: Message?, end: u8) -> List<u8> {
  if message is some(bytes) { [' '] + bytes + [end] } else { [end] }
}

// The requests that are next to be written. It holds one write's worth, however many are due.
pub type Outbox {
  pub readonly bytes: List<u8> = [],
  pub readonly last_added: Int = 0,
  is_mid_request: Bool = false,
  line_end: List<u8>,
  pub readonly message: ProofOnly<Message?>,
  pub readonly written: ProofOnly<List<u8>> = proof_only([]),
}
  // No request is skipped, repeated or garbled, however little each write takes.
  claim @last_added >= 0 and @written + @bytes == requests(@message, @last_added)
  claim @line_end == tail_of(@message) and @is_mid_request == ends_mid_line(@written)

pub fn Outbox.new(message: Message?) -> Outbox {
  claim result.message == message and result.last_added == 0

  Outbox { line_end: after_number(message, '\n'), message: proof_only(message) }
}

// Adds as many requests as fit, up to the one numbered `last_due`.
pub fn Outbox.fill(edit self, last_due: Int) {
  claim old @last_added <= @last_added <= max(old @last_added, last_due)
  claim @last_added >= last_due or not @bytes.is_empty()
  claim @written == old @written and @message == old @message

  while @last_added < last_due and @bytes.size < atomic_write_bytes {
    line_start = @bytes.size
    @bytes.extend_number(@last_added + 1, 10)
    @bytes.extend(@line_end)
    if line_start > 0 and @bytes.size > atomic_write_bytes {
      @bytes.truncate(line_start)
      return
    }

    @last_added += 1
  }
}

// Removes the bytes that the pipe took, and returns how many requests they completed.
pub fn Outbox.remove_written(edit self, size: Int) -> Int {
  claim @written == old @written + (old @bytes)[..size] and @bytes == (old @bytes)[size..]
  claim result == @written.count_of('\n') - (old @written).count_of('\n')
  claim @last_added == old @last_added and @message == old @message

  completed = @bytes[..size].count(byte => byte == '\n')
  if size > 0 { @is_mid_request = @bytes[size - 1] != '\n' }
  @written = proof_only(@written + @bytes[..size])
  @bytes.remove_range(0, size)
  completed
}

// What's left of a request that the pipe has taken only part of. It's empty if there's none.
pub fn Outbox.rest_of_request(self) -> [u8] {
  claim result.is_prefix_of(@bytes) and not ends_mid_line(@written + result)
  claim if ends_mid_line(@written) { result.count_of('\n') == 1 } else { result.is_empty() }

  if not @is_mid_request { return @bytes[..0] }
  end = @bytes.find('\n') else panic("a request ends with a newline")
  @bytes[..end + 1]
}

// What follows a request's number in a terminal's echo of it, up to the LF.
spec fn echo_end_of(message: Message?) -> [u8] {
  if message is some(text) { [' '] + text + ['\r'] } else { ['\r'] }
}

// An Int has at most 19 digits. One byte more than the longest echo shows whether a line is an
// echo, and whether its number has ended, so the rest of it can't change what it answers.
const spare_head_bytes = 20

// Splits the worker's output into lines. It keeps only the start of an unfinished line, so a line
// may be of any length.
pub type Inbox {
  head: List<u8> = [],
  echo_end: List<u8>,
  pub readonly message: ProofOnly<Message?>,
  pub readonly unfinished: ProofOnly<List<u8>> = proof_only([]),
}
  claim @head == head_of(@unfinished, @message) and not @unfinished.has('\n')
  claim @echo_end == echo_end_of(@message)

spec fn head_of(line: [u8], message: Message?) -> [u8] {
  line[..min(spare_head_bytes + echo_end_of(message).size, line.size)]
}

// The line, which has no LF, only repeats the request, but with CR LF for its end.
pub spec fn is_echo_of(line: [u8], number: Int, message: Message?) -> Bool {
  tail = tail_of(message)
  line == decimal(number) + tail[..tail.size - 1] + "\r"
}

// The line starts with the number as it was sent, and then has a blank or ends. It isn't an echo.
pub spec fn is_reply_to(line: [u8], number: Int, message: Message?) -> Bool {
  if number < 1 or is_echo_of(line, number, message) { return false }
  word = decimal(number)
  (line == word
    or line == word + "\r"
    or line.starts_with(word + " ")
    or line.starts_with(word + "\t"))
}

// `found` is the number that the line is a reply to, or none if there's no such number.
pub spec fn reads_as(line: [u8], found: Int?, message: Message?) -> Bool {
  every number: Int { (found == number) == is_reply_to(line, number, message) }
}

// `numbers` has what each whole line of the output reads as, and `unfinished` is the rest.
pub spec fn is_reading_of(
  output: [u8],
  numbers: [Int?],
  unfinished: [u8],
  message: Message?,
) -> Bool {
  lines = output.parts('\n')
  numbers.size == lines.size - 1
    and unfinished == lines[numbers.size]
    and every index, found in numbers { reads_as(lines[index], found, message) }
}

pub spec fn has_reply_to(output: [u8], number: Int, message: Message?) -> Bool {
  lines = output.parts('\n')
  any index in 0..lines.size - 1 { is_reply_to(lines[index], number, message) }
}

pub fn Inbox.new(message: Message?) -> Inbox {
  claim result.unfinished.is_empty() and result.message == message

  Inbox { echo_end: after_number(message, '\r'), message: proof_only(message) }
}

// Returns the number that each line answers, for the lines that `chunk` completes.
pub fn Inbox.add(edit self, chunk: [u8]) -> List<Int?> {
  // Each whole line is read once and in order, however long it is and wherever the chunks end.
  claim is_reading_of(old @unfinished + chunk, result, @unfinished, @message)
  claim @message == old @message

  spec lines = (@unfinished + chunk).parts('\n')
  head_bytes = spare_head_bytes + @echo_end.size
  var rest = chunk, numbers = List<Int?>()
  loop {
    invariant numbers.size < lines.size
      and lines[numbers.size..] == (@unfinished + rest).parts('\n')
    invariant @head == head_of(@unfinished, @message) and not @unfinished.has('\n')

    (piece, after) = rest.cut('\n')
    proof parts_join(@unfinished + piece, '\n', after else "")
    @head.extend(piece.first_items(head_bytes - @head.size))
    @unfinished = proof_only(@unfinished + piece)
    rest = after else return numbers
    number = answered_number(@head, @echo_end, @message)
    prove reads_as(@unfinished, number, @message) by {
      head_is_enough(@unfinished, number, @message)
    }

    numbers.push(number)
    @head.clear()
    @unfinished = proof_only([])
  }
}

const blank = ascii_set(" \t")

// The number has to be spelled as it was sent, so that a log line which starts with a date or a
// time isn't taken for a reply.
fn answered_number(line: [u8], echo_end: [u8], message: ProofOnly<Message?>) -> Int? {
  proved require echo_end == echo_end_of(message)

  claim reads_as(line, result, message)

  text = line.strip_suffix("\r") else line
  word = text[..text.find_in(blank) else text.size]
  is_echo = line[word.size..] == echo_end
  found = if is_echo or word.starts_with("0") { none } else { word.parse_digits(10) }
  proof one_decimal(word)
  prove every number: Int {
    if is_reply_to(line, number, message) { found == number }
  }

  found
}
