test "a request counts as written only once its newline is" {
  var outbox = Outbox("seat 4")
  outbox.fill(2)
  expect outbox.bytes == "1 seat 4\n2 seat 4\n"
  expect outbox.remove_written(0) == 0
  expect outbox.remove_written(17) == 1
  outbox.fill(3)
  expect outbox.bytes == "\n3 seat 4\n"
  expect outbox.remove_written(10) == 2
}

test "the rest of a request has nothing of the next" {
  var outbox = Outbox("seat 4")
  outbox.fill(3)
  expect outbox.rest_of_request() == ""
  _ = outbox.remove_written(3)
  _ = outbox.remove_written(0)
  expect outbox.rest_of_request() == "eat 4\n"
  _ = outbox.remove_written(6)
  expect outbox.rest_of_request() == ""
}

test "a write has whole lines, and is atomic unless it's one long line" {
  message = "x".repeat(each(0, 30, 2045, 4093, 10_000))
  var outbox = Outbox(message.bytes), written = List<u8>(), count = 0
  while count < 1200 {
    outbox.fill(1200)
    size = outbox.bytes.size
    expect outbox.bytes.ends_with("\n")
    written.extend(outbox.bytes)
    completed = outbox.remove_written(size)
    expect size <= 4096 or completed == 1
    count += completed
  }

  expect written == List.filled_by(1200, index => "{index + 1} {message}\n").join("").bytes
}

fn numbers_in(chunks: [[u8]], message: Message? = none) -> List<Int?> {
  var inbox = Inbox(message), numbers = List<Int?>()
  for chunk in chunks { numbers.append(inbox.add(chunk)) }
  numbers
}

test "a reply's first word is its number, wherever the output is split" {
  output = "7\n12 Dear Ann, your seat is confirmed\n3\tok\n45\r\nready\n6".bytes
  at = each(0..=output.size)
  expect numbers_in([output[..at], output[at..]], "Ann") == [7, 12, 3, 45, none]
}

test "only the exact request with CR LF is an echo, wherever it's split" {
  (message, line, expected): (Message?, Str, Int?) = each(
    ("Ann B12", "7\r\n", 7),
    ("Ann B12", "7 Ann\r\n", 7),
    ("Ann B12", "7 Ann B12 ok\r\n", 7),
    ("Ann B12", "7 Ann B13\r\n", 7),
    ("Ann B12", "7 Ann B12\n", 7),
    ("Ann B12", "7 Ann B12\r\n", none),
    (none, "7\r\n", none),
    (none, "7\n", 7),
    (none, "7 ok\r\n", 7),
    ("", "7 \r\n", none),
    ("Ann\r", "7 Ann\r\n", 7),
    ("Ann\r", "7 Ann\r\r\n", none),
  )

  at = each(0..=line.size)
  expect numbers_in([line.bytes[..at], line.bytes[at..]], message) == [expected]
}

type Number = Int where 1 <= it

test "any request's echo answers nothing, unlike the request itself or a longer line" (
  message: Message?,
  number: Number,
  more: Message,
  chunk_bytes: u8,
) {
  request = concat(["{number}", if message is some(bytes) { [' '] + bytes } else { [] }])
  output = concat([request, "\r\n", request, "\n", request, " ", more, "\r\n"])
  expect numbers_in(output.chunks(Int(chunk_bytes) + 1).list(), message) == [none, number, number]
}

test "a line is an echo only if it ends there, even after the longest number" {
  echo = "{Int.max_value()} Ann\r"
  expect numbers_in(["{echo}\n{echo}\r\n".bytes], "Ann") == [none, Int.max_value()]
}

test "other lines answer nothing" {
  line =
    each("", " 7", "+7", "-7", "07", "7.5", "2027-01-07 started", "12:30", "99999999999999999999")
  expect numbers_in([line.bytes, "\n".bytes]) == [none]
}

// A worker that redraws a progress count writes lines like these.
test "a carriage return ends a number only at the end of its line" {
  largest = "{Int.max_value()}"
  line = each("1\r2\r3", "7\r\r", "7\r done", "{largest}\r8")
  expect numbers_in([line.bytes, "\n".bytes]) == [none]
  expect numbers_in([largest.bytes, "\r\n".bytes], "Ann") == [Int.max_value()]
}

test "a line that never ends takes no memory" {
  var inbox = Inbox(none), count = 0
  for _ in 0..100 { count += inbox.add(List.filled(1000, u8('1'))).size }

  expect count == 0 and inbox.head.size == 21
}
