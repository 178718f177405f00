// Why lines read the same wherever the writes and the reads happen to split them.
part of lines

pub proof fn later_requests_follow(message: Message?, fewer: Int, more: Int) {
  require fewer <= more

  about requests(message, fewer), requests(message, more)

  claim requests(message, fewer).is_prefix_of(requests(message, more))
}

pub proof fn found_in_output(
  output: [u8],
  numbers: [Int?],
  unfinished: [u8],
  number: Int,
  message: Message?,
) {
  require is_reading_of(output, numbers, unfinished, message) and numbers.has(number)
  require Int.min_value() <= number <= Int.max_value()

  claim has_reply_to(output, number, message)
}

pub proof fn readings_join(
  output: [u8],
  numbers: [Int?],
  middle: [u8],
  chunk: [u8],
  more: [Int?],
  unfinished: [u8],
  message: Message?,
) {
  require is_reading_of(output, numbers, middle, message)
  require is_reading_of(middle + chunk, more, unfinished, message)

  claim is_reading_of(output + chunk, numbers + more, unfinished, message)

  last_line_goes_on(output, chunk)
}

proof fn last_line_goes_on(output: [u8], chunk: [u8]) {
  decreases output.size

  spec lines = output.parts('\n')
  claim (output + chunk).parts('\n')
    == lines[..lines.size - 1] + (lines[lines.size - 1] + chunk).parts('\n')

  (first, after) = output.cut('\n')
  cut_is(output, '\n')
  if after is some(rest) { last_line_goes_on(rest, chunk) }
}

proof fn head_is_enough(line: [u8], found: Int?, message: Message?) {
  require reads_as(head_of(line, message), found, message)

  claim reads_as(line, found, message)

  prove every number: Int {
    is_reply_to(head_of(line, message), number, message) == is_reply_to(line, number, message)
  } by {
    if number >= 1 { number_reads_back(number, 0) }
  }
}
