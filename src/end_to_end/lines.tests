// What a worker reads, and which of its lines count as replies.
import codec
import shlex
import system
import server/scenarios
import /src/main { with_workers }
import ./runs { breakrate }

with scenarios

// No argument can have a NUL.
type ArgumentByte = u8 where it >= 1

test "any message of one line reaches the worker byte for byte, and its echo is a stray" (
  drawn: List<ArgumentByte>,
) {
  message = drawn.map(byte => u8(byte))
  option = shlex.join(["--message={system.decode_file_name(message)}"])
  with_workers(() => {
    run = breakrate("--max 1 --duration 2s {option} records")
    if message.has('\n') {
      expect run.exit_code == 2 and run.stderr.contains("has to be one line")
      return
    }

    expect run.stderr == codec.hex(concat(["1 ", message, "\n2 ", message, "\n"])) + "\n"
    expect run.verdicts() == ["1 FAIL 0 (replies missing, slow, 2 stray lines)"]
  })
}

test "a line that begins with the number is a reply, even if it reports an error" {
  with_workers(() => {
    run = breakrate("--max 2 --duration 1s answers-as 'N ERROR bad request'")
    expect run.verdicts() == ["2 pass 2"] and run.exit_code == 0
  })
}

test "a line with a colon after its number, or blanks before it, is a stray" {
  form = each("N: ok", "  N ok")
  with_workers(() => {
    run = breakrate("--max 2 --duration 1s answers-as '{form}'")
    expect run.exit_code == 1
    expect run.verdicts() == [
      "2 FAIL 0 (replies missing, slow, 2 stray lines)",
      "1 FAIL 0 (replies missing, slow, 1 stray line)",
    ]
  })
}

test "a terminal's echo answers nothing" {
  message = each("", "--message ''", "--message 'Ann B12'")
  with_workers(() => {
    run = breakrate("--max 2 --duration 1s {message} only-echoes")
    expect run.verdicts() == [
      "2 FAIL 0 (replies missing, slow, 2 stray lines)",
      "1 FAIL 0 (replies missing, slow, 1 stray line)",
    ]

    expect run.exit_code == 1 and run.advice() == "No rate passed, so none is recommended."
  })
}

test "an echo doesn't finish a warm-up" {
  with_workers(() => {
    expect breakrate("--max 1 --warmup 3s --message 'Ann B12' only-echoes").verdicts()
      == ["1 FAIL 0 (warm-up unfinished, 3 stray lines)"]
  })
}
