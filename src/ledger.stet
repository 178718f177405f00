// Matches replies to requests, and keeps count of what became of each request.
import ./timetable { Timetable }

// Requests are sent in order, so each is in exactly one state. It's unsent if its number is above
// `sent`, unanswered if it's in `waiting`, and otherwise answered. The time when a request was sent
// isn't kept, so no delay can be measured from it.
pub type Ledger {
  pub readonly timetable: Timetable,
  pub readonly sent: Int = 0,
  pub readonly answered: Int = 0,
  pub readonly waiting: Set<Int> = Set(),
}
  claim 0 <= @answered <= @sent <= @timetable.total()
  claim every number in @waiting { 1 <= number <= @sent }
  claim @answered + @waiting.size == @sent

pub data Counts { answered: Int, unanswered: Int, unsent: Int }

pub fn Ledger.new(timetable: Timetable) -> Ledger {
  claim result.timetable == timetable and result.sent == 0

  Ledger { timetable }
}

// Records that the whole line of the next request has been written.
pub fn Ledger.record_sent(edit self) {
  require @sent < @timetable.total()

  claim @sent == old @sent + 1 and @answered == old @answered and @timetable == old @timetable
  claim every number: Int {
    @waiting.has(number) == (number == @sent or (old @waiting).has(number))
  }

  @sent += 1
  @waiting.add(@sent)
}

// Records a reply that arrived at `now`, and returns its delay. Returns none, and counts nothing,
// if no request with that number is waiting.
pub fn Ledger.record_reply(edit self, number: Int, now: Duration) -> Duration? {
  claim (result is not none) == (old @waiting).has(number)
  claim if result is some(delay) { delay == now - @timetable.due_at(number) }
  claim @answered == old @answered + Int(result is not none)
  claim @sent == old @sent and @timetable == old @timetable

  // No request can be answered twice, or by another's reply.
  claim every other: Int {
    @waiting.has(other) == (other != number and (old @waiting).has(other))
  }

  if not @waiting.swap_remove(number) { return none }
  @answered += 1
  now - @timetable.due_at(number)
}

pub fn Ledger.is_all_answered(self) -> Bool { @answered == @timetable.total() }

pub fn Ledger.counts(self) -> Counts {
  claim result.answered + result.unanswered + result.unsent == @timetable.total()
  claim result.answered == @answered and result.unanswered == @waiting.size and result.unsent >= 0

  Counts { answered: @answered, unanswered: @waiting.size, unsent: @timetable.total() - @sent }
}
