fn ten_requests() -> Ledger { Ledger(Timetable { rate: 10, length: 1s }) }

test "delay runs from when a request was due, in whatever order the replies come" {
  var ledger = ten_requests()
  for _ in 0..3 { ledger.record_sent() }
  expect ledger.record_reply(3, 900ms) == 700ms
  expect ledger.record_reply(1, 950ms) == 950ms
  expect ledger.counts() == Counts { answered: 2, unanswered: 1, unsent: 7 }
}

test "a repeated reply, or one to a request that wasn't sent, answers nothing" {
  var ledger = ten_requests()
  for _ in 0..2 { ledger.record_sent() }
  expect ledger.record_reply(1, 1s) == 1s
  expect ledger.record_reply(each(1, 0, -1, 3, 11, Int.max_value()), 1s) is none
  expect ledger.counts() == Counts { answered: 1, unanswered: 1, unsent: 8 }
}

type Number = Int where 0 <= it <= 11
type Step = send | reply(Number)
type State = unsent | unanswered | answered

test "the counts agree with a list of each request's state" (steps: List<Step>) {
  var ledger = ten_requests(), states = List.filled(10, State.unsent)
  for step in steps {
    match step {
      :send => if states.find(:unsent) is some(index) {
        states[index] = :unanswered
        ledger.record_sent()
      }
      :reply(number) => {
        is_waiting = states.get(number - 1) is some(:unanswered)
        if is_waiting { states[number - 1] = :answered }
        expect (ledger.record_reply(number, 1s) is not none) == is_waiting
      }
    }

    expect ledger.counts() == Counts {
      answered: states.count(state => state is :answered),
      unanswered: states.count(state => state is :unanswered),
      unsent: states.count(state => state is :unsent),
    }
  }
}
