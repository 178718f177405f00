// What a feeder's counts say about its worker's input and output.
part of feeder

pub proof fn replies_are_in_output(feeder: Feeder, worker: Worker) {
  require feeder.agrees_with(worker)

  claim every reply in feeder.meter.replies {
    has_reply_to(worker.output_read, feeder.meter.earlier + reply.number, feeder.outbox.message)
  } by {
    found_in_output(
      worker.output_read,
      feeder.earlier_lines + feeder.meter.lines,
      feeder.inbox.unfinished,
      feeder.meter.earlier + reply.number,
      feeder.outbox.message,
    )
  }
}

pub proof fn nothing_is_left_over(feeder: Feeder, worker: Worker) {
  require feeder.agrees_with(worker)
  require feeder.meter.earlier == 0 and feeder.meter.ledger.is_all_answered()

  claim not ends_mid_line(worker.written)
  claim every number in 1..=worker.written.count_of('\n') {
    has_reply_to(worker.output_read, number, feeder.outbox.message)
  }

  replies_are_in_output(feeder, worker)
  prove feeder.outbox.bytes.count_of('\n') == 0
  prove not ends_mid_line(feeder.outbox.written + feeder.outbox.bytes)
  prove every number in 1..=feeder.meter.ledger.sent {
    any reply in feeder.meter.replies { reply.number == number }
  } by {
    prove count_for(feeder.meter.replies, number) == 1
  }
}
