// It's read 60 seconds after its receipt.
fn issued(before_receipt: Duration?) -> Newest {
  received_at = Moment.epoch()
  issued_at = before_receipt.map(gap => received_at - gap)
  Newest { version: 7, issued_at, received_at, read_at: received_at + 60s }
}

test "its age runs from the earlier of its issue and its receipt, and may equal the allowed age" {
  (before_receipt, age): (Duration?, Duration) = each((none, 60s), (10s, 70s), (-10s, 60s))
  expect not issued(before_receipt).is_older_than(age)
  expect issued(before_receipt).is_older_than(age - 1us)
}
