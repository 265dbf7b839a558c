const start = Moment.epoch()

fn meter_at(used: Size, limit: Limit = Limit { soft: 10, hard: 20 }) -> Meter {
  Meter().updated(used, limit, 1h, start)
}

test "a limit can be reached, but a hard one can't be passed" {
  expect meter_at(10).deadline is none
  expect meter_at(0).refusal(20, 1h, start) is none
  expect meter_at(0).refusal(21, 1h, start) == :hard_limit
  expect meter_at(0, Limit { hard: 0 }).refusal(1, 1h, start) == :hard_limit
}

test "grace runs out at the deadline, and growing doesn't put that off" {
  var meter = meter_at(11)
  meter.add(1, 1h, start + 30m)
  expect meter.deadline == start + 1h
  expect meter.refusal(1, 1h, start + 1h - 1us) is none
  expect meter.refusal(1, 1h, start + 1h) == :grace_expired
}

test "only coming back within the soft limit earns new grace" {
  var meter = meter_at(15)
  meter.subtract(4)
  expect meter.refusal(1, 1h, start + 2h) == :grace_expired
  meter.subtract(1)
  meter.add(1, 1h, start + 2h)
  expect meter.deadline == start + 3h
}

test "with no grace, a soft limit is as good as a hard one" {
  expect meter_at(0).refusal(10, 0s, start) is none
  expect meter_at(0).refusal(11, 0s, start) == :grace_expired
}

test "asking for nothing is never refused" {
  expect meter_at(99).refusal(0, 1h, start + 9h) is none
}

test "a total that's too large to record is refused" {
  expect meter_at(max_count - 1, Limit {}).refusal(1, 1h, start) is none
  expect meter_at(max_count, Limit {}).refusal(1, 1h, start) == :overflow
}

test "the longest grace doesn't wrap around into the past" {
  expect meter_at(0).refusal(11, Duration.from_seconds(Int.max_value()), start + 1h) is none
}
