const a_minute_old: Newest = Newest {
  version: 7,
  issued_at: none,
  received_at: Moment.epoch(),
  read_at: Moment.epoch() + 60s,
}

const checked: Facts = Facts {
  is_open: true,
  has_stow: true,
  newest: a_minute_old,
  latest: Latest { version: 7, flagged_count: 0 },
}

expect of(checked, 60s) == :passes
expect of(checked, 60s - 1us) == :stale

test "no other standing depends on the forecast's age" {
  max_age = each(1s, 24h)
  expect of(Facts { ..checked, latest: Latest { version: 7, flagged_count: 1 } }, max_age)
    == :flagged
  expect of(Facts { ..checked, newest: Newest { ..a_minute_old, version: 8 } }, max_age)
    == :rechecking
  expect of(Facts { ..checked, latest: none }, max_age) == :rechecking
  expect of(Facts { ..checked, newest: none, latest: none }, max_age) == :no_forecast
  expect of(Facts { ..checked, has_stow: false, latest: none }, max_age) == :no_stow
  expect of(Facts { ..checked, is_open: false }, max_age) == :closed
}
