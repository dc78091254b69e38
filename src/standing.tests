const checked: Facts = Facts {
  is_open: true,
  has_stow: true,
  newest: Newest { version: 7, age: 60s },
  latest: Latest { version: 7, flagged_count: 0 },
}

expect of(checked, 60s) == :passes
expect of(checked, 60s - 1us) == :stale

test "no other standing depends on the forecast's age" {
  max_age = each(1s, 24h)
  expect of(Facts { ..checked, latest: Latest { version: 7, flagged_count: 1 } }, max_age)
    == :flagged
  expect of(Facts { ..checked, newest: Newest { version: 8, age: 60s } }, max_age) == :rechecking
  expect of(Facts { ..checked, latest: none }, max_age) == :rechecking
  expect of(Facts { ..checked, newest: none, latest: none }, max_age) == :no_forecast
  expect of(Facts { ..checked, has_stow: false, latest: none }, max_age) == :no_stow
  expect of(Facts { ..checked, is_open: false }, max_age) == :closed
}
