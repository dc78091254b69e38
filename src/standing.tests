const checked: Facts = Facts {
  is_open: true,
  has_stow: true,
  newest_version: 7,
  latest: Latest { version: 7, flagged_count: 0 },
}

expect of(checked) == :passes
expect of(Facts { ..checked, latest: Latest { version: 7, flagged_count: 1 } }) == :flagged
expect of(Facts { ..checked, newest_version: 8 }) == :rechecking
expect of(Facts { ..checked, latest: none }) == :rechecking
expect of(Facts { ..checked, newest_version: none, latest: none }) == :no_forecast
expect of(Facts { ..checked, has_stow: false, latest: none }) == :no_stow
expect of(Facts { ..checked, is_open: false }) == :closed
