// What a voyage's latest result says about it now.
import json { Json }
import ./newest { Newest }

pub type Standing = closed | no_stow | no_forecast | rechecking | flagged | stale | passes
pub Standing is Json

// The result for the highest version that the voyage's latest stow has been checked under.
pub data Latest { version: Int, flagged_count: Int }

pub data Facts { is_open: Bool, has_stow: Bool, newest: Newest?, latest: Latest? }

spec fn Facts.is_up_to_date(self) -> Bool {
  @is_open and @has_stow and @latest is some(latest) and @newest?.version == some(latest.version)
}

spec fn Facts.is_clear(self) -> Bool { @is_up_to_date() and @latest?.flagged_count == some(0) }

pub fn of(facts: Facts, max_age: Duration) -> Standing {
  spec is_old = facts.newest is some(forecast) and not forecast.is_within(max_age)
  claim (result == :passes) == (facts.is_clear() and not is_old)
  claim (result == :stale) == (facts.is_clear() and is_old)
  claim (result == :flagged) == (facts.is_up_to_date() and facts.latest?.flagged_count != some(0))

  if not facts.is_open { return :closed }
  if not facts.has_stow { return :no_stow }
  forecast = facts.newest else return :no_forecast
  latest = facts.latest else return :rechecking
  if latest.version != forecast.version { return :rechecking }
  if latest.flagged_count != 0 { return :flagged }
  if forecast.is_older_than(max_age) { :stale } else { :passes }
}
