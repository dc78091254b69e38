// What a voyage's latest result says about it now.
import json { Json }

pub type Standing = closed | no_stow | no_forecast | rechecking | flagged | stale | passes
pub Standing is Json

// The result for the highest version that the voyage's latest stow has been checked under.
pub data Latest { version: Int, flagged_count: Int }

// The highest version that the voyage's route has, whether or not it's been checked.
pub data Newest { version: Int, age: Duration }

// A forecast's age runs from its issue or its receipt, whichever was earlier.
pub fn age_at(now: Moment, issued_at: Moment?, received_at: Moment) -> Duration {
  now - min(issued_at else received_at, received_at)
}

pub data Facts { is_open: Bool, has_stow: Bool, newest: Newest?, latest: Latest? }

spec fn Facts.is_up_to_date(self) -> Bool {
  @is_open and @has_stow and @latest is some(latest) and @newest?.version == some(latest.version)
}

spec fn Facts.is_clear(self) -> Bool { @is_up_to_date() and @latest?.flagged_count == some(0) }

pub fn of(facts: Facts, max_age: Duration) -> Standing {
  spec is_old = facts.newest is some(newest) and newest.age > max_age
  claim (result == :passes) == (facts.is_clear() and not is_old)
  claim (result == :stale) == (facts.is_clear() and is_old)
  claim (result == :flagged) == (facts.is_up_to_date() and facts.latest?.flagged_count != some(0))

  // A planner never takes comfort from a forecast that has been superseded, or is too old.
  claim if result == :passes {
    facts.newest is some(newest)
      and facts.latest is some(latest)
      and latest.version >= newest.version
      and newest.age <= max_age
  }

  if not facts.is_open { return :closed }
  if not facts.has_stow { return :no_stow }
  newest = facts.newest else return :no_forecast
  latest = facts.latest else return :rechecking
  if latest.version != newest.version { return :rechecking }
  if latest.flagged_count != 0 { return :flagged }
  if newest.age > max_age { :stale } else { :passes }
}
