// What a voyage's latest result says about it now.
import json { Json }

pub type Standing = closed | no_stow | no_forecast | rechecking | flagged | passes
pub Standing is Json

// The result for the highest version that the voyage's latest stow has been checked under.
pub data Latest { version: Int, flagged_count: Int }

// `newest_version` is the highest that the voyage's route has, whether or not it's been checked.
pub data Facts { is_open: Bool, has_stow: Bool, newest_version: Int?, latest: Latest? }

spec fn Facts.is_up_to_date(self) -> Bool {
  @is_open and @has_stow and @latest is some(latest) and @newest_version == some(latest.version)
}

pub fn of(facts: Facts) -> Standing {
  claim (result == :passes) == (facts.is_up_to_date() and facts.latest?.flagged_count == some(0))
  claim (result == :flagged) == (facts.is_up_to_date() and facts.latest?.flagged_count != some(0))

  // A planner never takes comfort from a forecast that has been superseded.
  claim if result == :passes and facts.newest_version is some(newest) {
    facts.latest is some(latest) and latest.version >= newest
  }

  if not facts.is_open { return :closed }
  if not facts.has_stow { return :no_stow }
  newest_version = facts.newest_version else return :no_forecast
  latest = facts.latest else return :rechecking
  if latest.version != newest_version { return :rechecking }
  if latest.flagged_count == 0 { :passes } else { :flagged }
}
