// What a voyage's latest result says about it now.
import json { Json }

pub type Standing = closed | no_stow | no_forecast | rechecking | flagged | passes
pub Standing is Json

// The result for the highest version that the voyage's latest stow has been checked under.
pub data Latest { version: Int, flagged_count: Int }

// `newest_version` is the highest that the voyage's route has, whether or not it's been checked.
pub data Facts { is_open: Bool, has_stow: Bool, newest_version: Int?, latest: Latest? }

pub fn of(facts: Facts) -> Standing {
  if not facts.is_open { return :closed }
  if not facts.has_stow { return :no_stow }
  newest_version = facts.newest_version else return :no_forecast
  latest = facts.latest else return :rechecking
  if latest.version != newest_version { return :rechecking }
  if latest.flagged_count == 0 { :passes } else { :flagged }
}
