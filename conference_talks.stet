// The library's interface: all that another project can use. The work is done in src/.
pub module

import ./src/changes
import ./src/dates
import ./src/flows
import ./src/nominations
import ./src/planner
import ./src/reasons
import ./src/report
import ./src/scoring
import ./src/season
import ./src/shares
import ./src/validation

// What the speakers committee supplies.
pub type Season = season.Season
pub type Policy = season.Policy
pub type Institute = season.Institute
pub type Talk = season.Talk
pub type Member = season.Member
pub type Stage = season.Stage
pub type Name = season.Name
pub type Months = season.Months
pub type Positive = season.Positive
pub type Period = dates.Period

// What it gets back.
pub type Plan = planner.Plan
pub type Share = shares.Share
pub type Talks = shares.Talks
pub type Report = report.Report
pub type Slot = report.Slot
pub type Choice = report.Choice
pub type Score = scoring.Score
pub type Comparison = report.Comparison
pub type Change = changes.Change
pub type Why = reasons.Why
pub type UnusableNomination = nominations.Unusable
pub type Reason = reasons.Reason

// Why a season may be refused.
pub type Mistake = validation.Mistake
pub type Kind = validation.Kind
pub type TooLarge = flows.TooLarge

// Chooses the speakers and their backups. It fills as many talks as can be filled, and of the ways
// to do that, keeps the most invitations. Of those, it takes one with the highest total of scores
// less institute costs.
pub fn assign(season: Season) -> Plan fails Mistake | TooLarge {
  // So all that's proved of the planner holds for a caller too.
  claim if succeeds { planner.assign(season) returns plan and result == plan }
  claim (fails Mistake) == not validation.is_valid(season)

  planner.assign(season)
}

// Adds names, scores, each institute's comparison, the changed talks and the nominations that can't
// be used to the plan that `assign` gave for the season.
pub fn describe(season: Season, plan: Plan) -> Report {
  claim result == report.describe(season, plan)

  report.describe(season, plan)
}
