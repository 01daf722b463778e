// `assign` turns a season into a plan, and checks it.
import ./backups
import ./eligibility { is_eligible }
import ./fairness
import ./guarantees { filled_count, is_allowed }
import ./invitations
import ./names
import ./season { Season, can_give, needs_more_notice, status_in }
import ./shares { Share }
import ./solver
import ./validation

part proofs/planner

// A member is given by their position in the season's `members`.
pub data Plan {
  speakers: List<Size?>,      // For each talk. It's none if the talk is empty.
  backups: List<List<Size>>,  // For each talk, best first.
  shares: List<Share>,        // For each institute.
}

// Fills as many talks as can be filled. Of the ways to do that, it keeps the most invitations, and
// of those, takes one with the highest total of scores less institute costs. It fails with a
// validation.Mistake or a flows.TooLarge.
pub fn assign(season: Season) -> Plan {
  claim (fails validation.Mistake) == not validation.is_valid(season)
  claim if succeeds { is_allowed(season, result.speakers) }
  claim if succeeds { backups.are_allowed(season, result.speakers, result.backups) }
  claim if succeeds {
    backups.are_best(season, result.shares, result.speakers, result.backups)
  }

  // Nobody gets a second talk by being listed again.
  claim if succeeds {
    every talk, speaker in result.speakers {
      every earlier in 0..talk {
        if speaker is some(one) and result.speakers[earlier] is some(other) {
          names.key(season.members[one].name) != names.key(season.members[other].name)
        }
      }
    }
  }

  // No plan fills more talks.
  claim if succeeds {
    every other: List<Size?> {
      if is_allowed(season, other) { filled_count(other) <= filled_count(result.speakers) }
    }
  }

  claim if succeeds { invitations.keeps_the_most(season, result.speakers) }

  // Nor does one that fills and keeps as many have a higher total, with shares of just the filled
  // talks.
  claim if succeeds {
    shares.are_fair(season, filled_count(result.speakers), result.shares)
  }

  claim if succeeds { fairness.is_best(season, result.shares, result.speakers) }

  // One institute's head count is never weighed against another's listed members.
  claim if succeeds { shares.are_measured_alike(season, result.shares) }

  validation.validate(season)
  proof validation.names_differ(season)  // Without this, the proof needs a long search.
  solution = solver.solve(season)
  if not guarantees.confirms_allowed_and_fullest(season, solution.speakers, solution.contested) {
    panic("the solver's answer breaks a guarantee")
  }

  if not invitations.confirms_most_kept(season, solution.speakers, solution.kept_prices) {
    panic("the solver's answer isn't shown to keep the most invitations")
  }

  divided = shares.divide(season, solution.speakers.count(speaker => speaker is not none))
  if not fairness.confirms_best_total(season, divided, solution.speakers, solution.prices) {
    panic("the solver's answer isn't shown to have the best total")
  }

  prove every other: List<Size?> {
    if is_allowed(season, other) { filled_count(other) <= filled_count(solution.speakers) }
  } by {
    guarantees.bottleneck_limits(season, solution.speakers, solution.contested, other)
  }

  Plan {
    speakers: solution.speakers,
    backups: backups.choose(season, solution.speakers, divided),
    shares: divided,
  }
}
