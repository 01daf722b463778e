// How strong a member's case for a talk is, in whole points.
import time { Date }
import ./season { Member, Policy, Positive, Talk }

// The parts are kept apart so that the committee can explain a choice.
pub data Score { service: Int, stage: Int, job_hunting: Int, nomination: Int, past_talks: Int }

pub fn Score.total(self) -> Int { @service + @stage + @job_hunting + @nomination + @past_talks }

pub fn score(member: Member, talk: Talk, policy: Policy, as_of: Date) -> Score {
  // Nothing but a past talk ever counts against a member.
  claim result.service >= 0, result.stage >= 0, result.job_hunting >= 0, result.nomination >= 0

  Score {
    service: member.service_months.units * policy.service_month / 100,
    stage: match member.stage {
      :student => policy.student
      :postdoc => policy.postdoc
      :senior => policy.senior
    },
    job_hunting: if member.job_hunting { policy.job_hunting } else { 0 },
    nomination: if member.nominated_for.has(talk.name) { policy.nomination } else { 0 },
    past_talks: -member.past_talks.sum(given => {
      faded(policy.past_talk, time.days_between(given, as_of), policy.half_life_days)
    }),
  }
}

// What is left of `weight` after `age` days. It halves with each half-life, and falls in a straight
// line in between. A talk that's still to come counts in full.
pub fn faded(weight: u16, age: Int, half_life: Positive) -> Int {
  claim 0 <= result <= weight

  if age <= 0 { return weight }
  halvings = age / half_life
  if halvings >= 16 { return 0 }  // The weight has only 16 bits.

  start = Int(weight) >> halvings
  start - (start - start / 2) * (age % half_life) / half_life
}

pub proof fn an_older_talk_never_weighs_more(
  weight: u16,
  newer: Int,
  older: Int,
  half_life: Positive,
) {
  require newer <= older

  claim faded(weight, older, half_life) <= faded(weight, newer, half_life)
}
