// How strong a member's case for a talk is, in whole points.
import time { Date }
import ./season { Member, Policy, Positive, Talk }

// The parts are kept apart so that the committee can explain a choice.
pub data Score { service: Int, stage: Int, job_hunting: Int, nomination: Int, past_talks: Int }

pub fn Score.total(self) -> Int { @service + @stage + @job_hunting + @nomination + @past_talks }

// A score's total, as README.md describes it. The claims about a plan's total are stated in these.
pub spec fn points(member: Member, talk: Talk, policy: Policy, as_of: Date) -> Int {
  var total = member.service_months.units * policy.service_month / 100
  if member.stage is :student { total += policy.student }
  if member.stage is :postdoc { total += policy.postdoc }
  if member.stage is :senior { total += policy.senior }
  if member.job_hunting { total += policy.job_hunting }
  if member.nominated_for.has(talk.name) { total += policy.nomination }
  total - member.past_talks.sum(given => penalty(given, policy, as_of))
}

spec fn penalty(given: Date, policy: Policy, as_of: Date) -> Int {
  faded(policy.past_talk, time.days_between(given, as_of), policy.half_life_days)
}

pub spec fn Score.adds_up_to(self, total: Int) -> Bool {
  @service + @stage + @job_hunting + @nomination + @past_talks == total
}

pub fn score(member: Member, talk: Talk, policy: Policy, as_of: Date) -> Score {
  claim result.adds_up_to(points(member, talk, policy, as_of))

  // Nothing but a past talk ever counts against a member.
  claim result.service >= 0, result.stage >= 0, result.job_hunting >= 0, result.nomination >= 0

  Score {
    service: member.service_months.units * policy.service_month / 100,
    stage: match member.stage {
      :student => policy.student
      :postdoc => policy.postdoc
      :senior => policy.senior
    },
    job_hunting: if member.job_hunting { policy.job_hunting } else { 0 },
    nomination: if member.nominated_for.has(talk.name) { policy.nomination } else { 0 },
    past_talks: -member.past_talks.sum(given => {
      faded(policy.past_talk, time.days_between(given, as_of), policy.half_life_days)
    }),
  }
}

// What is left of `weight` after `age` days. It halves with each half-life, and falls in a straight
// line in between. A talk that's still to come counts in full.
pub fn faded(weight: u16, age: Int, half_life: Positive) -> Int {
  claim 0 <= result <= weight
  claim if age <= 0 { result == weight }

  if age <= 0 { return weight }
  halvings = age / half_life
  if halvings >= 16 { return 0 }  // The weight has only 16 bits.

  start = Int(weight) >> halvings
  start - (start - start / 2) * (age % half_life) / half_life
}

pub proof fn an_older_talk_never_weighs_more(
  weight: u16,
  newer: Int,
  older: Int,
  half_life: Positive,
) {
  require newer <= older

  claim faded(weight, older, half_life) <= faded(weight, newer, half_life)
}

pub proof fn a_past_talk_halves_with_each_half_life(
  weight: u16,
  halvings: u8,
  half_life: Positive,
) {
  spec age = Int(halvings) * half_life

  claim faded(weight, age + half_life, half_life) == faded(weight, age, half_life) / 2
}

// The same member, on a later day.
pub proof fn waiting_never_lowers_a_score(
  member: Member,
  talk: Talk,
  policy: Policy,
  earlier: Date,
  later: Date,
) {
  require earlier.day_number() <= later.day_number()

  claim points(member, talk, policy, later) >= points(member, talk, policy, earlier)

  prove every given in member.past_talks {
    penalty(given, policy, later) <= penalty(given, policy, earlier)
  } by {
    an_older_talk_never_weighs_more(
      policy.past_talk,
      time.days_between(given, earlier),
      time.days_between(given, later),
      policy.half_life_days,
    )
  }
}

// Two members who differ only in that one of their past talks was longer ago for the `rested` one.
pub proof fn an_older_talk_never_lowers_a_score(
  recent: Member,
  rested: Member,
  which: Size,
  older: Date,
  talk: Talk,
  policy: Policy,
  as_of: Date,
) {
  require which < recent.past_talks.size,
    older.day_number() <= recent.past_talks[which].day_number()
  require rested == Member { ..recent, past_talks: rested.past_talks }
  require rested.past_talks == recent.past_talks.with_item_at(which, older)

  claim points(rested, talk, policy, as_of) >= points(recent, talk, policy, as_of)

  an_older_talk_never_weighs_more(
    policy.past_talk,
    time.days_between(recent.past_talks[which], as_of),
    time.days_between(older, as_of),
    policy.half_life_days,
  )
}
