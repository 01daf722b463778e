// What a member is worth in place of a talk's speaker. Backups are ranked by this, and the solver
// settles ties by it, so that a declined talk goes to its first backup.
import ./fairness
import ./season { Season }
import ./shares { Share }

// The plan's total if this member gave the talk instead, and nothing else changed.
pub spec fn total_with(
  season: Season,
  shares: [Share],
  speakers: [Size?],
  talk: Int,
  member: Size?,
) -> Int {
  opaque

  if not (0 <= talk < speakers.size) { return 0 }
  fairness.total(season, shares, speakers.with_item_at(talk, member))
}

// How many talks each institute has in a plan.
pub type Tally {
  homes: List<Size>,  // For each member, the position of their institute.
  held: List<Int>,    // For each institute.
}

pub spec fn Tally.is_of(self, season: Season, speakers: [Size?]) -> Bool {
  season.are_homes(@homes)
    and every institute, count in @held { count == season.talks_held(speakers, institute) }
}

// The season has to be valid.
pub fn Tally.new(season: Season, speakers: [Size?]) -> Tally {
  claim if season.has_distinct_institutes() { result.is_of(season, speakers) }

  Tally { homes: season.institute_of_each_member(), held: season.talks_of_each_institute(speakers) }
}

// What a member who scores these points would add to the total, if the talk were empty and they
// filled it. They may be its own speaker.
pub fn Tally.worth(
  self,
  season: Season,
  shares: [Share],
  speakers: [Size?],
  talk: Size,
  member: Size,
  points: Int,
) -> Int {
  claim if @is_of(season, speakers)
      and shares.size == season.institutes.size
      and points == fairness.points_of(season, member, talk) {
    result
      == total_with(season, shares, speakers, talk, member)
        - total_with(season, shares, speakers, talk, none)
  } by {
    worth_of_replacement(season, shares, @homes, speakers, talk, member)
  }

  home = @homes[member]
  is_colleague = speakers[talk] is some(speaker) and @homes[speaker] == home
  nth = if is_colleague { @held[home] } else { @held[home] + 1 }
  points - shares[home].cost(nth, season.policy.institute_step)
}

pub fn Tally.hand_over(edit self, speaker: Size, replacement: Size) {
  @held[@homes[speaker]] -= 1
  @held[@homes[replacement]] += 1
}

proof fn worth_of_replacement(
  season: Season,
  shares: [Share],
  homes: [Size],
  speakers: [Size?],
  talk: Size,
  member: Size,
) {
  require season.are_homes(homes), shares.size == season.institutes.size
  require talk < speakers.size, member < season.members.size

  spec home = homes[member]
  spec keeps_its_talk =
    speakers[talk] is some(speaker) and speaker < homes.size and homes[speaker] == home
  spec nth = season.talks_held(speakers, home) + if keeps_its_talk { 0 } else { 1 }

  claim total_with(season, shares, speakers, talk, member)
      - total_with(season, shares, speakers, talk, none)
    == fairness.points_of(season, member, talk)
      - shares[home].exact_cost(nth, season.policy.institute_step)

  emptied = speakers.with_item_at(talk, none)
  fairness.a_further_talk_is_charged(season, shares, homes, emptied, talk, member)
}
