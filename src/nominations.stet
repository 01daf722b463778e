// Finds the nominations that can't be used, which may come from a slip in a member's topics or
// dates.
import time { Date }
import ./reasons { Reason, reason_against }
import ./season { Member, Season, Talk, can_give, needs_more_notice }

pub data Unusable { member: Text, talk: Text, reason: Reason }

// Notice isn't held against a nominee once the talk has started, since by then nobody has any.
spec fn is_ruled_out(member: Member, talk: Talk, as_of: Date) -> Bool {
  not can_give(member, talk)
    or (not talk.has_started(as_of) and needs_more_notice(member, talk, as_of))
}

fn ruled_out_by(member: Member, talk: Talk, as_of: Date) -> Reason? {
  claim (result is not none) == is_ruled_out(member, talk, as_of)
  claim if result is some(reason) { reason.is_true_of(member, talk, as_of) }

  if reason_against(member, talk) is some(reason) { return reason }
  if not talk.has_started(as_of) and member.needs_more_notice(talk, as_of) { :notice } else { none }
}

spec fn is_unusable(member: Member, talk: Talk, as_of: Date) -> Bool {
  member.nominated_for.has(talk.name) and is_ruled_out(member, talk, as_of)
}

spec fn Unusable.names(self, member: Member, talk: Talk) -> Bool {
  @member == member.name and @talk == talk.name
}

// The row is for one of the season's unusable nominations, and gives its true reason.
spec fn Unusable.is_true(self, season: Season) -> Bool {
  any talk in season.talks {
    any member in season.members {
      @names(member, talk)
        and is_unusable(member, talk, season.as_of)
        and @reason.is_true_of(member, talk, season.as_of)
    }
  }
}

spec fn is_covered(listed: [Unusable], member: Member, talk: Talk, as_of: Date) -> Bool {
  if is_unusable(member, talk, as_of) {
    any row in listed { row.names(member, talk) }
  }
}

// Each row is true, and each unusable nomination has one.
pub spec fn are_listed(season: Season, listed: [Unusable]) -> Bool {
  (every row in listed { row.is_true(season) }) and every talk in season.talks {
    every member in season.members { is_covered(listed, member, talk, season.as_of) }
  }
}

// The row is for a nomination that comes before the one at these positions in the season.
spec fn Unusable.is_before(self, season: Season, talk: Int, member: Int) -> Bool {
  every what, each_talk in season.talks {
    every who, each_member in season.members {
      if @names(each_member, each_talk) { what < talk or (what == talk and who < member) }
    }
  }
}

// Each row comes strictly after the earlier ones, so none is repeated.
pub spec fn are_in_order(season: Season, listed: [Unusable]) -> Bool {
  every at, row in listed {
    every what, talk in season.talks {
      every who, member in season.members {
        if row.names(member, talk) {
          every earlier in 0..at { listed[earlier].is_before(season, what, who) }
        }
      }
    }
  }
}

// They're in the season's order of talks, and within a talk in its order of members.
pub fn unusable(season: Season) -> List<Unusable> {
  claim are_listed(season, result)
  claim if season.has_distinct_talks_and_members() { are_in_order(season, result) }

  var listed = List<Unusable>()
  for what, talk in season.talks {
    for who, member in season.members {
      invariant every row in listed { row.is_true(season) }
      invariant every done in 0..what {
        every other in season.members {
          is_covered(listed, other, season.talks[done], season.as_of)
        }
      }

      invariant if season.has_distinct_talks_and_members() {
        are_in_order(season, listed) and every row in listed { row.is_before(season, what, who) }
      }

      if member.nominated_for.has(talk.name)
          and ruled_out_by(member, talk, season.as_of) is some(reason) {
        listed.push(Unusable { member: member.name, talk: talk.name, reason })
      }
    }
  }

  listed
}

// A pairing has one row, with its true reason, if it's a nomination that's ruled out. Any other has
// none.
pub spec fn are_accounted_for(season: Season, listed: [Unusable]) -> Bool {
  every talk in season.talks {
    every member in season.members { is_accounted_for(listed, member, talk, season.as_of) }
  }
}

spec fn is_accounted_for(listed: [Unusable], member: Member, talk: Talk, as_of: Date) -> Bool {
  listed.count(row => row.names(member, talk)) == Int(is_unusable(member, talk, as_of))
    and every row in listed {
      if row.names(member, talk) { row.reason.is_true_of(member, talk, as_of) }
    }
}

pub proof fn each_is_listed_once(season: Season, listed: [Unusable]) {
  require season.has_distinct_talks_and_members()
  require are_listed(season, listed), are_in_order(season, listed)

  claim are_accounted_for(season, listed)

  prove every what in 0..season.talks.size {
    every who in 0..season.members.size {
      is_accounted_for(listed, season.members[who], season.talks[what], season.as_of)
    }
  }
}
