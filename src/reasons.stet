// Why a nomination can't be used, and why a talk has changed.
//
// An invitation lapses for the reasons that rule out a nomination, except for notice. The library's
// callers match on both types, so `Why` has to list those cases too, but each takes its meaning
// from the `Reason` of the same name.
import json { Json }
import time { Date }
import ./dates
import ./season { Member, Talk, can_give, needs_more_notice }

pub type Reason = topic | dates | topic_and_dates | declined | notice

// Nobody was invited, the invitation stood, or it lapsed.
pub type Why = new | moved | topic | dates | topic_and_dates | declined

// In the tables and the JSON, every other case is written as its name.
const both = "topic and dates"

pub Reason is Json { topic_and_dates as both }

pub Why is Json { topic_and_dates as both }

pub Reason is Shown {
  fn text(self) -> Text {
    if self is :topic_and_dates { both } else { @name }
  }
}

pub Why is Shown {
  fn text(self) -> Text {
    if Reason.from_name(@name) is some(reason) { "{reason}" } else { @name }
  }
}

// The reason says why the member can't give the talk. A decline replaces any other. Otherwise it
// names all of topic and dates that they lack, and nothing else.
spec fn explains(reason: Reason, member: Member, talk: Talk) -> Bool {
  if member.declined.has(talk.name) { return reason is :declined }

  is_available = every day in talk.dates.from.day_number()..=talk.dates.to.day_number() {
    dates.is_in_any(member.available, day)
  }

  reason is not :declined | :notice
    and (reason is :dates) == member.topics.has(talk.topic)
    and (reason is :topic) == is_available
}

// Notice is the reason only if there's no other.
pub spec fn Reason.is_true_of(self, member: Member, talk: Talk, as_of: Date) -> Bool {
  if self is not :notice { return explains(self, member, talk) }
  can_give(member, talk) and needs_more_notice(member, talk, as_of)
}

// The member is the one who was invited to the talk.
internal spec fn Why.is_true_of(self, member: Member, talk: Talk) -> Bool {
  match self {
    :new => false
    :moved => can_give(member, talk)
    :topic => explains(:topic, member, talk)
    :dates => explains(:dates, member, talk)
    :topic_and_dates => explains(:topic_and_dates, member, talk)
    :declined => explains(:declined, member, talk)
  }
}

// Why the member can't give the talk, or none if they can.
pub fn reason_against(member: Member, talk: Talk) -> Reason? {
  claim (result is none) == can_give(member, talk)
  claim if result is some(reason) { explains(reason, member, talk) }

  if member.declined.has(talk.name) { return :declined }
  match (member.topics.has(talk.topic), dates.covers(member.available, talk.dates)) {
    (true, true) => none
    (false, true) => :topic
    (true, false) => :dates
    (false, false) => :topic_and_dates
  }
}

// Why a talk has gone from the member who was invited to it.
pub fn why_lost(invited: Member, talk: Talk) -> Why {
  claim result.is_true_of(invited, talk)

  reason = reason_against(invited, talk) else return :moved
  Why.from_name(reason.name) else panic("notice never makes an invitation lapse")
}
