// Finds the nominations that can't be used, which may come from a slip in a member's topics or
// dates.
import json { Json }
import ./dates
import ./season { Member, Season, Talk, is_eligible }

pub data Unusable { member: Text, talk: Text, reason: Reason }

pub type Reason = topic | dates | topic_and_dates

pub Reason is Json { topic_and_dates as "topic and dates" }

pub Reason is Shown {
  fn text(self) -> Text {
    match self {
      :topic => "topic"
      :dates => "dates"
      :topic_and_dates => "topic and dates"
    }
  }
}

// The reason names all that rules the member out, and nothing else.
spec fn Reason.is_true_of(self, member: Member, talk: Talk) -> Bool {
  is_available = every day in talk.dates.from.day_number()..=talk.dates.to.day_number() {
    dates.is_in_any(member.available, day)
  }

  (self is :dates) == member.topics.has(talk.topic) and (self is :topic) == is_available
}

fn reason_against(member: Member, talk: Talk) -> Reason? {
  claim (result is none) == is_eligible(member, talk)
  claim if result is some(reason) { reason.is_true_of(member, talk) }

  match (member.topics.has(talk.topic), dates.covers(member.available, talk.dates)) {
    (true, true) => none
    (false, true) => :topic
    (true, false) => :dates
    (false, false) => :topic_and_dates
  }
}

// They're in the season's order of talks, and within a talk in its order of members.
pub fn unusable(season: Season) -> List<Unusable> {
  var listed = List<Unusable>()
  for talk in season.talks {
    for member in season.members {
      if member.nominated_for.has(talk.name) and reason_against(member, talk) is some(reason) {
        listed.push(Unusable { member: member.name, talk: talk.name, reason })
      }
    }
  }

  listed
}
