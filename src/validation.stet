// Finds the slips in a season that would otherwise change the plan without anyone noticing.
import ./names
import ./season { Name, Season }

pub type Kind = topic | institute | talk | member

pub type Mistake =
  | duplicate(kind: Kind, name: Text)
  | unknown(kind: Kind, name: Text, used_by: Text)
  | membership_too_small(institute: Text, listed: Int)

pub Mistake is Shown {
  fn text(self) -> Text {
    match self {
      :duplicate(kind, name) => "the {kind.name} \"{name}\" is listed twice"
      :unknown(kind, name, used_by) => "\"{used_by}\" names an unknown {kind.name}, \"{name}\""
      :membership_too_small(institute, listed) =>
        "the membership of \"{institute}\" is less than the {listed} listed among the members"
    }
  }
}

// Fails with the first mistake that it finds.
pub fn validate(season: Season) {
  topics = declare(:topic, season.topics)
  institutes = declare(:institute, season.institutes.map(institute => institute.name))
  talks = declare(:talk, season.talks.map(talk => talk.name))
  _ = declare(:member, season.members.map(member => member.name))

  for talk in season.talks { topics.look_up(talk.topic, talk.name) }
  for member in season.members {
    institutes.look_up(member.institute, member.name)
    for topic in member.topics { topics.look_up(topic, member.name) }
    for talk in member.nominated_for { talks.look_up(talk, member.name) }
  }

  for institute in season.institutes {
    listed = season.listed_members(institute)
    if institute.membership is some(membership) and membership < listed {
      fail Mistake.membership_too_small(institute.name, listed)
    }
  }
}

type Declared { kind: Kind, names: Set<Text> }

// Names that have the same key are duplicates, since a member who was entered twice in that way
// could get two talks.
fn declare(kind: Kind, listed: [Name]) -> Declared {
  var keys = Set<Text>(), declared = Declared { kind, names: Set() }
  for name in listed {
    if not keys.add(names.key(name)) { fail Mistake.duplicate(kind, name) }
    declared.names.add(name)
  }

  declared
}

fn Declared.look_up(self, name: Str, used_by: Str) {
  if not @names.has(name) { fail Mistake.unknown(@kind, name, used_by) }
}
