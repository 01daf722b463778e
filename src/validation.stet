// Finds the slips in a season that would otherwise change the plan without anyone noticing.
import ./names
import ./season { Institute, Member, Name, Season, Talk, status_in }

pub type Kind = topic | institute | talk | member

pub type Mistake =
  | duplicate(kind: Kind, name: Text)
  | unknown(kind: Kind, name: Text, used_by: Text)
  | membership_too_small(institute: Text, listed: Int)
  | membership_missing(institute: Text, given_by: Text)
  | invited_twice(member: Text, first: Text, second: Text)
  // The talk has started, and its invited member lacks its topic or dates but hasn't declined it.
  // Despite the name, a talk that just has no speaker is missed, and isn't a mistake. Callers rely
  // on this name and its message, so they stay.
  | started_without_speaker(talk: Text)

pub Mistake is Shown {
  fn text(self) -> Text {
    match self {
      :duplicate(kind, name) => "the {kind.name} \"{name}\" is listed twice"
      :unknown(kind, name, used_by) => "\"{used_by}\" names an unknown {kind.name}, \"{name}\""
      :membership_too_small(institute, listed) =>
        "the membership of \"{institute}\" is less than the {listed} listed among the members"
      :membership_missing(institute, given_by) =>
        "\"{institute}\" has no membership, though \"{given_by}\" has one: "
          + "give it for every institute or for none"
      :invited_twice(member, first, second) =>
        "\"{member}\" is invited to both \"{first}\" and \"{second}\""
      :started_without_speaker(talk) =>
        "\"{talk}\" has started, but has no invited member who could give it"
    }
  }
}

// Nothing is listed twice, all that's mentioned is declared, no head count is too small or missing,
// nobody has two invitations, and each talk that has started was either given or missed.
pub spec fn is_valid(season: Season) -> Bool {
  names.are_distinct(season.topics)
    and names.are_distinct(season.institutes.map(institute => institute.name))
    and names.are_distinct(season.talks.map(talk => talk.name))
    and names.are_distinct(season.members.map(member => member.name))
    and (every talk in season.talks { mentions_declared_names(season, talk) })
    and (every member in season.members { uses_declared_names(season, member) })
    and (every institute in season.institutes { counts_its_members(season, institute) })
    and counts_all_or_none(season.institutes)
    and invites_nobody_twice(season.talks)
    and started_talks_are_settled(season)
}

spec fn mentions_declared_names(season: Season, talk: Talk) -> Bool {
  season.topics.has(talk.topic)
    and if talk.invited is some(name) { season.members.map(member => member.name).has(name) }
}

spec fn uses_declared_names(season: Season, member: Member) -> Bool {
  season.institutes.map(institute => institute.name).has(member.institute)
    and (every topic in member.topics { season.topics.has(topic) })
    and (every name in member.nominated_for { season.talks.map(talk => talk.name).has(name) })
    and every name in member.declined { season.talks.map(talk => talk.name).has(name) }
}

spec fn counts_its_members(season: Season, institute: Institute) -> Bool {
  if institute.membership is some(count) { count >= season.listed_members(institute) }
}

spec fn counts_all_or_none(institutes: [Institute]) -> Bool {
  (every institute in institutes { institute.membership is not none })
    or every institute in institutes { institute.membership is none }
}

pub spec fn invites_nobody_twice(talks: [Talk]) -> Bool {
  every at, talk in talks {
    every earlier in 0..at {
      talk.invited is none or talks[earlier].invited != talk.invited
    }
  }
}

spec fn started_talks_are_settled(season: Season) -> Bool {
  every talk in season.talks { status_in(talk, season) is not :in_doubt }
}

pub proof fn names_differ(season: Season) {
  require is_valid(season)

  claim season.has_distinct_institutes(), season.has_distinct_talks_and_members()
  claim every one, member in season.members {
    every other, namesake in season.members {
      if one != other { names.key(member.name) != names.key(namesake.name) }
    }
  }
}

// Fails with the first mistake that it finds.
pub fn validate(season: Season) {
  claim succeeds == is_valid(season)

  topics = declare(:topic, season.topics)
  institutes = declare(:institute, season.institutes.map(institute => institute.name))
  talks = declare(:talk, season.talks.map(talk => talk.name))
  members = declare(:member, season.members.map(member => member.name))

  for at, talk in season.talks {
    invariant every done in 0..at { mentions_declared_names(season, season.talks[done]) }

    topics.look_up(talk.topic, talk.name)
    if talk.invited is some(name) { members.look_up(name, talk.name) }
  }

  for at, member in season.members {
    invariant every done in 0..at { uses_declared_names(season, season.members[done]) }

    institutes.look_up(member.institute, member.name)
    topics.look_up_all(member.topics, member.name)
    talks.look_up_all(member.nominated_for, member.name)
    talks.look_up_all(member.declined, member.name)
  }

  for at, institute in season.institutes {
    invariant every done in 0..at { counts_its_members(season, season.institutes[done]) }

    listed = season.listed_members(institute)
    if institute.membership is some(membership) and membership < listed {
      fail Mistake.membership_too_small(institute.name, listed)
    }
  }

  check_invited_once(season.talks)
  check_started_talks(season)

  // This comes last, so that any other mistake is named first.
  check_head_counts(season.institutes)
}

fn check_invited_once(talks: [Talk]) {
  claim succeeds == invites_nobody_twice(talks)

  for at, talk in talks {
    name = talk.invited else continue
    if talks[..at].first_where(earlier => earlier.invited == name) is some(first) {
      fail Mistake.invited_twice(name, first.name, talk.name)
    }
  }
}

fn check_started_talks(season: Season) {
  claim succeeds == started_talks_are_settled(season)

  for talk in season.talks {
    if talk.status_in(season) is :in_doubt { fail Mistake.started_without_speaker(talk.name) }
  }
}

// An institute's listed members are only its hopeful ones, so beside the others' head counts they
// would give it too small a share.
fn check_head_counts(institutes: [Institute]) {
  claim succeeds == counts_all_or_none(institutes)

  uncounted = institutes.first_where(institute => institute.membership is none) else return
  counted = institutes.first_where(institute => institute.membership is not none) else return
  fail Mistake.membership_missing(uncounted.name, counted.name)
}

type Declared { kind: Kind, names: Set<Name> }

// Names that have the same key are duplicates, since a member who was entered twice in that way
// could get two talks.
fn declare(kind: Kind, listed: [Name]) -> Declared {
  claim succeeds == names.are_distinct(listed)
  claim if succeeds {
    every name: Name { result.names.has(name) == listed.has(name) }
  }

  var keys = Set<Text>(), declared = Declared { kind, names: Set() }
  for at, name in listed {
    // The names so far are distinct, and `keys` holds just their keys.
    invariant names.are_distinct(listed[..at])
    invariant every done in 0..at { keys.has(names.key(listed[done])) }
    invariant every key in keys {
      any done in 0..at { names.key(listed[done]) == key }
    }

    if not keys.add(names.key(name)) { fail Mistake.duplicate(kind, name) }
    declared.names.add(name)
  }

  declared
}

fn Declared.look_up(self, name: Name, used_by: Str) {
  if not @names.has(name) { fail Mistake.unknown(@kind, name, used_by) }
}

fn Declared.look_up_all(self, used: [Name], used_by: Str) {
  claim succeeds == every name in used { @names.has(name) }

  for name in used { @look_up(name, used_by) }
}
