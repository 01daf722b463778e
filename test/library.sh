#!/bin/sh
# Adds the library to another project, as its users do, and calls it. It runs in an empty folder.
set -eu

library=$(cd "$(dirname "$0")/.." && pwd)
mkdir caller
cd caller
stet new . tool empty
stet add "$library" committee/conference_talks

# It builds each part of a season, reads each part of the answer, and catches each refusal.
cat > src/main.stet <<'END'
import committee/conference_talks as lib { Institute, Member, Period, Policy, Season, Talk }
import json

fn main() {
  dates = json.decode<Period>(`{"from": "2027-07-12", "to": "2027-07-16"}`)
  ann = Member {
    name: lib.Name("Ann"),
    institute: "CERN",
    stage: lib.Stage.student,
    topics: ["higgs"],
    available: [dates],
    service_months: lib.Months.units(150),
  }

  var season = Season {
    as_of: dates.from,
    topics: ["higgs"],
    institutes: [Institute { name: "CERN" }],
    talks: [Talk { name: "EPS", topic: "higgs", dates }],
    members: [Member { ..ann, name: "Bo", stage: :senior }, ann],
    policy: Policy { past_talk: 65_535, institute_step: lib.Positive(100) },
  }

  print_plan(season)
  print_refusal(Season { ..season, members: [ann, ann] })
  kek = Institute { name: "KEK", membership: 8 }
  print_refusal(Season { ..season, institutes: season.institutes + [kek] })
  print_unusable(Season { ..season, members: [Member { ..ann, topics: [], nominated_for: ["EPS"] }] })
  print_unusable(Season { ..season, members: [Member { ..ann, notice_days: 1, nominated_for: ["EPS"] }] })
  eps = Talk { ..season.talks[0], invited: "Ann" }
  print_change(Season { ..season, talks: [eps], members: [season.members[0], Member { ..ann, declined: ["EPS"] }] })
  print_refusal(Season { ..season, talks: [eps, Talk { ..eps, name: "ICHEP" }] })
  print_refusal(Season { ..season, as_of: dates.to, talks: [Talk { ..eps, name: "ICHEP" }], members: [Member { ..ann, topics: [] }] })
  print_missed(Season { ..season, as_of: dates.to, talks: [eps, Talk { ..eps, name: "ICHEP", invited: none }] })
  season.members[0].past_talks = List.filled(70_000, dates.from)
  print_refusal(season)
}

fn print_plan(season: Season) {
  plan: lib.Plan = lib.assign(season)
  share: lib.Share = plan.shares[0]
  Console.print("plan: {plan.speakers.filter_map(speaker => speaker)} {plan.backups} {share.fair}")

  report: lib.Report = lib.describe(season, plan)
  slot: lib.Slot = report.talks[0]
  backup: lib.Choice = slot.backups[0]
  score: lib.Score = backup.score
  row: lib.Comparison = report.institutes[0]
  difference: lib.Talks = row.difference
  Console.print("report: {slot.talk} {backup.name} {score.service} {row.institute} {difference}")
  Console.print(report.tables().lines()[0])
}

fn print_unusable(season: Season) {
  row: lib.UnusableNomination = lib.describe(season, lib.assign(season)).unusable_nominations[0]
  reason: lib.Reason = row.reason
  Console.print("unusable: {row.member} {row.talk} {reason}")
}

fn print_change(season: Season) {
  report = lib.describe(season, lib.assign(season))
  row: lib.Change = report.changes[0]
  why: lib.Why = row.why
  Console.print("change: {row.talk} {row.was else "-"} {row.now else "-"} {why} of {report.invitations}")
}

fn print_missed(season: Season) {
  slots = lib.describe(season, lib.assign(season)).talks
  Console.print("missed: {slots.map(slot => slot.is_missed)}")
}

fn print_refusal(season: Season) {
  _ = lib.assign(season) catch e {
    match e {
      lib.Mistake(mistake) => if mistake is :duplicate(kind, name) and kind == lib.Kind.member {
        Console.print("duplicate: {name}")
      } else if mistake is :membership_missing(institute, given_by) {
        Console.print("missing: {institute} {given_by}")
      } else if mistake is :invited_twice(member, first, second) {
        Console.print("twice: {member} {first} {second}")
      } else if mistake is :started_without_speaker(talk) {
        Console.print("started: {talk}")
      }
      lib.TooLarge(_) => Console.print("too large")
    }
  }
}
END

stet run > printed
diff - printed <<'END'
plan: [1] [[0]] 1.00
report: EPS Bo 30 CERN 0.00
Filled 1 of 1 talk.
duplicate: Ann
missing: CERN KEK
unusable: Ann EPS topic
unusable: Ann EPS notice
change: EPS Ann Bo declined of 1
twice: Ann EPS ICHEP
started: ICHEP
missed: [false, true]
too large
END
