// A plan as the committee reads it: by name, with each score, and each institute beside its share.
import json { Json }
import unicode
import ./dates { Period }
import ./planner { Plan }
import ./scoring { Score }
import ./season { Member, Season, Talk }
import ./shares { Talks }

pub data Report is Json { talks: List<Slot>, institutes: List<Comparison> }

pub data Slot { talk: Text, dates: Period, speaker: Choice?, backups: List<Choice> }
pub data Choice { name: Text, institute: Text, points: Int, score: Score }

pub data Comparison {
  institute: Text,
  membership: Int,
  fair_share: Talks,
  talks: Int,
  difference: Talks,  // It's positive if the institute has more than its share.
}

Slot is Json { writes_null = true }

// The plan has to be the one for this season. Talks and institutes stay in the season's order.
pub fn describe(season: Season, plan: Plan) -> Report {
  held = season.talks_of_each_institute(plan.speakers)
  Report {
    talks: List.filled_by(season.talks.size, index => {
      talk = season.talks[index]
      Slot {
        talk: talk.name,
        dates: talk.dates,
        speaker: plan.speakers[index].map(member => choice(season, season.members[member], talk)),
        backups: plan.backups[index].map(member => choice(season, season.members[member], talk)),
      }
    }),
    institutes: List.filled_by(season.institutes.size, index => {
      share = plan.shares[index]
      Comparison {
        institute: season.institutes[index].name,
        membership: share.membership,
        fair_share: share.fair,
        talks: held[index],
        difference: Talks.units(held[index] * 100) - share.fair,
      }
    }),
  }
}

fn choice(season: Season, member: Member, talk: Talk) -> Choice {
  score = scoring.score(member, talk, season.policy, season.as_of)
  Choice { name: member.name, institute: member.institute, points: score.total(), score }
}

pub fn Report.tables(self) -> Text {
  filled = @talks.count(slot => slot.speaker is not none)
  summary = "Filled {filled} of {@talks.size.with_noun("talk", "talks")}.\n"
  [summary, talk_table(@talks), institute_table(@institutes)].join("\n")
}

fn talk_table(slots: [Slot]) -> Text {
  var rows: List<List<Text>> = [["Talk", "Starts", "Speaker", "Institute", "Points", "Backups"]]
  for slot in slots {
    var row: List<Text> = [slot.talk, "{slot.dates.from}"]
    if slot.speaker is some(speaker) {
      backups = slot.backups.map(backup => backup.name).join("; ")
      row.append([
        speaker.name,
        speaker.institute,
        "{speaker.points}",
        if backups == "" { "-" } else { backups },
      ])
    } else {
      row.push("(empty)")
    }

    rows.push(row)
  }

  unicode.format_table(rows, [:left, :left, :left, :left, :right])
}

fn institute_table(comparisons: [Comparison]) -> Text {
  var rows: List<List<Text>> = [["Institute", "Members", "Fair share", "Talks", "Difference"]]
  for row in comparisons {
    sign = if row.difference > 0 { "+" } else { "" }
    rows.push([
      row.institute,
      "{row.membership}",
      "{row.fair_share}",
      "{row.talks}",
      "{sign}{row.difference}",
    ])
  }

  unicode.format_table(rows, [:left, :right, :right, :right, :right])
}
