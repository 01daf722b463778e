// Lays out a report as the tables that the command prints.
part of report

pub fn Report.tables(self) -> Text {
  var parts: List<Text> = [@summary(), talk_table(@talks), institute_table(@institutes)]
  if not @changes.is_empty() { parts.push(change_table(@changes)) }
  if not @unusable_nominations.is_empty() { parts.push(nomination_table(@unusable_nominations)) }
  parts.join("\n")
}

fn Report.summary(self) -> Text {
  filled = @talks.count(slot => slot.speaker is not none)
  var line = "Filled {filled.with_commas()} of {@talks.size.with_noun("talk", "talks")}."
  if @invitations > 0 {
    kept = @invitations - @changes.count(change => change.was is not none)
    line.add(" Kept {kept.with_commas()} of {@invitations.with_noun("invitation", "invitations")}.")
  }

  line + "\n"
}

fn talk_table(slots: [Slot]) -> Text {
  var rows: List<List<Text>> = [["Talk", "Starts", "Speaker", "Institute", "Points", "Backups"]]
  for slot in slots {
    var row: List<Text> = [slot.talk, "{slot.dates.from}"]
    if slot.speaker is some(speaker) {
      backups = slot.backups.map(backup => backup.name).join("; ")
      row.append([
        speaker.name,
        speaker.institute,
        "{speaker.points}",
        if backups == "" { "-" } else { backups },
      ])
    } else {
      row.push(if slot.is_missed { "(missed)" } else { "(empty)" })
    }

    rows.push(row)
  }

  unicode.format_table(rows, [:left, :left, :left, :left, :right])
}

fn institute_table(comparisons: [Comparison]) -> Text {
  var rows: List<List<Text>> = [["Institute", "Members", "Fair share", "Talks", "Difference"]]
  for row in comparisons {
    sign = if row.difference > 0 { "+" } else { "" }
    rows.push([
      row.institute,
      "{row.membership}",
      "{row.fair_share}",
      "{row.talks}",
      "{sign}{row.difference}",
    ])
  }

  unicode.format_table(rows, [:left, :right, :right, :right, :right])
}

fn change_table(changed: [Change]) -> Text {
  var rows: List<List<Text>> = [["Changed talk", "Was", "Now", "Why"]]
  for row in changed {
    rows.push([row.talk, row.was else "-", row.now else "-", "{row.why}"])
  }

  unicode.format_table(rows, [:left, :left, :left, :left])
}

fn nomination_table(unusable: [Unusable]) -> Text {
  var rows: List<List<Text>> = [["Unusable nomination", "Talk", "Ruled out by"]]
  for row in unusable { rows.push([row.member, row.talk, "{row.reason}"]) }
  unicode.format_table(rows, [:left, :left, :left])
}
