// Calls the library on the example season, with more weight on job hunting.
import conference_talks { Season }
import json

const example: [u8] = embed "season.json"

fn main() {
  var season = json.decode_strict<Season>(example)
  season.policy.job_hunting = 500

  plan = conference_talks.assign(season)
  for index, talk in season.talks {
    if plan.speakers[index] is some(member) {
      Console.print("{talk.name}: {season.members[member].name}")
    }
  }
}
