// The tests in this folder run the whole command, and compare all that it prints. Most of them edit
// the example season.
import server/scenarios { CommandResult }
import ../main { run_tool }

pub const example: Str = embed "../../examples/season.json"

pub const example_plan = """
  Filled 3 of 4 talks.

  Talk            Starts      Speaker     Institute  Points  Backups
  Moriond Higgs   2027-03-14  Emi Sato    KEK           230  Bruno Keller
  Moriond top     2027-03-21  Ada Okafor  CERN          680  -
  EPS Higgs       2027-07-12  Chen Wei    DESY          530  Dana Roth; Bruno Keller
  Vertex upgrade  2027-09-06  (empty)

  Institute  Members  Fair share  Talks  Difference
  CERN            20        1.50      1       -0.50
  DESY            12        0.90      1       +0.10
  KEK              8        0.60      1       +0.40

  """

pub fn expect_output(input: Str, stdout: Str, args: Str = "") {
  expect run_tool(args, input) == CommandResult { stdout }
}

pub fn expect_refusal(input: Str, message: Str, args: Str = "") {
  expect run_tool(args, input) == CommandResult { exit_code: 1, stderr: "talks: {message}\n" }
}

// A replacement in a season's JSON.
pub data Edit { original: Text, changed: Text }

pub fn edited(season: Str, edits: [Edit]) -> Text {
  var text = copy season
  for each_edit in edits {
    expect text.contains(each_edit.original)
    text = text.replace(each_edit.original, each_edit.changed)
  }

  text
}

pub fn example_with(edits: [Edit]) -> Text { edited(example, edits) }

pub fn retype(original: Str, changed: Str) -> Edit { Edit { original, changed } }

// Adds a field to the talk or member of this name.
pub fn field(name: Str, key: Str, value: Str) -> Edit {
  retype("\"name\": \"{name}\"", "\"name\": \"{name}\", \"{key}\": {value}")
}

pub fn invite(talk: Str, member: Str) -> Edit { field(talk, "invited", "\"{member}\"") }

pub fn decline(member: Str, talk: Str) -> Edit { field(member, "declined", "[\"{talk}\"]") }

pub fn notice(member: Str, days: Int) -> Edit { field(member, "notice_days", "{days}") }

pub fn as_of(date: Str) -> Edit { retype(`"as_of": "2027-01-07"`, "\"as_of\": \"{date}\"") }

pub fn no_head_count(count: Int) -> Edit { retype(", \"membership\": {count}", "") }

pub fn ada_is_free_from(date: Str) -> Edit {
  before = `"top"], "available": [{"from": "`
  retype(before + "2027-03-01", before + date)
}

// Invites the speakers of `example_plan`, and then adds the news.
pub fn with_invitations(news: [Edit]) -> List<Edit> {
  var edits: List<Edit> = [
    invite("Moriond Higgs", "Emi Sato"),
    invite("Moriond top", "Ada Okafor"),
    invite("EPS Higgs", "Chen Wei"),
  ]

  edits.extend(news)
  edits
}

// A season of one talk. Ada is free all month, and Bruno, its nominee, on just its days.
pub fn eps_season(institutes: Str) -> Text {
  season = `
    {
      "as_of": "2027-01-07", "topics": ["higgs", "top"], "institutes": INSTITUTES,
      "talks": [{
        "name": "EPS Higgs", "topic": "higgs", "dates": {"from": "2027-07-12", "to": "2027-07-16"}
      }],
      "members": [{
        "name": "Ada Okafor", "institute": "CERN", "stage": "postdoc", "topics": ["higgs"],
        "available": [{"from": "2027-07-01", "to": "2027-07-31"}], "job_hunting": true
      }, {
        "name": "Bruno Keller", "institute": "CERN", "stage": "senior", "topics": ["higgs"],
        "available": [
          {"from": "2027-07-12", "to": "2027-07-14"}, {"from": "2027-07-15", "to": "2027-07-16"}
        ],
        "nominated_for": ["EPS Higgs"]}]
    }
    `
  season.replace("INSTITUTES", institutes)
}

// Spells out EPS_DATES and ALL_YEAR in a season or a plan.
pub fn with_dates(shape: Str) -> Text {
  shape
    .replace("EPS_DATES", `"dates": {"from": "2027-07-12", "to": "2027-07-16"}`)
    .replace("ALL_YEAR", `"available": [{"from": "2027-01-01", "to": "2027-12-31"}]`)
}
