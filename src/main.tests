// These tests run the real main on a simulated machine.
import server/scenarios { CommandResult, run_command }

with scenarios

const example: Str = embed "../examples/season.json"

const example_plan = """
  Filled 3 of 4 talks.

  Talk            Starts      Speaker     Institute  Points  Backups
  Moriond Higgs   2027-03-14  Emi Sato    KEK           230  Bruno Keller
  Moriond top     2027-03-21  Ada Okafor  CERN          680  -
  EPS Higgs       2027-07-12  Chen Wei    DESY          530  Dana Roth; Bruno Keller
  Vertex upgrade  2027-09-06  (empty)

  Institute  Members  Fair share  Talks  Difference
  CERN            20        1.50      1       -0.50
  DESY            12        0.90      1       +0.10
  KEK              8        0.60      1       +0.40

  """

// `file` is what season.json holds.
fn run_tool(args: Str, input: Str = "", file: Str = "") -> CommandResult {
  var result = CommandResult {}
  scenarios.run(main, autostart: false, files: [("season.json", file)], () => {
    result = run_command(args, input: input)
  })

  result
}

fn expect_output(input: Str, stdout: Str, args: Str = "") {
  expect run_tool(args, input) == CommandResult { stdout }
}

fn expect_refusal(input: Str, message: Str, args: Str = "") {
  expect run_tool(args, input) == CommandResult { exit_code: 1, stderr: "talks: {message}\n" }
}

// A replacement in a season's JSON.
data Edit { original: Text, changed: Text }

fn edited(season: Str, edits: [Edit]) -> Text {
  var text = copy season
  for each_edit in edits {
    expect text.contains(each_edit.original)
    text = text.replace(each_edit.original, each_edit.changed)
  }

  text
}

fn example_with(edits: [Edit]) -> Text { edited(example, edits) }

fn retype(original: Str, changed: Str) -> Edit { Edit { original, changed } }

// Adds a field to the talk or member of this name.
fn field(name: Str, key: Str, value: Str) -> Edit {
  retype("\"name\": \"{name}\"", "\"name\": \"{name}\", \"{key}\": {value}")
}

fn invite(talk: Str, member: Str) -> Edit { field(talk, "invited", "\"{member}\"") }

fn decline(member: Str, talk: Str) -> Edit { field(member, "declined", "[\"{talk}\"]") }

fn notice(member: Str, days: Int) -> Edit { field(member, "notice_days", "{days}") }

fn as_of(date: Str) -> Edit { retype(`"as_of": "2027-01-07"`, "\"as_of\": \"{date}\"") }

fn no_head_count(count: Int) -> Edit { retype(", \"membership\": {count}", "") }

fn ada_is_free_from(date: Str) -> Edit {
  before = `"top"], "available": [{"from": "`
  retype(before + "2027-03-01", before + date)
}

// Invites the speakers of `example_plan`, and then adds the news.
fn with_invitations(news: [Edit]) -> List<Edit> {
  var edits: List<Edit> = [
    invite("Moriond Higgs", "Emi Sato"),
    invite("Moriond top", "Ada Okafor"),
    invite("EPS Higgs", "Chen Wei"),
  ]

  edits.extend(news)
  edits
}

// A season of one talk. Ada is free all month, and Bruno, its nominee, on just its days.
fn eps_season(institutes: Str) -> Text {
  season = `
    {
      "as_of": "2027-01-07", "topics": ["higgs", "top"], "institutes": INSTITUTES,
      "talks": [{
        "name": "EPS Higgs", "topic": "higgs", "dates": {"from": "2027-07-12", "to": "2027-07-16"}
      }],
      "members": [{
        "name": "Ada Okafor", "institute": "CERN", "stage": "postdoc", "topics": ["higgs"],
        "available": [{"from": "2027-07-01", "to": "2027-07-31"}], "job_hunting": true
      }, {
        "name": "Bruno Keller", "institute": "CERN", "stage": "senior", "topics": ["higgs"],
        "available": [
          {"from": "2027-07-12", "to": "2027-07-14"}, {"from": "2027-07-15", "to": "2027-07-16"}
        ],
        "nominated_for": ["EPS Higgs"]}]
    }
    `
  season.replace("INSTITUTES", institutes)
}

fn with_dates(shape: Str) -> Text {
  shape
    .replace("EPS_DATES", `"dates": {"from": "2027-07-12", "to": "2027-07-16"}`)
    .replace("ALL_YEAR", `"available": [{"from": "2027-01-01", "to": "2027-12-31"}]`)
}

test "the example is planned from a file or from standard input" {
  expect run_tool("season.json", file: example) == CommandResult { stdout: example_plan }
  expect_output(example, example_plan)
}

test "JSON output has the parts of each score, and null for an empty talk" {
  printed = json.parse(run_tool("season.json --json", file: example).stdout)
  talks = printed.at("talks")
  expect talks.item(0).at("speaker").at("name").text() == "Emi Sato"
  expect talks.item(0).at("backups").item(0).at("score").at("past_talks").int() == -468
  expect talks.item(3).at("speaker").json() == "null"
  expect printed.at("institutes").item(0).at("difference").json() == "-0.50"
}

test "a mistake in the season is named, and nothing is planned" {
  (original, changed, message) = each(
    (
      "job_hunting",
      "jobhunting",
      `"members[0]": line 19: jobhunting isn't allowed here. Did you mean job_hunting?`,
    ),
    ("2027-03-20", "2027-03-02", `"talks[0].dates": ends before it begins`),
    ("6.5", "-1", `"members[2].service_months": must be 0 to 1200`),
    (`"backups": 2`, `"institute_step": 0`, `"policy.institute_step": must be at least 1`),
    ("Emi Sato", " ", `"members[4].name": can't be blank`),
    ("Emi Sato", "chen wei", `the member "chen wei" is listed twice`),
    (`["EPS Higgs"]`, `["EPS"]`, `"Chen Wei" names an unknown talk, "EPS"`),
    (
      `"membership": 8`,
      `"membership": 0`,
      `the membership of "KEK" is less than the 1 listed among the members`,
    ),
  )

  expect_refusal(example_with([retype(original, changed)]), message)
}

test "a season with only some head counts is refused" {
  advice = "give it for every institute or for none"
  expect_refusal(
    example_with([no_head_count(20), no_head_count(12)]),
    `"CERN" has no membership, though "KEK" has one: ` + advice,
  )

  zero_and_null = eps_season(
    `[{"name": "DESY", "membership": 0}, {"name": "CERN", "membership": 20}, `
      + `{"name": "KEK", "membership": null}]`
  )

  message = `"KEK" has no membership, though "DESY" has one: ` + advice
  expect_refusal(zero_and_null, message, "--json")
}

test "a head count that's too small is named ahead of one that's missing" {
  expect_refusal(
    eps_season(`[{"name": "DESY"}, {"name": "CERN", "membership": 1}]`),
    `the membership of "CERN" is less than the 2 listed among the members`,
  )
}

test "a head count of 0 is given" {
  input =
    example_with([retype(`"membership": 8}`, `"membership": 8}, {"name": "LAL", "membership": 0}`)])
  stdout = example_plan + "LAL              0        0.00      0        0.00\n"
  expect_output(input, stdout)
}

test "a member who's listed again with other spacing is refused" {
  name = each("Ada  Okafor", "Ada\u{a0}Okafor", "Ada Okafor\u{200b}")
  expect_refusal(example_with([retype("Emi Sato", name)]), "the member \"{name}\" is listed twice")
}

test "a talk isn't given to a member whose name shows nothing" {
  expect_refusal(
    example_with([retype("Emi Sato", "\u{200e}")]),
    `"members[4].name": can't be blank`,
  )
}

test "an invitation to a stranger is refused, and so is a member's second" {
  twice = [
    invite("Moriond Higgs", "Chen Wei"),
    invite("Moriond top", "Ada Okafor"),
    invite("EPS Higgs", "Chen Wei"),
  ]

  expect_refusal(
    example_with([invite("EPS Higgs", "Chen")]),
    `"EPS Higgs" names an unknown member, "Chen"`,
  )
  expect_refusal(
    example_with(twice),
    `"Chen Wei" is invited to both "Moriond Higgs" and "EPS Higgs"`,
  )
}

test "a started talk is refused if its invited member lacks the dates" {
  late = [
    as_of("2027-04-01"),
    invite("Moriond top", "Ada Okafor"),
    invite("EPS Higgs", "Chen Wei"),
    ada_is_free_from("2027-04-01"),
  ]

  expect_refusal(
    example_with(late),
    `"Moriond top" has started, but has no invited member who could give it`,
  )
}

test "null invites nobody" {
  expect_output(example_with([field("EPS Higgs", "invited", "null")]), example_plan)
}

test "a missing file or a wrong option exits with 2" {
  expect run_tool("x")
    == CommandResult { exit_code: 2, stderr: "talks: \"x\": no such file or folder\n" }
  expect run_tool("--wrong").exit_code == 2
}

test "damaged input is planned or refused, and never panics" (position: u16, new_byte: u8?) {
  var input = copy example.bytes
  index = Int(position) % input.size
  if new_byte is some(byte) { input[index] = byte } else { input.truncate(index) }
  output = render_plan(input, false) catch _ { return }
  expect output.starts_with("Filled ")
}

// The JSON for `eps_season`, in which Ada speaks.
fn eps_json(backups: Str, membership: Int, unusable: Str) -> Text {
  shape = `
    {
      "talks": [{
        "talk": "EPS Higgs", "dates": {"from": "2027-07-12", "to": "2027-07-16"},
        "speaker": {
          "name": "Ada Okafor", "institute": "CERN", "points": 500, "score":
            {"service": 0, "stage": 200, "job_hunting": 300, "nomination": 0, "past_talks": 0}
        },
        "backups": [BACKUPS]
      }],
      "institutes": [{
        "institute": "CERN", "membership": COUNT, "fair_share": 1.00, "talks": 1, "difference": 0.00
      }],
      "changes": [],
      "unusable_nominations": [UNUSABLE]
    }
    `
  filled = shape.replace("BACKUPS", backups).replace("COUNT", "{membership}")
  json.pretty(filled.replace("UNUSABLE", unusable)) + "\n"
}

test "the JSON ends with an empty list if a nominee just wasn't chosen" {
  bruno = `{"name":"Bruno Keller","institute":"CERN","points":250,"score":`
    + `{"service":0,"stage":0,"job_hunting":0,"nomination":250,"past_talks":0}}`
  expect_output(eps_season(`[{"name": "CERN"}]`), eps_json(bruno, 2, ""), "--json")
}

test "the JSON ends with the nominations that can't be used" {
  chen = `{"name": "Chen Wei", "institute": "CERN", "stage": "student", "topics": ["top"], `
    + `"available": [], "nominated_for": ["EPS Higgs"]}`
  input = edited(eps_season(`[{"name": "CERN"}]`), [
    retype("2027-07-14", "2027-07-13"),
    retype(`["EPS Higgs"]}`, `["EPS Higgs"]}, ` + chen),
  ])

  unusable = `{"member":"Bruno Keller","talk":"EPS Higgs","reason":"dates"},`
    + `{"member":"Chen Wei","talk":"EPS Higgs","reason":"topic and dates"}`
  expect_output(input, eps_json("", 3, unusable), "--json")
}

test "the tables end with the nominations that can't be used" {
  input = example_with([
    no_head_count(20),
    no_head_count(12),
    no_head_count(8),
    field("Bruno Keller", "nominated_for", `["Vertex upgrade"]`),
    field("Emi Sato", "nominated_for", `["Vertex upgrade", "EPS Higgs"]`),
    field(
      "Dana Roth",
      "nominated_for",
      `["Vertex upgrade", "Moriond Higgs", "Vertex upgrade", "EPS Higgs"]`,
    ),
  ])

  stdout = """
    Filled 3 of 4 talks.

    Talk            Starts      Speaker     Institute  Points  Backups
    Moriond Higgs   2027-03-14  Emi Sato    KEK           230  Chen Wei; Bruno Keller
    Moriond top     2027-03-21  Ada Okafor  CERN          680  -
    EPS Higgs       2027-07-12  Dana Roth   DESY          540  Chen Wei; Bruno Keller
    Vertex upgrade  2027-09-06  (empty)

    Institute  Members  Fair share  Talks  Difference
    CERN             2        1.20      1       -0.20
    DESY             2        1.20      1       -0.20
    KEK              1        0.60      1       +0.40

    Unusable nomination  Talk            Ruled out by
    Dana Roth            Moriond Higgs   dates
    Emi Sato             EPS Higgs       dates
    Bruno Keller         Vertex upgrade  topic
    Dana Roth            Vertex upgrade  dates
    Emi Sato             Vertex upgrade  topic and dates

    """

  expect_output(input, stdout)
}

// Only Ada can give the new tracker talk, and Dana would score far more than Chen, who's invited.
const three_eps_talks = `
  {
    "as_of": "2027-04-01", "topics": ["higgs", "top", "tracker"],
    "institutes": [{"name": "CERN"}, {"name": "DESY"}],
    "talks": [
      {"name": "EPS Higgs", "topic": "higgs", EPS_DATES, "invited": "Ada Okafor"},
      {"name": "EPS top", "topic": "top", EPS_DATES, "invited": "Chen Wei"},
      {"name": "EPS tracker", "topic": "tracker", EPS_DATES}
    ],
    "members": [
      {"name": "Ada Okafor", "institute": "CERN", "stage": "postdoc", ALL_YEAR,
        "topics": ["higgs", "tracker"]},
      {"name": "Bruno Keller", "institute": "CERN", "stage": "senior", ALL_YEAR,
        "topics": ["higgs"]},
      {"name": "Chen Wei", "institute": "DESY", "stage": "student", ALL_YEAR,
        "topics": ["higgs", "top"]},
      {"name": "Dana Roth", "institute": "DESY", "stage": "postdoc", ALL_YEAR,
        "topics": ["top"], "service_months": 24, "job_hunting": true},
      {"name": "Emi Sato", "institute": "DESY", "stage": "student", ALL_YEAR,
        "topics": ["top"], "nominated_for": ["EPS tracker"], "declined": ["EPS tracker"]}
    ]
  }
  `

const three_eps_talks_plan = `
  {
    "talks": [{
      "talk": "EPS Higgs", EPS_DATES,
      "speaker": {"name": "Bruno Keller", "institute": "CERN", "points": 0, "score":
        {"service": 0, "stage": 0, "job_hunting": 0, "nomination": 0, "past_talks": 0}},
      "backups": []
    }, {
      "talk": "EPS top", EPS_DATES,
      "speaker": {"name": "Chen Wei", "institute": "DESY", "points": 150, "score":
        {"service": 0, "stage": 150, "job_hunting": 0, "nomination": 0, "past_talks": 0}},
      "backups": [
        {"name": "Dana Roth", "institute": "DESY", "points": 980, "score":
          {"service": 480, "stage": 200, "job_hunting": 300, "nomination": 0, "past_talks": 0}},
        {"name": "Emi Sato", "institute": "DESY", "points": 150, "score":
          {"service": 0, "stage": 150, "job_hunting": 0, "nomination": 0, "past_talks": 0}}
      ]
    }, {
      "talk": "EPS tracker", EPS_DATES,
      "speaker": {"name": "Ada Okafor", "institute": "CERN", "points": 200, "score":
        {"service": 0, "stage": 200, "job_hunting": 0, "nomination": 0, "past_talks": 0}},
      "backups": []
    }],
    "institutes": [
      {"institute": "CERN", "membership": 2, "fair_share": 1.20, "talks": 2, "difference": 0.80},
      {"institute": "DESY", "membership": 3, "fair_share": 1.80, "talks": 1, "difference": -0.80}
    ],
    "changes": [
      {"talk": "EPS Higgs", "was": "Ada Okafor", "now": "Bruno Keller", "why": "moved"},
      {"talk": "EPS tracker", "was": null, "now": "Ada Okafor", "why": "new"}
    ],
    "unusable_nominations": [{"member": "Emi Sato", "talk": "EPS tracker", "reason": "declined"}]
  }
  `

test "the JSON lists the changed talks before the nominations" {
  stdout = json.pretty(with_dates(three_eps_talks_plan)) + "\n"
  expect_output(with_dates(three_eps_talks), stdout, "--json")
}

test "a declined talk goes to its first backup, and the report says so" {
  news = with_invitations([decline("Chen Wei", "EPS Higgs")])
  stdout = """
    Filled 3 of 4 talks. Kept 2 of 3 invitations.

    Talk            Starts      Speaker     Institute  Points  Backups
    Moriond Higgs   2027-03-14  Emi Sato    KEK           230  Chen Wei; Bruno Keller
    Moriond top     2027-03-21  Ada Okafor  CERN          680  -
    EPS Higgs       2027-07-12  Dana Roth   DESY          290  Bruno Keller
    Vertex upgrade  2027-09-06  (empty)

    Institute  Members  Fair share  Talks  Difference
    CERN            20        1.50      1       -0.50
    DESY            12        0.90      1       +0.10
    KEK              8        0.60      1       +0.40

    Changed talk  Was       Now        Why
    EPS Higgs     Chen Wei  Dana Roth  declined

    Unusable nomination  Talk       Ruled out by
    Chen Wei             EPS Higgs  declined

    """

  expect_output(example_with(news), stdout)
}

test "a speaker who won't move declines the other talk" {
  news = [
    invite("Moriond Higgs", "Ada Okafor"),
    invite("EPS Higgs", "Bruno Keller"),
    field("Vertex upgrade", "invited", "null"),
    decline("Ada Okafor", "Moriond top"),
    field("Dana Roth", "declined", `["EPS Higgs", "EPS Higgs"]`),
  ]

  stdout = """
    Filled 2 of 4 talks. Kept 2 of 2 invitations.

    Talk            Starts      Speaker       Institute  Points  Backups
    Moriond Higgs   2027-03-14  Ada Okafor    CERN          930  Chen Wei; Emi Sato
    Moriond top     2027-03-21  (empty)
    EPS Higgs       2027-07-12  Bruno Keller  CERN         -188  Chen Wei
    Vertex upgrade  2027-09-06  (empty)

    Institute  Members  Fair share  Talks  Difference
    CERN            20        1.00      2       +1.00
    DESY            12        0.60      0       -0.60
    KEK              8        0.40      0       -0.40

    """

  expect_output(example_with(news), stdout)
}

test "the tables list moved speakers, new ones and lapsed invitations" {
  news = [
    as_of("2027-03-14"),
    invite("Moriond Higgs", "Ada Okafor"),
    invite("EPS Higgs", "Chen Wei"),
    invite("Vertex upgrade", "Dana Roth"),
  ]

  stdout = """
    Filled 3 of 4 talks. Kept 1 of 3 invitations.

    Talk            Starts      Speaker     Institute  Points  Backups
    Moriond Higgs   2027-03-14  Emi Sato    KEK           230  Bruno Keller
    Moriond top     2027-03-21  Ada Okafor  CERN          680  -
    EPS Higgs       2027-07-12  Chen Wei    DESY          530  Dana Roth; Bruno Keller
    Vertex upgrade  2027-09-06  (empty)

    Institute  Members  Fair share  Talks  Difference
    CERN            20        1.50      1       -0.50
    DESY            12        0.90      1       +0.10
    KEK              8        0.60      1       +0.40

    Changed talk    Was         Now         Why
    Moriond Higgs   Ada Okafor  Emi Sato    moved
    Moriond top     -           Ada Okafor  new
    Vertex upgrade  Dana Roth   -           dates

    """

  expect_output(example_with(news), stdout)
}

test "a talk that has been given stays, and makes no nomination unusable" {
  news = [
    as_of("2027-03-15"),
    invite("Moriond Higgs", "Ada Okafor"),
    invite("EPS Higgs", "Chen Wei"),
    retype(`["Moriond Higgs"]`, `["Moriond Higgs", "Moriond top"]`),
    field("Emi Sato", "nominated_for", `["Moriond Higgs"]`),
  ]

  stdout = """
    Filled 2 of 4 talks. Kept 2 of 2 invitations.

    Talk            Starts      Speaker     Institute  Points  Backups
    Moriond Higgs   2027-03-14  Ada Okafor  CERN          930  -
    Moriond top     2027-03-21  (empty)
    EPS Higgs       2027-07-12  Chen Wei    DESY          530  Dana Roth; Bruno Keller
    Vertex upgrade  2027-09-06  (empty)

    Institute  Members  Fair share  Talks  Difference
    CERN            20        1.00      1        0.00
    DESY            12        0.60      1       +0.40
    KEK              8        0.40      0       -0.40

    """

  expect_output(example_with(news), stdout)
}

test "of two backups who tie, the one who drew the earlier lot steps in" {
  season = `
    {
      "as_of": "2027-01-07", "topics": ["higgs", "top"], "institutes": [{"name": "CERN"}],
      "talks": [
        {"name": "EPS Higgs", "topic": "higgs", EPS_DATES, "invited": "Ada Okafor"},
        {"name": "EPS top", "topic": "top", EPS_DATES, "invited": "Dana Roth"}
      ],
      "members": [
        {"name": "Ada Okafor", "institute": "CERN", "stage": "postdoc", ALL_YEAR,
          "topics": ["higgs"], "declined": ["EPS Higgs"]},
        {"name": "Chen Wei", "institute": "CERN", "stage": "student", ALL_YEAR,
          "topics": ["higgs"]},
        {"name": "Bruno Keller", "institute": "CERN", "stage": "student", ALL_YEAR,
          "topics": ["higgs"]},
        {"name": "Dana Roth", "institute": "CERN", "stage": "senior", ALL_YEAR, "topics": ["top"]}
      ]
    }
    `

  stdout = """
    Filled 2 of 2 talks. Kept 1 of 2 invitations.

    Talk       Starts      Speaker       Institute  Points  Backups
    EPS Higgs  2027-07-12  Bruno Keller  CERN          150  Chen Wei
    EPS top    2027-07-12  Dana Roth     CERN            0  -

    Institute  Members  Fair share  Talks  Difference
    CERN             4        2.00      2        0.00

    Changed talk  Was         Now           Why
    EPS Higgs     Ada Okafor  Bruno Keller  declined

    """

  expect_output(with_dates(season), stdout)
}

test "66 days of notice are enough for a talk in 66 days, and 67 aren't" {
  news = [notice("Bruno Keller", 67), notice("Emi Sato", 66)]
  stdout = """
    Filled 3 of 4 talks.

    Talk            Starts      Speaker     Institute  Points  Backups
    Moriond Higgs   2027-03-14  Emi Sato    KEK           230  -
    Moriond top     2027-03-21  Ada Okafor  CERN          680  -
    EPS Higgs       2027-07-12  Chen Wei    DESY          530  Dana Roth; Bruno Keller
    Vertex upgrade  2027-09-06  (empty)

    Institute  Members  Fair share  Talks  Difference
    CERN            20        1.50      1       -0.50
    DESY            12        0.90      1       +0.10
    KEK              8        0.60      1       +0.40

    """

  expect_output(example_with(news), stdout)
}

test "a talk that's declined late passes over a backup who needs more notice" {
  news = with_invitations([
    as_of("2027-06-14"),
    decline("Chen Wei", "EPS Higgs"),
    notice("Bruno Keller", 14),
    notice("Dana Roth", 42),
  ])

  stdout = """
    Filled 3 of 4 talks. Kept 2 of 3 invitations.

    Talk            Starts      Speaker       Institute  Points  Backups
    Moriond Higgs   2027-03-14  Emi Sato      KEK           230  -
    Moriond top     2027-03-21  Ada Okafor    CERN          680  -
    EPS Higgs       2027-07-12  Bruno Keller  CERN          -58  -
    Vertex upgrade  2027-09-06  (empty)

    Institute  Members  Fair share  Talks  Difference
    CERN            20        1.50      2       +0.50
    DESY            12        0.90      0       -0.90
    KEK              8        0.60      1       +0.40

    Changed talk  Was       Now           Why
    EPS Higgs     Chen Wei  Bruno Keller  declined

    Unusable nomination  Talk       Ruled out by
    Chen Wei             EPS Higgs  declined

    """

  expect_output(example_with(news), stdout)
}

test "notice has to be a whole number from 0 to 65535" {
  (value, message) = each(
    ("-1", "must be 0 to 65535"),
    ("65536", "must be 0 to 65535"),
    ("1.5", "must be a whole number"),
    (`"14"`, "must be a whole number"),
    ("null", "is null"),
  )

  expect_refusal(
    example_with([field("Bruno Keller", "notice_days", value)]),
    "\"members[1].notice_days\": {message}",
  )
}

test "a nominee who needs more notice is listed, and may have a later talk" {
  news = [notice("Ada Okafor", 73), notice("Emi Sato", 67)]
  stdout = """
    Filled 3 of 4 talks.

    Talk            Starts      Speaker     Institute  Points  Backups
    Moriond Higgs   2027-03-14  Chen Wei    DESY          280  Bruno Keller
    Moriond top     2027-03-21  Ada Okafor  CERN          680  -
    EPS Higgs       2027-07-12  Dana Roth   DESY          290  Bruno Keller
    Vertex upgrade  2027-09-06  (empty)

    Institute  Members  Fair share  Talks  Difference
    CERN            20        1.50      1       -0.50
    DESY            12        0.90      2       +1.10
    KEK              8        0.60      0       -0.60

    Unusable nomination  Talk           Ruled out by
    Ada Okafor           Moriond Higgs  notice

    """

  expect_output(example_with(news), stdout)
}

test "a talk stays empty if its only speaker needs more notice" {
  news = [notice("Ada Okafor", 74)]
  stdout = """
    Filled 2 of 4 talks.

    Talk            Starts      Speaker     Institute  Points  Backups
    Moriond Higgs   2027-03-14  Chen Wei    DESY          280  Emi Sato; Bruno Keller
    Moriond top     2027-03-21  (empty)
    EPS Higgs       2027-07-12  Ada Okafor  CERN          680  Dana Roth; Bruno Keller
    Vertex upgrade  2027-09-06  (empty)

    Institute  Members  Fair share  Talks  Difference
    CERN            20        1.00      1        0.00
    DESY            12        0.60      1       +0.40
    KEK              8        0.40      0       -0.40

    Unusable nomination  Talk           Ruled out by
    Ada Okafor           Moriond Higgs  notice

    """

  expect_output(example_with(news), stdout)
}

test "a nomination that's ruled out by more than notice keeps its reason" {
  news = [
    retype(`["EPS Higgs"]`, `["EPS Higgs", "Moriond top"]`),
    decline("Chen Wei", "EPS Higgs"),
    notice("Chen Wei", 200),
    field(
      "Dana Roth",
      "nominated_for",
      `["Moriond Higgs", "Moriond top", "EPS Higgs", "Vertex upgrade"]`,
    ),
    notice("Dana Roth", 65_535),
  ]

  stdout = """
    Filled 3 of 4 talks.

    Talk            Starts      Speaker       Institute  Points  Backups
    Moriond Higgs   2027-03-14  Emi Sato      KEK           230  -
    Moriond top     2027-03-21  Ada Okafor    CERN          680  -
    EPS Higgs       2027-07-12  Bruno Keller  CERN         -188  -
    Vertex upgrade  2027-09-06  (empty)

    Institute  Members  Fair share  Talks  Difference
    CERN            20        1.50      2       +0.50
    DESY            12        0.90      0       -0.90
    KEK              8        0.60      1       +0.40

    Unusable nomination  Talk            Ruled out by
    Dana Roth            Moriond Higgs   dates
    Chen Wei             Moriond top     topic
    Dana Roth            Moriond top     topic and dates
    Chen Wei             EPS Higgs       declined
    Dana Roth            EPS Higgs       notice
    Dana Roth            Vertex upgrade  dates

    """

  expect_output(example_with(news), stdout)
}

const started_talk_plan = `
  {
    "talks": [{
      "talk": "Moriond Higgs", "dates": {"from": "2027-03-14", "to": "2027-03-20"},
      "speaker": null, "backups": []
    }, {
      "talk": "Moriond top", "dates": {"from": "2027-03-21", "to": "2027-03-27"},
      "speaker": {"name": "Ada Okafor", "institute": "CERN", "points": 680, "score":
        {"service": 180, "stage": 200, "job_hunting": 300, "nomination": 0, "past_talks": 0}},
      "backups": []
    }, {
      "talk": "EPS Higgs", "dates": {"from": "2027-07-12", "to": "2027-07-16"},
      "speaker": {"name": "Chen Wei", "institute": "DESY", "points": 530, "score":
        {"service": 130, "stage": 150, "job_hunting": 0, "nomination": 250, "past_talks": 0}},
      "backups": [
        {"name": "Dana Roth", "institute": "DESY", "points": 303, "score":
          {"service": 240, "stage": 200, "job_hunting": 0, "nomination": 0, "past_talks": -137}},
        {"name": "Bruno Keller", "institute": "CERN", "points": -133, "score":
          {"service": 280, "stage": 0, "job_hunting": 0, "nomination": 0, "past_talks": -413}}
      ]
    }, {
      "talk": "Vertex upgrade", "dates": {"from": "2027-09-06", "to": "2027-09-10"},
      "speaker": null, "backups": []
    }],
    "institutes": [
      {"institute": "CERN", "membership": 20, "fair_share": 1.00, "talks": 1, "difference": 0.00},
      {"institute": "DESY", "membership": 12, "fair_share": 0.60, "talks": 1, "difference": 0.40},
      {"institute": "KEK", "membership": 8, "fair_share": 0.40, "talks": 0, "difference": -0.40}
    ],
    "changes": CHANGES,
    "unusable_nominations": UNUSABLE
  }
  `

fn started_talk_json(changes: Str, unusable: Str) -> Text {
  json.pretty(started_talk_plan.replace("CHANGES", changes).replace("UNUSABLE", unusable)) + "\n"
}

test "in the JSON, a missed talk is empty, and lists nothing under notice" {
  input = example_with([
    as_of("2027-03-15"),
    retype(`["EPS Higgs"]`, `["EPS Higgs", "Moriond Higgs"]`),
    notice("Chen Wei", 1),
    notice("Emi Sato", 0),
  ])

  stdout = started_talk_json("[]", "[]")
  expect_output(input, stdout, "--json")
}

test "talks that are over are shown as missed, and their members get later ones" {
  stdout = """
    Filled 1 of 4 talks.

    Talk            Starts      Speaker     Institute  Points  Backups
    Moriond Higgs   2027-03-14  (missed)
    Moriond top     2027-03-21  (missed)
    EPS Higgs       2027-07-12  Ada Okafor  CERN          680  Chen Wei; Dana Roth
    Vertex upgrade  2027-09-06  (empty)

    Institute  Members  Fair share  Talks  Difference
    CERN            20        0.50      1       +0.50
    DESY            12        0.30      0       -0.30
    KEK              8        0.20      0       -0.20

    """

  expect_output(example_with([as_of("2027-04-01")]), stdout)
}

test "a talk can still be filled on its first day" {
  stdout = """
    Filled 2 of 4 talks.

    Talk            Starts      Speaker     Institute  Points  Backups
    Moriond Higgs   2027-03-14  (missed)
    Moriond top     2027-03-21  Ada Okafor  CERN          680  -
    EPS Higgs       2027-07-12  Chen Wei    DESY          530  Dana Roth; Bruno Keller
    Vertex upgrade  2027-09-06  (empty)

    Institute  Members  Fair share  Talks  Difference
    CERN            20        1.00      1        0.00
    DESY            12        0.60      1       +0.40
    KEK              8        0.40      0       -0.40

    """

  expect_output(example_with([as_of("2027-03-21")]), stdout)
}

test "a talk that started with nobody invited doesn't stop the plan" {
  news = with_invitations([as_of("2027-09-07")])
  stdout = """
    Filled 3 of 4 talks. Kept 3 of 3 invitations.

    Talk            Starts      Speaker     Institute  Points  Backups
    Moriond Higgs   2027-03-14  Emi Sato    KEK           230  -
    Moriond top     2027-03-21  Ada Okafor  CERN          680  -
    EPS Higgs       2027-07-12  Chen Wei    DESY          530  -
    Vertex upgrade  2027-09-06  (missed)

    Institute  Members  Fair share  Talks  Difference
    CERN            20        1.50      1       -0.50
    DESY            12        0.90      1       +0.10
    KEK              8        0.60      1       +0.40

    """

  expect_output(example_with(news), stdout)
}

test "a started talk that its invited member declined doesn't stop the plan" {
  news = with_invitations([as_of("2027-03-15"), decline("Emi Sato", "Moriond Higgs")])
  stdout = """
    Filled 2 of 4 talks. Kept 2 of 3 invitations.

    Talk            Starts      Speaker     Institute  Points  Backups
    Moriond Higgs   2027-03-14  (missed)
    Moriond top     2027-03-21  Ada Okafor  CERN          680  -
    EPS Higgs       2027-07-12  Chen Wei    DESY          530  Dana Roth; Bruno Keller
    Vertex upgrade  2027-09-06  (empty)

    Institute  Members  Fair share  Talks  Difference
    CERN            20        1.00      1        0.00
    DESY            12        0.60      1       +0.40
    KEK              8        0.40      0       -0.40

    Changed talk   Was       Now  Why
    Moriond Higgs  Emi Sato  -    declined

    """

  expect_output(example_with(news), stdout)
}

test "a member who wasn't invited to a missed talk is free to be a backup" {
  news = [as_of("2027-03-22"), invite("Moriond Higgs", "Emi Sato"), invite("EPS Higgs", "Chen Wei")]
  stdout = """
    Filled 2 of 4 talks. Kept 2 of 2 invitations.

    Talk            Starts      Speaker   Institute  Points  Backups
    Moriond Higgs   2027-03-14  Emi Sato  KEK           230  -
    Moriond top     2027-03-21  (missed)
    EPS Higgs       2027-07-12  Chen Wei  DESY          530  Ada Okafor; Dana Roth
    Vertex upgrade  2027-09-06  (empty)

    Institute  Members  Fair share  Talks  Difference
    CERN            20        1.00      0       -1.00
    DESY            12        0.60      1       +0.40
    KEK              8        0.40      1       +0.60

    """

  expect_output(example_with(news), stdout)
}

test "whoever declined a missed talk may have another, even without its dates" {
  news = [
    as_of("2027-03-15"),
    invite("Moriond Higgs", "Ada Okafor"),
    invite("EPS Higgs", "Chen Wei"),
    decline("Ada Okafor", "Moriond Higgs"),
    ada_is_free_from("2027-03-21"),
  ]

  changes = `[{"talk": "Moriond Higgs", "was": "Ada Okafor", "now": null, "why": "declined"}, `
    + `{"talk": "Moriond top", "was": null, "now": "Ada Okafor", "why": "new"}]`
  unusable = `[{"member": "Ada Okafor", "talk": "Moriond Higgs", "reason": "declined"}]`
  expect_output(example_with(news), started_talk_json(changes, unusable), "--json")
}

test "notice is listed only for a talk to come, even for one who has spoken" {
  news = with_invitations([
    as_of("2027-03-15"),
    notice("Ada Okafor", 1),
    field("Dana Roth", "nominated_for", `["Moriond Higgs", "EPS Higgs"]`),
    notice("Dana Roth", 120),
    retype("2027-03-31", "2027-07-31"),
    field("Emi Sato", "nominated_for", `["EPS Higgs"]`),
    notice("Emi Sato", 150),
  ])

  stdout = """
    Filled 3 of 4 talks. Kept 3 of 3 invitations.

    Talk            Starts      Speaker     Institute  Points  Backups
    Moriond Higgs   2027-03-14  Emi Sato    KEK           230  -
    Moriond top     2027-03-21  Ada Okafor  CERN          680  -
    EPS Higgs       2027-07-12  Chen Wei    DESY          530  Bruno Keller
    Vertex upgrade  2027-09-06  (empty)

    Institute  Members  Fair share  Talks  Difference
    CERN            20        1.50      1       -0.50
    DESY            12        0.90      1       +0.10
    KEK              8        0.60      1       +0.40

    Unusable nomination  Talk           Ruled out by
    Dana Roth            Moriond Higgs  dates
    Dana Roth            EPS Higgs      notice
    Emi Sato             EPS Higgs      notice

    """

  expect_output(example_with(news), stdout)
}

test "a moved speaker who declines while still invited to their old talk keeps it" {
  news = [
    invite("Moriond Higgs", "Ada Okafor"),
    invite("EPS Higgs", "Chen Wei"),
    decline("Ada Okafor", "Moriond top"),
  ]

  stdout = """
    Filled 2 of 4 talks. Kept 2 of 2 invitations.

    Talk            Starts      Speaker     Institute  Points  Backups
    Moriond Higgs   2027-03-14  Ada Okafor  CERN          930  Emi Sato; Bruno Keller
    Moriond top     2027-03-21  (empty)
    EPS Higgs       2027-07-12  Chen Wei    DESY          530  Dana Roth; Bruno Keller
    Vertex upgrade  2027-09-06  (empty)

    Institute  Members  Fair share  Talks  Difference
    CERN            20        1.00      1        0.00
    DESY            12        0.60      1       +0.40
    KEK              8        0.40      0       -0.40

    """

  expect_output(example_with(news), stdout)
}
