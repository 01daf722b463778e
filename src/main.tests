// These tests run the real main on a simulated machine.
import server/scenarios { CommandResult, run_command }

const example: [u8] = embed "../examples/season.json"

const example_plan = """
  Filled 3 of 4 talks.

  Talk            Starts      Speaker     Institute  Points  Backups
  Moriond Higgs   2027-03-14  Emi Sato    KEK           230  Bruno Keller
  Moriond top     2027-03-21  Ada Okafor  CERN          680  -
  EPS Higgs       2027-07-12  Chen Wei    DESY          530  Dana Roth; Bruno Keller
  Vertex upgrade  2027-09-06  (empty)

  Institute  Members  Fair share  Talks  Difference
  CERN            20        1.50      1       -0.50
  DESY            12        0.90      1       +0.10
  KEK              8        0.60      1       +0.40

  """

fn with_tool(scene: fn()) {
  scenarios.run(main, autostart: false, files: [("season.json", example.utf8_lossy())], scene)
}

test "the example is planned from a file or from standard input" with scenarios {
  with_tool(() => {
    expect run_command("season.json") == CommandResult { stdout: example_plan }
    expect run_command("", input: example.utf8_lossy()) == CommandResult { stdout: example_plan }
  })
}

test "JSON output has the parts of each score, and null for an empty talk" with scenarios {
  with_tool(() => {
    printed = json.parse(run_command("season.json --json").stdout)
    talks = printed.at("talks")
    expect talks.item(0).at("speaker").at("name").text() == "Emi Sato"
    expect talks.item(0).at("backups").item(0).at("score").at("past_talks").int() == -468
    expect talks.item(3).at("speaker").json() == "null"
    expect printed.at("institutes").item(0).at("difference").json() == "-0.50"
  })
}

// The example, with each text replaced by the one beside it.
fn example_with(changes: [(Str, Str)]) -> Text {
  var input = example.utf8_lossy()
  for (original, changed) in changes {
    expect input.contains(original)
    input = input.replace(original, changed)
  }

  input
}

fn expect_refusal(original: Str, changed: Str, message: Str) {
  input = example_with([(original, changed)])
  expect run_command("", input: input)
    == CommandResult { exit_code: 1, stderr: "talks: {message}\n" }
}

test "a mistake in the season is named, and nothing is planned" with scenarios {
  with_tool(() => {
    expect_refusal(
      "job_hunting",
      "jobhunting",
      `"members[0]": line 19: jobhunting isn't allowed here. Did you mean job_hunting?`,
    )
    expect_refusal("2027-03-20", "2027-03-02", `"talks[0].dates": ends before it begins`)
    expect_refusal("6.5", "-1", `"members[2].service_months": must be 0 to 1200`)
    expect_refusal(
      `"backups": 2`,
      `"institute_step": 0`,
      `"policy.institute_step": must be at least 1`,
    )
    expect_refusal("Emi Sato", " ", `"members[4].name": can't be blank`)
    expect_refusal("Emi Sato", "chen wei", `the member "chen wei" is listed twice`)
    expect_refusal(`["EPS Higgs"]`, `["EPS"]`, `"Chen Wei" names an unknown talk, "EPS"`)
    expect_refusal(
      `"membership": 8`,
      `"membership": 0`,
      `the membership of "KEK" is less than the 1 listed among the members`,
    )
  })
}

// A season of one talk. Ada is free all month, and Bruno, its nominee, on just its days.
fn eps_season(institutes: Str) -> Text {
  season = `
    {
      "as_of": "2027-01-07", "topics": ["higgs", "top"], "institutes": INSTITUTES,
      "talks": [{
        "name": "EPS Higgs", "topic": "higgs", "dates": {"from": "2027-07-12", "to": "2027-07-16"}
      }],
      "members": [{
        "name": "Ada Okafor", "institute": "CERN", "stage": "postdoc", "topics": ["higgs"],
        "available": [{"from": "2027-07-01", "to": "2027-07-31"}], "job_hunting": true
      }, {
        "name": "Bruno Keller", "institute": "CERN", "stage": "senior", "topics": ["higgs"],
        "available": [
          {"from": "2027-07-12", "to": "2027-07-14"}, {"from": "2027-07-15", "to": "2027-07-16"}
        ],
        "nominated_for": ["EPS Higgs"]}]
    }
    `
  season.replace("INSTITUTES", institutes)
}

fn missing_count(uncounted: Str, counted: Str) -> CommandResult {
  stderr = "talks: \"{uncounted}\" has no membership, though \"{counted}\" has one: "
    + "give it for every institute or for none\n"
  CommandResult { exit_code: 1, stderr }
}

test "a season with only some head counts is refused" with scenarios {
  only_kek = example_with([(`, "membership": 20`, ""), (`, "membership": 12`, "")])
  zero_and_null = eps_season(
    `[{"name": "DESY", "membership": 0}, {"name": "CERN", "membership": 20}, `
      + `{"name": "KEK", "membership": null}]`
  )

  with_tool(() => {
    expect run_command("", input: only_kek) == missing_count("CERN", "KEK")
    expect run_command("--json", input: zero_and_null) == missing_count("KEK", "DESY")
  })
}

test "a head count that's too small is named ahead of one that's missing" with scenarios {
  input = eps_season(`[{"name": "DESY"}, {"name": "CERN", "membership": 1}]`)
  stderr = "talks: the membership of \"CERN\" is less than the 2 listed among the members\n"
  with_tool(() => {
    expect run_command("", input: input) == CommandResult { exit_code: 1, stderr }
  })
}

test "a head count of 0 is given" with scenarios {
  input = example_with([(`"membership": 8}`, `"membership": 8}, {"name": "LAL", "membership": 0}`)])
  stdout = example_plan + "LAL              0        0.00      0        0.00\n"
  with_tool(() => {
    expect run_command("", input: input) == CommandResult { stdout }
  })
}

test "a member who's listed again with other spacing is refused" with scenarios {
  with_tool(() => {
    for name in ["Ada  Okafor", "Ada\u{a0}Okafor", "Ada Okafor\u{200b}"] {
      run = run_command("", input: example.utf8_lossy().replace("Emi Sato", name))
      expect run.exit_code == 1 and run.stdout == ""
      expect run.stderr.starts_with(`talks: the member "Ada`)
      expect run.stderr.ends_with("\" is listed twice\n")
    }
  })
}

test "a talk isn't given to a member whose name shows nothing" with scenarios {
  with_tool(() => expect_refusal("Emi Sato", "\u{200e}", `"members[4].name": can't be blank`))
}

// The change that adds a field to the example's talk or member of this name.
fn field(name: Str, key: Str, value: Str) -> (Text, Text) {
  ("\"name\": \"{name}\"", "\"name\": \"{name}\", \"{key}\": {value}")
}

fn invite(talk: Str, member: Str) -> (Text, Text) { field(talk, "invited", "\"{member}\"") }

fn run_example(changes: [(Text, Text)], args: Str = "") -> CommandResult {
  run_command(args, input: example_with(changes.map(change => (change.0[..], change.1[..]))))
}

fn refusal(message: Str) -> CommandResult {
  CommandResult { exit_code: 1, stderr: "talks: {message}\n" }
}

test "an invitation to a stranger is refused, and so is a member's second" with scenarios {
  twice = [
    invite("Moriond Higgs", "Chen Wei"),
    invite("Moriond top", "Ada Okafor"),
    invite("EPS Higgs", "Chen Wei"),
  ]

  with_tool(() => {
    expect run_example([invite("EPS Higgs", "Chen")])
      == refusal(`"EPS Higgs" names an unknown member, "Chen"`)
    expect run_example(twice)
      == refusal(`"Chen Wei" is invited to both "Moriond Higgs" and "EPS Higgs"`)
  })
}

fn as_of(date: Str) -> (Text, Text) { ("\"as_of\": \"2027-01-07\"", "\"as_of\": \"{date}\"") }

test "a started talk is refused if its invited member lacks the dates" with scenarios {
  late: List<(Text, Text)> = [
    as_of("2027-04-01"),
    invite("Moriond top", "Ada Okafor"),
    invite("EPS Higgs", "Chen Wei"),
    ada_is_free_from("2027-04-01"),
  ]

  with_tool(() => {
    expect run_example(late)
      == refusal(`"Moriond top" has started, but has no invited member who could give it`)
  })
}

fn ada_is_free_from(date: Str) -> (Text, Text) {
  before = `"top"], "available": [{"from": "`
  (before + "2027-03-01", before + date)
}

test "null invites nobody" with scenarios {
  with_tool(() => {
    expect run_example([field("EPS Higgs", "invited", "null")])
      == CommandResult { stdout: example_plan }
  })
}

test "a missing file or a wrong option exits with 2" with scenarios {
  with_tool(() => {
    expect run_command("x")
      == CommandResult { exit_code: 2, stderr: "talks: \"x\": no such file or folder\n" }
    expect run_command("--wrong").exit_code == 2
  })
}

test "damaged input is planned or refused, and never panics" (position: u16, new_byte: u8?) {
  var input = copy example
  index = Int(position) % input.size
  if new_byte is some(byte) { input[index] = byte } else { input.truncate(index) }
  output = render_plan(input, false) catch _ { return }
  expect output.starts_with("Filled ")
}

// The JSON for `eps_season`, in which Ada speaks.
fn eps_json(backups: Str, membership: Int, unusable: Str) -> Text {
  shape = `
    {
      "talks": [{
        "talk": "EPS Higgs", "dates": {"from": "2027-07-12", "to": "2027-07-16"},
        "speaker": {
          "name": "Ada Okafor", "institute": "CERN", "points": 500, "score":
            {"service": 0, "stage": 200, "job_hunting": 300, "nomination": 0, "past_talks": 0}
        },
        "backups": [BACKUPS]
      }],
      "institutes": [{
        "institute": "CERN", "membership": COUNT, "fair_share": 1.00, "talks": 1, "difference": 0.00
      }],
      "changes": [],
      "unusable_nominations": [UNUSABLE]
    }
    `
  filled = shape.replace("BACKUPS", backups).replace("COUNT", "{membership}")
  json.pretty(filled.replace("UNUSABLE", unusable)) + "\n"
}

test "the JSON ends with an empty list if a nominee just wasn't chosen" with scenarios {
  bruno = `{"name":"Bruno Keller","institute":"CERN","points":250,"score":`
    + `{"service":0,"stage":0,"job_hunting":0,"nomination":250,"past_talks":0}}`
  with_tool(() => {
    expect run_command("--json", input: eps_season(`[{"name": "CERN"}]`))
      == CommandResult { stdout: eps_json(bruno, 2, "") }
  })
}

test "the JSON ends with the nominations that can't be used" with scenarios {
  chen = `{"name": "Chen Wei", "institute": "CERN", "stage": "student", "topics": ["top"], `
    + `"available": [], "nominated_for": ["EPS Higgs"]}`
  input = eps_season(`[{"name": "CERN"}]`)
    .replace("2027-07-14", "2027-07-13")
    .replace(`["EPS Higgs"]}`, `["EPS Higgs"]}, ` + chen)
  unusable = `{"member":"Bruno Keller","talk":"EPS Higgs","reason":"dates"},`
    + `{"member":"Chen Wei","talk":"EPS Higgs","reason":"topic and dates"}`
  with_tool(() => {
    expect run_command("--json", input: input)
      == CommandResult { stdout: eps_json("", 3, unusable) }
  })
}

test "the tables end with the nominations that can't be used" with scenarios {
  input = example_with([
    (`, "membership": 20`, ""),
    (`, "membership": 12`, ""),
    (`, "membership": 8`, ""),
    (`"service_months": 14`, `"service_months": 14, "nominated_for": ["Vertex upgrade"]`),
    (
      `"service_months": 4`,
      `"service_months": 4, "nominated_for": ["Vertex upgrade", "EPS Higgs"]`,
    ),
    (
      `["2025-01-07"]`,
      `["2025-01-07"], `
        + `"nominated_for": ["Vertex upgrade", "Moriond Higgs", "Vertex upgrade", "EPS Higgs"]`,
    ),
  ])

  stdout = """
    Filled 3 of 4 talks.

    Talk            Starts      Speaker     Institute  Points  Backups
    Moriond Higgs   2027-03-14  Emi Sato    KEK           230  Chen Wei; Bruno Keller
    Moriond top     2027-03-21  Ada Okafor  CERN          680  -
    EPS Higgs       2027-07-12  Dana Roth   DESY          540  Chen Wei; Bruno Keller
    Vertex upgrade  2027-09-06  (empty)

    Institute  Members  Fair share  Talks  Difference
    CERN             2        1.20      1       -0.20
    DESY             2        1.20      1       -0.20
    KEK              1        0.60      1       +0.40

    Unusable nomination  Talk            Ruled out by
    Dana Roth            Moriond Higgs   dates
    Emi Sato             EPS Higgs       dates
    Bruno Keller         Vertex upgrade  topic
    Dana Roth            Vertex upgrade  dates
    Emi Sato             Vertex upgrade  topic and dates

    """

  with_tool(() => {
    expect run_command("", input: input) == CommandResult { stdout }
  })
}

// Only Ada can give the new tracker talk, and Dana would score far more than Chen, who's invited.
const three_eps_talks = `
  {
    "as_of": "2027-04-01", "topics": ["higgs", "top", "tracker"],
    "institutes": [{"name": "CERN"}, {"name": "DESY"}],
    "talks": [
      {"name": "EPS Higgs", "topic": "higgs", EPS_DATES, "invited": "Ada Okafor"},
      {"name": "EPS top", "topic": "top", EPS_DATES, "invited": "Chen Wei"},
      {"name": "EPS tracker", "topic": "tracker", EPS_DATES}
    ],
    "members": [
      {"name": "Ada Okafor", "institute": "CERN", "stage": "postdoc", ALL_YEAR,
        "topics": ["higgs", "tracker"]},
      {"name": "Bruno Keller", "institute": "CERN", "stage": "senior", ALL_YEAR,
        "topics": ["higgs"]},
      {"name": "Chen Wei", "institute": "DESY", "stage": "student", ALL_YEAR,
        "topics": ["higgs", "top"]},
      {"name": "Dana Roth", "institute": "DESY", "stage": "postdoc", ALL_YEAR,
        "topics": ["top"], "service_months": 24, "job_hunting": true},
      {"name": "Emi Sato", "institute": "DESY", "stage": "student", ALL_YEAR,
        "topics": ["top"], "nominated_for": ["EPS tracker"], "declined": ["EPS tracker"]}
    ]
  }
  `

fn with_dates(shape: Str) -> Text {
  shape
    .replace("EPS_DATES", `"dates": {"from": "2027-07-12", "to": "2027-07-16"}`)
    .replace("ALL_YEAR", `"available": [{"from": "2027-01-01", "to": "2027-12-31"}]`)
}

const three_eps_talks_plan = `
  {
    "talks": [{
      "talk": "EPS Higgs", EPS_DATES,
      "speaker": {"name": "Bruno Keller", "institute": "CERN", "points": 0, "score":
        {"service": 0, "stage": 0, "job_hunting": 0, "nomination": 0, "past_talks": 0}},
      "backups": []
    }, {
      "talk": "EPS top", EPS_DATES,
      "speaker": {"name": "Chen Wei", "institute": "DESY", "points": 150, "score":
        {"service": 0, "stage": 150, "job_hunting": 0, "nomination": 0, "past_talks": 0}},
      "backups": [
        {"name": "Dana Roth", "institute": "DESY", "points": 980, "score":
          {"service": 480, "stage": 200, "job_hunting": 300, "nomination": 0, "past_talks": 0}},
        {"name": "Emi Sato", "institute": "DESY", "points": 150, "score":
          {"service": 0, "stage": 150, "job_hunting": 0, "nomination": 0, "past_talks": 0}}
      ]
    }, {
      "talk": "EPS tracker", EPS_DATES,
      "speaker": {"name": "Ada Okafor", "institute": "CERN", "points": 200, "score":
        {"service": 0, "stage": 200, "job_hunting": 0, "nomination": 0, "past_talks": 0}},
      "backups": []
    }],
    "institutes": [
      {"institute": "CERN", "membership": 2, "fair_share": 1.20, "talks": 2, "difference": 0.80},
      {"institute": "DESY", "membership": 3, "fair_share": 1.80, "talks": 1, "difference": -0.80}
    ],
    "changes": [
      {"talk": "EPS Higgs", "was": "Ada Okafor", "now": "Bruno Keller", "why": "moved"},
      {"talk": "EPS tracker", "was": null, "now": "Ada Okafor", "why": "new"}
    ],
    "unusable_nominations": [{"member": "Emi Sato", "talk": "EPS tracker", "reason": "declined"}]
  }
  `

test "the JSON lists the changed talks before the nominations" with scenarios {
  stdout = json.pretty(with_dates(three_eps_talks_plan)) + "\n"
  with_tool(() => {
    expect run_command("--json", input: with_dates(three_eps_talks)) == CommandResult { stdout }
  })
}

test "a declined talk goes to its first backup, and the report says so" with scenarios {
  news = [
    invite("Moriond Higgs", "Emi Sato"),
    invite("Moriond top", "Ada Okafor"),
    invite("EPS Higgs", "Chen Wei"),
    field("Chen Wei", "declined", `["EPS Higgs"]`),
  ]

  stdout = """
    Filled 3 of 4 talks. Kept 2 of 3 invitations.

    Talk            Starts      Speaker     Institute  Points  Backups
    Moriond Higgs   2027-03-14  Emi Sato    KEK           230  Chen Wei; Bruno Keller
    Moriond top     2027-03-21  Ada Okafor  CERN          680  -
    EPS Higgs       2027-07-12  Dana Roth   DESY          290  Bruno Keller
    Vertex upgrade  2027-09-06  (empty)

    Institute  Members  Fair share  Talks  Difference
    CERN            20        1.50      1       -0.50
    DESY            12        0.90      1       +0.10
    KEK              8        0.60      1       +0.40

    Changed talk  Was       Now        Why
    EPS Higgs     Chen Wei  Dana Roth  declined

    Unusable nomination  Talk       Ruled out by
    Chen Wei             EPS Higgs  declined

    """

  with_tool(() => { expect run_example(news) == CommandResult { stdout } })
}

test "a speaker who won't move declines the other talk" with scenarios {
  news = [
    invite("Moriond Higgs", "Ada Okafor"),
    invite("EPS Higgs", "Bruno Keller"),
    field("Vertex upgrade", "invited", "null"),
    field("Ada Okafor", "declined", `["Moriond top"]`),
    field("Dana Roth", "declined", `["EPS Higgs", "EPS Higgs"]`),
  ]

  stdout = """
    Filled 2 of 4 talks. Kept 2 of 2 invitations.

    Talk            Starts      Speaker       Institute  Points  Backups
    Moriond Higgs   2027-03-14  Ada Okafor    CERN          930  Chen Wei; Emi Sato
    Moriond top     2027-03-21  (empty)
    EPS Higgs       2027-07-12  Bruno Keller  CERN         -188  Chen Wei
    Vertex upgrade  2027-09-06  (empty)

    Institute  Members  Fair share  Talks  Difference
    CERN            20        1.00      2       +1.00
    DESY            12        0.60      0       -0.60
    KEK              8        0.40      0       -0.40

    """

  with_tool(() => { expect run_example(news) == CommandResult { stdout } })
}

test "the tables list moved speakers, new ones and lapsed invitations" with scenarios {
  news = [
    as_of("2027-03-14"),
    invite("Moriond Higgs", "Ada Okafor"),
    invite("EPS Higgs", "Chen Wei"),
    invite("Vertex upgrade", "Dana Roth"),
  ]

  stdout = """
    Filled 3 of 4 talks. Kept 1 of 3 invitations.

    Talk            Starts      Speaker     Institute  Points  Backups
    Moriond Higgs   2027-03-14  Emi Sato    KEK           230  Bruno Keller
    Moriond top     2027-03-21  Ada Okafor  CERN          680  -
    EPS Higgs       2027-07-12  Chen Wei    DESY          530  Dana Roth; Bruno Keller
    Vertex upgrade  2027-09-06  (empty)

    Institute  Members  Fair share  Talks  Difference
    CERN            20        1.50      1       -0.50
    DESY            12        0.90      1       +0.10
    KEK              8        0.60      1       +0.40

    Changed talk    Was         Now         Why
    Moriond Higgs   Ada Okafor  Emi Sato    moved
    Moriond top     -           Ada Okafor  new
    Vertex upgrade  Dana Roth   -           dates

    """

  with_tool(() => { expect run_example(news) == CommandResult { stdout } })
}

test "a talk that has been given stays, and makes no nomination unusable" with scenarios {
  news = [
    as_of("2027-03-15"),
    invite("Moriond Higgs", "Ada Okafor"),
    invite("EPS Higgs", "Chen Wei"),
    (`["Moriond Higgs"]`, `["Moriond Higgs", "Moriond top"]`),
    field("Emi Sato", "nominated_for", `["Moriond Higgs"]`),
  ]

  stdout = """
    Filled 2 of 4 talks. Kept 2 of 2 invitations.

    Talk            Starts      Speaker     Institute  Points  Backups
    Moriond Higgs   2027-03-14  Ada Okafor  CERN          930  -
    Moriond top     2027-03-21  (empty)
    EPS Higgs       2027-07-12  Chen Wei    DESY          530  Dana Roth; Bruno Keller
    Vertex upgrade  2027-09-06  (empty)

    Institute  Members  Fair share  Talks  Difference
    CERN            20        1.00      1        0.00
    DESY            12        0.60      1       +0.40
    KEK              8        0.40      0       -0.40

    """

  with_tool(() => { expect run_example(news) == CommandResult { stdout } })
}

test "of two backups who tie, the one who drew the earlier lot steps in" with scenarios {
  season = `
    {
      "as_of": "2027-01-07", "topics": ["higgs", "top"], "institutes": [{"name": "CERN"}],
      "talks": [
        {"name": "EPS Higgs", "topic": "higgs", EPS_DATES, "invited": "Ada Okafor"},
        {"name": "EPS top", "topic": "top", EPS_DATES, "invited": "Dana Roth"}
      ],
      "members": [
        {"name": "Ada Okafor", "institute": "CERN", "stage": "postdoc", ALL_YEAR,
          "topics": ["higgs"], "declined": ["EPS Higgs"]},
        {"name": "Chen Wei", "institute": "CERN", "stage": "student", ALL_YEAR,
          "topics": ["higgs"]},
        {"name": "Bruno Keller", "institute": "CERN", "stage": "student", ALL_YEAR,
          "topics": ["higgs"]},
        {"name": "Dana Roth", "institute": "CERN", "stage": "senior", ALL_YEAR, "topics": ["top"]}
      ]
    }
    `

  stdout = """
    Filled 2 of 2 talks. Kept 1 of 2 invitations.

    Talk       Starts      Speaker       Institute  Points  Backups
    EPS Higgs  2027-07-12  Bruno Keller  CERN          150  Chen Wei
    EPS top    2027-07-12  Dana Roth     CERN            0  -

    Institute  Members  Fair share  Talks  Difference
    CERN             4        2.00      2        0.00

    Changed talk  Was         Now           Why
    EPS Higgs     Ada Okafor  Bruno Keller  declined

    """

  with_tool(() => {
    expect run_command("", input: with_dates(season)) == CommandResult { stdout }
  })
}

fn notice(member: Str, days: Int) -> (Text, Text) { field(member, "notice_days", "{days}") }

test "66 days of notice are enough for a talk in 66 days, and 67 aren't" with scenarios {
  news = [notice("Bruno Keller", 67), notice("Emi Sato", 66)]
  stdout = """
    Filled 3 of 4 talks.

    Talk            Starts      Speaker     Institute  Points  Backups
    Moriond Higgs   2027-03-14  Emi Sato    KEK           230  -
    Moriond top     2027-03-21  Ada Okafor  CERN          680  -
    EPS Higgs       2027-07-12  Chen Wei    DESY          530  Dana Roth; Bruno Keller
    Vertex upgrade  2027-09-06  (empty)

    Institute  Members  Fair share  Talks  Difference
    CERN            20        1.50      1       -0.50
    DESY            12        0.90      1       +0.10
    KEK              8        0.60      1       +0.40

    """

  with_tool(() => { expect run_example(news) == CommandResult { stdout } })
}

test "a talk that's declined late passes over a backup who needs more notice" with scenarios {
  news = [
    as_of("2027-06-14"),
    invite("Moriond Higgs", "Emi Sato"),
    invite("Moriond top", "Ada Okafor"),
    invite("EPS Higgs", "Chen Wei"),
    field("Chen Wei", "declined", `["EPS Higgs"]`),
    notice("Bruno Keller", 14),
    notice("Dana Roth", 42),
  ]

  stdout = """
    Filled 3 of 4 talks. Kept 2 of 3 invitations.

    Talk            Starts      Speaker       Institute  Points  Backups
    Moriond Higgs   2027-03-14  Emi Sato      KEK           230  -
    Moriond top     2027-03-21  Ada Okafor    CERN          680  -
    EPS Higgs       2027-07-12  Bruno Keller  CERN          -58  -
    Vertex upgrade  2027-09-06  (empty)

    Institute  Members  Fair share  Talks  Difference
    CERN            20        1.50      2       +0.50
    DESY            12        0.90      0       -0.90
    KEK              8        0.60      1       +0.40

    Changed talk  Was       Now           Why
    EPS Higgs     Chen Wei  Bruno Keller  declined

    Unusable nomination  Talk       Ruled out by
    Chen Wei             EPS Higgs  declined

    """

  with_tool(() => { expect run_example(news) == CommandResult { stdout } })
}

test "notice has to be a whole number from 0 to 65535" with scenarios {
  (value, message) = each(
    ("-1", "must be 0 to 65535"),
    ("65536", "must be 0 to 65535"),
    ("1.5", "must be a whole number"),
    (`"14"`, "must be a whole number"),
    ("null", "is null"),
  )

  with_tool(() => {
    expect run_example([field("Bruno Keller", "notice_days", value)])
      == refusal("\"members[1].notice_days\": {message}")
  })
}

test "a nominee who needs more notice is listed, and may have a later talk" with scenarios {
  news = [notice("Ada Okafor", 73), notice("Emi Sato", 67)]
  stdout = """
    Filled 3 of 4 talks.

    Talk            Starts      Speaker     Institute  Points  Backups
    Moriond Higgs   2027-03-14  Chen Wei    DESY          280  Bruno Keller
    Moriond top     2027-03-21  Ada Okafor  CERN          680  -
    EPS Higgs       2027-07-12  Dana Roth   DESY          290  Bruno Keller
    Vertex upgrade  2027-09-06  (empty)

    Institute  Members  Fair share  Talks  Difference
    CERN            20        1.50      1       -0.50
    DESY            12        0.90      2       +1.10
    KEK              8        0.60      0       -0.60

    Unusable nomination  Talk           Ruled out by
    Ada Okafor           Moriond Higgs  notice

    """

  with_tool(() => { expect run_example(news) == CommandResult { stdout } })
}

test "a talk stays empty if its only speaker needs more notice" with scenarios {
  news = [notice("Ada Okafor", 74)]
  stdout = """
    Filled 2 of 4 talks.

    Talk            Starts      Speaker     Institute  Points  Backups
    Moriond Higgs   2027-03-14  Chen Wei    DESY          280  Emi Sato; Bruno Keller
    Moriond top     2027-03-21  (empty)
    EPS Higgs       2027-07-12  Ada Okafor  CERN          680  Dana Roth; Bruno Keller
    Vertex upgrade  2027-09-06  (empty)

    Institute  Members  Fair share  Talks  Difference
    CERN            20        1.00      1        0.00
    DESY            12        0.60      1       +0.40
    KEK              8        0.40      0       -0.40

    Unusable nomination  Talk           Ruled out by
    Ada Okafor           Moriond Higgs  notice

    """

  with_tool(() => { expect run_example(news) == CommandResult { stdout } })
}

test "a nomination that's ruled out by more than notice keeps its reason" with scenarios {
  news: List<(Text, Text)> = [
    (`["EPS Higgs"]`, `["EPS Higgs", "Moriond top"]`),
    field("Chen Wei", "declined", `["EPS Higgs"]`),
    notice("Chen Wei", 200),
    field(
      "Dana Roth",
      "nominated_for",
      `["Moriond Higgs", "Moriond top", "EPS Higgs", "Vertex upgrade"]`,
    ),
    notice("Dana Roth", 65_535),
  ]

  stdout = """
    Filled 3 of 4 talks.

    Talk            Starts      Speaker       Institute  Points  Backups
    Moriond Higgs   2027-03-14  Emi Sato      KEK           230  -
    Moriond top     2027-03-21  Ada Okafor    CERN          680  -
    EPS Higgs       2027-07-12  Bruno Keller  CERN         -188  -
    Vertex upgrade  2027-09-06  (empty)

    Institute  Members  Fair share  Talks  Difference
    CERN            20        1.50      2       +0.50
    DESY            12        0.90      0       -0.90
    KEK              8        0.60      1       +0.40

    Unusable nomination  Talk            Ruled out by
    Dana Roth            Moriond Higgs   dates
    Chen Wei             Moriond top     topic
    Dana Roth            Moriond top     topic and dates
    Chen Wei             EPS Higgs       declined
    Dana Roth            EPS Higgs       notice
    Dana Roth            Vertex upgrade  dates

    """

  with_tool(() => { expect run_example(news) == CommandResult { stdout } })
}

const started_talk_plan = `
  {
    "talks": [{
      "talk": "Moriond Higgs", "dates": {"from": "2027-03-14", "to": "2027-03-20"},
      "speaker": null, "backups": []
    }, {
      "talk": "Moriond top", "dates": {"from": "2027-03-21", "to": "2027-03-27"},
      "speaker": {"name": "Ada Okafor", "institute": "CERN", "points": 680, "score":
        {"service": 180, "stage": 200, "job_hunting": 300, "nomination": 0, "past_talks": 0}},
      "backups": []
    }, {
      "talk": "EPS Higgs", "dates": {"from": "2027-07-12", "to": "2027-07-16"},
      "speaker": {"name": "Chen Wei", "institute": "DESY", "points": 530, "score":
        {"service": 130, "stage": 150, "job_hunting": 0, "nomination": 250, "past_talks": 0}},
      "backups": [
        {"name": "Dana Roth", "institute": "DESY", "points": 303, "score":
          {"service": 240, "stage": 200, "job_hunting": 0, "nomination": 0, "past_talks": -137}},
        {"name": "Bruno Keller", "institute": "CERN", "points": -133, "score":
          {"service": 280, "stage": 0, "job_hunting": 0, "nomination": 0, "past_talks": -413}}
      ]
    }, {
      "talk": "Vertex upgrade", "dates": {"from": "2027-09-06", "to": "2027-09-10"},
      "speaker": null, "backups": []
    }],
    "institutes": [
      {"institute": "CERN", "membership": 20, "fair_share": 1.00, "talks": 1, "difference": 0.00},
      {"institute": "DESY", "membership": 12, "fair_share": 0.60, "talks": 1, "difference": 0.40},
      {"institute": "KEK", "membership": 8, "fair_share": 0.40, "talks": 0, "difference": -0.40}
    ],
    "changes": CHANGES,
    "unusable_nominations": UNUSABLE
  }
  `

fn started_talk_json(changes: Str, unusable: Str) -> Text {
  json.pretty(started_talk_plan.replace("CHANGES", changes).replace("UNUSABLE", unusable)) + "\n"
}

test "in the JSON, a missed talk is empty, and lists nothing under notice" with scenarios {
  input = example_with([
    ("2027-01-07", "2027-03-15"),
    (`["EPS Higgs"]`, `["EPS Higgs", "Moriond Higgs"], "notice_days": 1`),
    (`"service_months": 4`, `"service_months": 4, "notice_days": 0`),
  ])

  stdout = started_talk_json("[]", "[]")
  with_tool(() => {
    expect run_command("--json", input: input) == CommandResult { stdout }
  })
}

test "talks that are over are shown as missed, and their members get later ones" with scenarios {
  stdout = """
    Filled 1 of 4 talks.

    Talk            Starts      Speaker     Institute  Points  Backups
    Moriond Higgs   2027-03-14  (missed)
    Moriond top     2027-03-21  (missed)
    EPS Higgs       2027-07-12  Ada Okafor  CERN          680  Chen Wei; Dana Roth
    Vertex upgrade  2027-09-06  (empty)

    Institute  Members  Fair share  Talks  Difference
    CERN            20        0.50      1       +0.50
    DESY            12        0.30      0       -0.30
    KEK              8        0.20      0       -0.20

    """

  with_tool(() => {
    expect run_example([as_of("2027-04-01")]) == CommandResult { stdout }
  })
}

test "a talk can still be filled on its first day" with scenarios {
  stdout = """
    Filled 2 of 4 talks.

    Talk            Starts      Speaker     Institute  Points  Backups
    Moriond Higgs   2027-03-14  (missed)
    Moriond top     2027-03-21  Ada Okafor  CERN          680  -
    EPS Higgs       2027-07-12  Chen Wei    DESY          530  Dana Roth; Bruno Keller
    Vertex upgrade  2027-09-06  (empty)

    Institute  Members  Fair share  Talks  Difference
    CERN            20        1.00      1        0.00
    DESY            12        0.60      1       +0.40
    KEK              8        0.40      0       -0.40

    """

  with_tool(() => {
    expect run_example([as_of("2027-03-21")]) == CommandResult { stdout }
  })
}

fn with_invitations(news: [(Text, Text)]) -> List<(Text, Text)> {
  var changes: List<(Text, Text)> = [
    invite("Moriond Higgs", "Emi Sato"),
    invite("Moriond top", "Ada Okafor"),
    invite("EPS Higgs", "Chen Wei"),
  ]

  changes.extend(news)
  changes
}

test "a talk that started with nobody invited doesn't stop the plan" with scenarios {
  news = with_invitations([as_of("2027-09-07")])
  stdout = """
    Filled 3 of 4 talks. Kept 3 of 3 invitations.

    Talk            Starts      Speaker     Institute  Points  Backups
    Moriond Higgs   2027-03-14  Emi Sato    KEK           230  -
    Moriond top     2027-03-21  Ada Okafor  CERN          680  -
    EPS Higgs       2027-07-12  Chen Wei    DESY          530  -
    Vertex upgrade  2027-09-06  (missed)

    Institute  Members  Fair share  Talks  Difference
    CERN            20        1.50      1       -0.50
    DESY            12        0.90      1       +0.10
    KEK              8        0.60      1       +0.40

    """

  with_tool(() => { expect run_example(news) == CommandResult { stdout } })
}

test "nor does one that its invited member declined" with scenarios {
  news = with_invitations([as_of("2027-03-15"), field("Emi Sato", "declined", `["Moriond Higgs"]`)])
  stdout = """
    Filled 2 of 4 talks. Kept 2 of 3 invitations.

    Talk            Starts      Speaker     Institute  Points  Backups
    Moriond Higgs   2027-03-14  (missed)
    Moriond top     2027-03-21  Ada Okafor  CERN          680  -
    EPS Higgs       2027-07-12  Chen Wei    DESY          530  Dana Roth; Bruno Keller
    Vertex upgrade  2027-09-06  (empty)

    Institute  Members  Fair share  Talks  Difference
    CERN            20        1.00      1        0.00
    DESY            12        0.60      1       +0.40
    KEK              8        0.40      0       -0.40

    Changed talk   Was       Now  Why
    Moriond Higgs  Emi Sato  -    declined

    """

  with_tool(() => { expect run_example(news) == CommandResult { stdout } })
}

test "a member who wasn't invited to a missed talk is free to be a backup" with scenarios {
  news = [as_of("2027-03-22"), invite("Moriond Higgs", "Emi Sato"), invite("EPS Higgs", "Chen Wei")]
  stdout = """
    Filled 2 of 4 talks. Kept 2 of 2 invitations.

    Talk            Starts      Speaker   Institute  Points  Backups
    Moriond Higgs   2027-03-14  Emi Sato  KEK           230  -
    Moriond top     2027-03-21  (missed)
    EPS Higgs       2027-07-12  Chen Wei  DESY          530  Ada Okafor; Dana Roth
    Vertex upgrade  2027-09-06  (empty)

    Institute  Members  Fair share  Talks  Difference
    CERN            20        1.00      0       -1.00
    DESY            12        0.60      1       +0.40
    KEK              8        0.40      1       +0.60

    """

  with_tool(() => { expect run_example(news) == CommandResult { stdout } })
}

test "whoever declined a missed talk may have another, even without its dates" with scenarios {
  news = [
    as_of("2027-03-15"),
    invite("Moriond Higgs", "Ada Okafor"),
    invite("EPS Higgs", "Chen Wei"),
    field("Ada Okafor", "declined", `["Moriond Higgs"]`),
    ada_is_free_from("2027-03-21"),
  ]

  changes = `[{"talk": "Moriond Higgs", "was": "Ada Okafor", "now": null, "why": "declined"}, `
    + `{"talk": "Moriond top", "was": null, "now": "Ada Okafor", "why": "new"}]`
  unusable = `[{"member": "Ada Okafor", "talk": "Moriond Higgs", "reason": "declined"}]`
  with_tool(() => {
    expect run_example(news, "--json")
      == CommandResult { stdout: started_talk_json(changes, unusable) }
  })
}

test "notice is listed only for a talk to come, even for one who has spoken" with scenarios {
  emi = `"to": "2027-03-31"}]`
  news = with_invitations([
    as_of("2027-03-15"),
    notice("Ada Okafor", 1),
    field("Dana Roth", "nominated_for", `["Moriond Higgs", "EPS Higgs"]`),
    notice("Dana Roth", 120),
    (emi, emi.replace("03-31", "07-31")),
    field("Emi Sato", "nominated_for", `["EPS Higgs"]`),
    notice("Emi Sato", 150),
  ])

  stdout = """
    Filled 3 of 4 talks. Kept 3 of 3 invitations.

    Talk            Starts      Speaker     Institute  Points  Backups
    Moriond Higgs   2027-03-14  Emi Sato    KEK           230  -
    Moriond top     2027-03-21  Ada Okafor  CERN          680  -
    EPS Higgs       2027-07-12  Chen Wei    DESY          530  Bruno Keller
    Vertex upgrade  2027-09-06  (empty)

    Institute  Members  Fair share  Talks  Difference
    CERN            20        1.50      1       -0.50
    DESY            12        0.90      1       +0.10
    KEK              8        0.60      1       +0.40

    Unusable nomination  Talk           Ruled out by
    Dana Roth            Moriond Higgs  dates
    Dana Roth            EPS Higgs      notice
    Emi Sato             EPS Higgs      notice

    """

  with_tool(() => { expect run_example(news) == CommandResult { stdout } })
}

test "a moved speaker who declines while still invited to their old talk keeps it" with scenarios {
  news = [
    invite("Moriond Higgs", "Ada Okafor"),
    invite("EPS Higgs", "Chen Wei"),
    field("Ada Okafor", "declined", `["Moriond top"]`),
  ]

  stdout = """
    Filled 2 of 4 talks. Kept 2 of 2 invitations.

    Talk            Starts      Speaker     Institute  Points  Backups
    Moriond Higgs   2027-03-14  Ada Okafor  CERN          930  Emi Sato; Bruno Keller
    Moriond top     2027-03-21  (empty)
    EPS Higgs       2027-07-12  Chen Wei    DESY          530  Dana Roth; Bruno Keller
    Vertex upgrade  2027-09-06  (empty)

    Institute  Members  Fair share  Talks  Difference
    CERN            20        1.00      1        0.00
    DESY            12        0.60      1       +0.40
    KEK              8        0.40      0       -0.40

    """

  with_tool(() => { expect run_example(news) == CommandResult { stdout } })
}
