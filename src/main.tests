// These tests run the real main on a simulated machine, and try its options, files and exit codes.
// What it prints for each kind of season is tested in command/.
import server/scenarios { CommandResult, run_command }
import ./command/helpers { example, example_plan, expect_output }

with scenarios

// `file` is what season.json holds.
pub fn run_tool(args: Str, input: Str = "", file: Str = "") -> CommandResult {
  var result = CommandResult {}
  scenarios.run(main, autostart: false, files: [("season.json", file)], () => {
    result = run_command(args, input: input)
  })

  result
}

test "the example is planned from a file or from standard input" {
  expect run_tool("season.json", file: example) == CommandResult { stdout: example_plan }
  expect_output(example, example_plan)
}

test "JSON output has the parts of each score, and null for an empty talk" {
  printed = json.parse(run_tool("season.json --json", file: example).stdout)
  talks = printed.at("talks")
  expect talks.item(0).at("speaker").at("name").text() == "Emi Sato"
  expect talks.item(0).at("backups").item(0).at("score").at("past_talks").int() == -468
  expect talks.item(3).at("speaker").json() == "null"
  expect printed.at("institutes").item(0).at("difference").json() == "-0.50"
}

test "a missing file or a wrong option exits with 2" {
  expect run_tool("autumn.json")
    == CommandResult { exit_code: 2, stderr: "talks: \"autumn.json\": no such file or folder\n" }
  expect run_tool("--wrong").exit_code == 2
}

test "damaged input is planned or refused, and never panics" (position: u16, new_byte: u8?) {
  var input = copy example.bytes
  index = Int(position) % input.size
  if new_byte is some(byte) { input[index] = byte } else { input.truncate(index) }
  output = render_plan(input, false) catch _ { return }
  expect output.starts_with("Filled ")
}
