// When --svg and --save refuse to write. test/run.sh tries links, pipes and devices.
import file_details
import server/scenarios { CommandResult, read_file, read_file_bytes, run_command }
import ../main { report_named, with_files, with_tool, with_twins }
import ./budgets { grant_budget, rent_budget, small_budget, twins }

test "the chart never replaces the budget" with scenarios {
  with_tool(() => {
    expect run_command("budget.txt --svg ./budget.txt")
      == CommandResult { exit_code: 2, stderr: "lowpoint: the chart would overwrite the budget\n" }
    expect read_file("budget.txt") == small_budget
  })
}

test "the chart never replaces a budget that was read from standard input" with scenarios {
  with_tool(() => {
    expect run_command("- --svg budget.txt", input: small_budget)
      == CommandResult { exit_code: 2, stderr: "lowpoint: the chart would overwrite the budget\n" }
    expect read_file("budget.txt") == small_budget
  })
}

test "the chart never replaces another budget" with scenarios {
  with_files([("feb.txt", grant_budget), ("jan.txt", rent_budget)], () => {
    expect run_command("--svg feb.txt jan.txt") == CommandResult {
      exit_code: 2,
      stderr: "lowpoint: the chart would overwrite a file that isn't a chart\n",
    }

    expect read_file("feb.txt") == grant_budget
    expect run_command("feb.txt") == CommandResult { stdout: report_named("grant") }
  })
}

test "the chart doesn't replace a file that it can't read" with scenarios {
  with_twins(() => {
    scenarios.main_host().run_function(() => file_details.chmod("copy.txt", 0o200))
    outcome = run_command("- --svg copy.txt", input: small_budget)
    expect outcome.exit_code == 2 and outcome.stderr.contains("overwrite")
  })
}

// The file is any bytes, and then the first part of a budget, of a chart or of something like one.
test "the chart only replaces an empty file or a chart, or else nothing is written" (
  lead: List<u8>?,
  size: u8?,
) with scenarios {
  set_time_limit(120s)
  rest = each(twins, grant_budget, "<svg></svg>", "<SVG>", "<?xml?><svg>", "# <svg>\n{twins}").bytes
  contents = concat([lead else [], rest.first_items(Int(size else 255))])
  with_files([("old", contents)], () => {
    outcome = run_command("- --plan --save new.txt --svg old", input: twins)
    if contents.is_empty() or contents.starts_with("<svg") {
      expect outcome == CommandResult { stdout: report_named("twins_plan") }
      expect read_file("old") == run_command("- --plan --svg -", input: twins).stdout
    } else {
      expect outcome.exit_code == 2 and outcome.stderr.contains("overwrite")
      expect read_file_bytes("old") == contents
      expect read_file("new.txt") is none and outcome.stdout == ""
    }
  })
}

test "a --save that's refused exits with 2, and writes nothing" with scenarios {
  (arguments, message) = each(
    ("- --save -", "--save needs --plan (see --help)"),
    ("twin.txt --save new --svg other", "--save needs --plan (see --help)"),
    ("twin.txt --plan --save - --svg -", "--save and --svg name the same place"),
    ("twin.txt --plan --save new --svg ./new", "--save and --svg name the same place"),
    ("twin.txt --plan --save twin.txt", "--save would overwrite the budget"),
    ("twin.txt --plan --save copy.txt --svg new", "--save would overwrite the budget"),
    ("- --plan --save twin.txt --svg -", "--save would overwrite the budget"),
    ("twin.txt --plan --save new --svg twin.txt", "the chart would overwrite the budget"),
  )
  with_twins(() => {
    expect run_command(arguments, input: twins)
      == CommandResult { exit_code: 2, stderr: "lowpoint: {message}\n" }
    expect read_file("twin.txt") == twins and read_file("copy.txt") == twins
    expect read_file("new") is none and read_file("other") is none
  })
}

test "two names for one new file leave no file there" with scenarios {
  with_files([("jan.txt", rent_budget)], () => {
    expect run_command("jan.txt --plan --save out --svg ./out")
      == CommandResult { exit_code: 2, stderr: "lowpoint: --save and --svg name the same place\n" }
    expect read_file("out") is none
  })
}
