// The single move that a report suggests.
import server/scenarios { run_command }
import ../main { with_tool }

test "the advice says to remove 'movable', so that the tax is only put off once" with scenarios {
  opening = "start 2027-01-07\ncash 0\nincome Pay: 200, weekly on friday\nbill Tax: 900, once on"
  with_tool(() => {
    expect run_command("-", input: "{opening} 2027-01-08, movable 10 days").stdout
      .contains("\nTo try it, remove 'movable', and change its dates to: once on 2027-01-16\n\n")
    expect run_command("-", input: "{opening} 2027-01-16").stdout.contains("\nNo bill can move.")
  })
}

test "moving a bill that's marked paid starts with its next payment" with scenarios {
  budget = "start 2027-01-07\nend 2027-02-20\ncash 0\nincome Pay: 9, once on 2027-02-10\nbill Gas: 5, monthly on 6..8, paid, movable"
  with_tool(() => {
    expect run_command("-", input: budget).stdout.contains(
      "remove 'movable' and 'paid', and change its dates to: every month from 2027-02-11..2027-02-13\n"
    )
  })
}
