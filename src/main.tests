// These tests run the real main on a simulated machine.
import tasks
import server/scenarios { CommandResult, run_command, start_command }
import ./reports { report_of }

const plan = "dimension size: S, M\norder = 5\n"

const printed = """
  line 2: order = 5
    0 -> 5, moving 2 cells

  The order
    size   total
    S          3
    M          2
    total      5

  """

fn with_tool(scene: fn()) {
  scenarios.run(main, autostart: false, files: [("plan", plan)], scene)
}

test "a plan comes from a file or from standard input" with scenarios {
  with_tool(() => {
    expect run_command("plan") == CommandResult { stdout: printed }
    expect run_command("", input: plan) == CommandResult { stdout: printed }
    expect run_command("-", input: plan) == CommandResult { stdout: printed }
    expect run_command("", input: "") == CommandResult { stdout: "The order\n  total  0\n" }
    expect run_command("--help").stdout.contains("usage")
  })
}

test "after a refusal the plan goes on, and ends with exit code 1" with scenarios {
  with_tool(() => {
    ran = run_command("", input: "{plan}order[S] = 1000000000000\norder[S] = 9")
    expect ran.exit_code == 1 and ran.stderr == "totals: refused 1 statement\n"
    expect ran.stdout.contains("REFUSED") and ran.stdout.ends_with("total     11\n")
  })
}

test "a plan may work out its targets from totals and percentages, but not below 0" with scenarios {
  spring = """
    dimension store: Milan, Paris, "New York"
    order[Milan] = 200
    order[Paris] = 45
    order["new york"] = 80% of order[Milan] + 6
    order[Paris] -= 10%
    order[Paris] = 10% + 10%
    order[store: Milan] = 600 - order[not Milan]
    order[Paris] -= 9

    """

  stdout = """
    line 2: order[Milan] = 200
      0 -> 200, moving 1 cell
    line 3: order[Paris] = 45
      0 -> 45, moving 1 cell
    line 4: order["new york"] = 80% of order[Milan] + 6
      0 -> 166, moving 1 cell
    line 5: order[Paris] -= 10%
      45 -> 41, moving 1 cell
    line 6: order[Paris] = 10% + 10%
      41 -> 8, moving 1 cell
    line 7: order[store: Milan] = 600 - order[not Milan]
      200 -> 426, moving 1 cell
    line 8: order[Paris] -= 9
      REFUSED, and nothing changed: that comes to -1, and a quantity can't be below 0

    The order
      store     total
      Milan       426
      Paris         8
      New York    166
      total       600

    """

  with_tool(() => {
    scenarios.write_file("spring.plan", spring)
    expect run_command("spring.plan")
      == CommandResult { exit_code: 1, stdout, stderr: "totals: refused 1 statement\n" }
  })
}

test "a plan that can't be read isn't run, and ends with exit code 2" with scenarios {
  with_tool(() => {
    expect run_command("", input: "{plan}order[L] = 1") == CommandResult {
      exit_code: 2,
      stderr: "totals: line 3, column 7: \"L\" isn't a member of any dimension\n",
    }

    expect run_command("x")
      == CommandResult { exit_code: 2, stderr: "totals: \"x\": no such file or folder\n" }

    scenarios.write_file("latin1", [u8(0xe9)])
    expect run_command("latin1")
      == CommandResult { exit_code: 2, stderr: "totals: the plan isn't UTF-8 text\n" }
  })
}

test "a plan with a member named total isn't run" with scenarios {
  with_tool(() => {
    input = "dimension store: Milan, Paris\ndimension style: Dress, \"Total\"\norder = 40\n"
    expect run_command("", input: input) == CommandResult {
      exit_code: 2,
      stderr: "totals: line 2, column 25: \"Total\" can't be a member, "
        + "since in a table it would look like a subtotal\n",
    }
  })
}

test "a plan that doesn't say which dimension's Milan it means isn't run" with scenarios {
  with_tool(() => {
    input = "dimension store: Milan, Paris\ndimension origin: Milan, Porto\n"
      + "order = 8\norder[Milan] = 2\n"
    ran = run_command("", input: input)
    expect ran.exit_code == 2 and ran.stdout == "" and ran.stderr.contains("several")
  })
}

test "a plan with a price of three decimal places isn't run" with scenarios {
  with_tool(() => {
    input = "dimension style: Coat, Dress\norder = 10\nprice 129.505 for order[Coat]\n"
    expect run_command("", input: input) == CommandResult {
      exit_code: 2,
      stderr: "totals: line 3, column 7: expected money from 0.01 to 10000000.00, "
        + "with at most two decimal places\n",
    }
  })
}

test "a plan with something after an undo isn't run" with scenarios {
  with_tool(() => {
    input = "dimension store: Milan, Paris\ndimension style: Coat, Dress\norder = 40\nundo 2\n"
    expect run_command("", input: input) == CommandResult {
      exit_code: 2,
      stderr: "totals: line 4, column 6: expected the end of the line\n",
    }
  })
}

test "a reader that goes away ends the tool with 141" with scenarios {
  with_tool(() => {
    process = start_command("plan")
    process.close_output()
    expect process.wait_for_exit(1m) == 141
  })
}

const showroom: [u8] = embed "../examples/showroom.plan"

test "the showroom gets 600 pieces, fewer coats and no change to Paris" {
  source = showroom.utf8() else panic("the example is text")
  report = report_of(source)
  expect report.refused_count == 1
  expect report.text.contains("line 12: hold order[Paris]\n  held at 160\n")
  expect report.text.contains("\n  Paris    54     52       54    160\n")
  expect report.text.contains("\n  total   120    240      240    600\n")
}

const priced: [u8] = embed "../examples/money.plan"

test "the plan with money spends its sums, and keeps Paris within its budget" {
  report = report_of(priced.utf8() else panic("the example is text"))
  expect report.refused_count == 1
  expect report.text.contains("\n  0 -> 80, moving 12 cells, worth 23980.00\n")
  expect report.text.contains("line 10's budget is 12500.00, and its cells would be worth 12830.00")
  expect report.text.contains("\n  total  14280.00  7180.00  21460.00\n")
}

const taken_back: [u8] = embed "../examples/undo.plan"

test "the plan with an undo gets its coats back" {
  report = report_of(taken_back.utf8() else panic("the example is text"))
  expect report.refused_count == 0
  expect report.text.contains("line 7: undo\n  took back line 6: 3 -> 20, moving 4 cells\n")
  expect report.text.contains("\n     7      +2       2  undo             took back line 6\n")
}

// Changes some bytes of a valid plan, and perhaps cuts it short.
test "a damaged plan is reported or run, and never panics or hangs" (
  damage: [(u16, u8); 2],
  end: u16?,
) {
  var input = copy each(showroom, priced, taken_back)
  for (position, byte) in damage { input[Int(position) % input.size] = byte }
  if end is some(size) { input.truncate(Int(size) % input.size) }
  source = input.utf8_lossy()
  _ = tasks.isolated(limits: tasks.Limits { cpu: :total(5s), memory: 1 << 28 }, () => {
    (report_of(source) catch _ { return 0 }).text.size
  })
}
