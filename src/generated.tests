// Runs generated plans, and has the model judge each of their steps.
import ./model { Model, Printed }
import ./plans { Shop, Step, numbers }
import ./reports { refusal_in, report_of }

// Runs the steps, with a `show` of every cell after each.
fn printed_by(shop: Shop, steps: [Step], layout: [Int]) -> List<Printed> {
  show: Step = :show(shop.whole(), numbers(layout.size))
  lines = plans.written(shop, steps.flat_map(step => [copy step, show]), layout)
  report = report_of(lines.join("\n"))
  blocks = report.blocks()
  for index, block in blocks {
    at = layout.size + index
    expect block.heading == "line {at + 1}: {lines[at]}"
  }

  expect report.refused_count
    == blocks.count(block => refusal_in(block.outcome.join("\n")) is not none)
  numbers(steps.size).map(step => {
    at = layout.size + 2 * step
    Printed {
      line: at + 1,
      text: lines[at],
      outcome: blocks[2 * step].outcome,
      order: blocks[2 * step + 1].outcome,
    }
  })
}

// Checks every step of a generated plan, and returns what the steps printed.
fn judged(plan: (Shop, List<Step>)) -> List<Text> {
  (shop, steps) = plan
  var model = Model(shop), outcomes = List<Text>()
  for at, printed in printed_by(shop, steps, numbers(shop.dimensions.size)) {
    // A failing test shows its log.
    Log.line("{printed.text}  # {printed.outcome.first() else ""}")
    model.take_step(steps[at], printed)
    outcomes.extend(printed.outcome)
  }

  outcomes
}

test "a generated plan keeps every rule" (seed: u64) {
  set_time_limit(120s)
  _ = judged(plans.generated(seed))
}

test "a plan whose nearest spread would be lopsided keeps every rule" {
  set_time_limit(120s)
  _ = judged(plans.generated(each(2484, 22875, 47760)))
}

test "a generated plan with money keeps every rule" (seed: u64) {
  set_time_limit(120s)
  _ = judged(plans.with_money(seed))
}

test "a generated plan with undos keeps every rule" (seed: u64) {
  set_time_limit(120s)
  _ = judged(plans.with_undos(seed))
}

test "a plan that fills gaps among held totals keeps every rule" (seed: u64) {
  set_time_limit(120s)
  _ = judged(plans.with_gaps(seed))
}

test "the generated plans meet each reason for a refusal, and each cause of a move" {
  set_time_limit(120s)
  outcomes = numbers(500).flat_map(seed => judged(plans.generated(u64(seed))))
  for phrase in [
    "can't be below 0",
    "all of it is held",
    "pieces held by lines",
    "gives them no share",
    "its total is held at",
    "it's part of a total",
    "it includes a total",
    "no spread reaches",
    "and keep what's held",
    "; try ",
    "isn't a multiple",
    "there's no hold",
    "assigned directly",
    "a part was assigned",
    "in proportion, by the fallback curve",
    "in proportion, evenly",
    "by the fallback curve, evenly",
    "evenly, to keep a held total",
    "to keep a held total",
    "only its parts moved",
    "no statement has moved it",
    "still in force",
  ] {
    expect outcomes.any(line => line.contains(phrase))
  }
}

test "the generated plans with money meet each of its outcomes" {
  set_time_limit(120s)
  outcomes = numbers(60).flat_map(seed => judged(plans.with_money(u64(seed))))
  for phrase in [
    "has no price",
    " left",
    "'s budget is",
    "there's no budget",
    ", worth ",
    "can't be kept within",
    "  spend ",
  ] {
    expect outcomes.any(line => line.contains(phrase))
  }
}

test "the generated plans with undos meet each of its outcomes" {
  set_time_limit(120s)
  outcomes = numbers(100).flat_map(seed => {
    (shop, steps) = plans.with_undos(u64(seed))
    printed_by(shop, steps, numbers(shop.dimensions.size))
      .filter(printed => printed.text == "undo" or printed.text.starts_with("explain"))
      .flat_map(printed => copy printed.outcome)
  })

  for phrase in [
    "nothing to undo",
    "moving 0 cells",
    "moving 4 cells",
    "would move what's held by line ",
    "would move what's held by lines",
    "isn't a multiple",
    "'s budget is",
    "  took back line",
    "only its parts moved: took back line",
  ] {
    expect outcomes.any(line => line.contains(phrase))
  }
}

fn layouts(dimensions: [Int]) -> List<List<Int>> {
  if dimensions.is_empty() { return [[]] }
  dimensions.flat_map(first => {
    layouts(dimensions.filter(other => other != first)).map(rest => rest + [first])
  })
}

// An explanation quotes statements, and a refusal names a cell, in the order that the plan has.
fn layout_free(step: Step, printed: Printed) -> List<Text> {
  has_name = step is :explain(_) | :pack(_, _)
    or printed.outcome.any(line => line.ends_with("price") or line.contains("would leave"))
  if has_name { printed.order } else { printed.outcome + printed.order }
}

test "a generated plan gives the same order, however its dimensions are arranged" (seed: u64) {
  set_time_limit(120s)
  (shop, steps) = each(plans.generated(seed), plans.with_money(seed), plans.with_undos(seed))
  runs = layouts(numbers(shop.dimensions.size)).map(layout => {
    printed = printed_by(shop, steps, layout)
    numbers(steps.size).map(at => layout_free(steps[at], printed[at]))
  })

  for run in runs { expect run == runs[0] }
}
