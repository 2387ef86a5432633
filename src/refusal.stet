// The reasons for which a statement changes nothing, and the words for them.
import ./money
import ./order { max_pieces }

// How the assigned cells lie against those of a held total.
pub table Containment | words: Str {
  same                | "its total is"
  inside              | "it's part of a total that's"
  around              | "it includes a total that's"
}

// `lines` are those of the `hold` statements that are in the way.
pub type Refusal =
  | below_zero(target: i128)
  | too_many_pieces
  | all_held(pieces: Int, lines: List<Int>)
  | below_held(pieces: Int, lines: List<Int>)
  | off_curve(lines: List<Int>)
  | ruled_out(Containment, pieces: Int, line: Int)
  | against_held_totals(target: Int, lines: List<Int>)
  | not_in_packs(target: Int, packs: List<Int>, lines: List<Int>, nearest: List<Int>)
  | gave_up
  | misfit(cell: Text, pieces: Int, pack: Int)
  | not_held
  | no_price(cell: Text)
  | over_budget(line: Int, limit: Int, worth: i128)
  | no_budget
  | held_over_sum(sum: Int, lines: List<Int>)
  | nothing_to_undo
  | undo_moves_held(line: Int, lines: List<Int>)
  | undo_misfit(line: Int, cell: Text, pieces: Int, pack: Int)

pub fn Refusal.reason(self) -> Text {
  match self {
    :below_zero(target) => "that comes to {target}, and a quantity can't be below 0"
    :too_many_pieces => "the order would have more than {max_pieces} pieces"
    :all_held(pieces, lines) => "all of it is held, at {pieces}, by {name_lines(lines)}"
    :below_held(pieces, lines) => "it includes {pieces} pieces held by {name_lines(lines)}"
    :off_curve(lines) => "the cells that aren't held by {name_lines(lines)} are empty, "
      + "and the curve gives them no share"
    :ruled_out(containment, pieces, line) => "{containment.words} held at {pieces} by line {line}"
    :against_held_totals(target, lines) =>
      "no spread reaches {target} " + "and keeps what's held by {name_lines(lines)}"
    :not_in_packs(target, packs, lines, nearest) => {
      holds = if lines.is_empty() { "" } else { " and keep what's held by {name_lines(lines)}" }
      advice = if nearest.is_empty() { "" } else { "; try {listed(nearest, "or")}" }
      "the cells that can move come in packs of {listed(packs)}, "
        + "which can't make {target}{holds}{advice}"
    }
    :gave_up => "the search for whole packs that meet every total ran out of steps; "
      + "there may be a way, so try assigning to a smaller part, or with fewer holds"
    :misfit(cell, pieces, pack) => "{cell} is {pieces}, which isn't a multiple of {pack}"
    :not_held => "there's no hold on exactly that; write it as it was written after `hold`"
    :no_price(cell) => "{cell} has no price"
    :over_budget(line, limit, worth) => "line {line}'s budget is {money.text(limit)}, "
      + "and its cells would be worth {money.text(worth)}"
    :no_budget => "there's no budget on exactly that; name the cells that its `budget` named"
    :held_over_sum(sum, lines) =>
      "what's held by {name_lines(lines)} can't be kept within {money.text(sum)}"
    :nothing_to_undo => "there's nothing to undo"
    :undo_moves_held(line, lines) =>
      "taking back line {line} would move what's held by {name_lines(lines)}"
    :undo_misfit(line, cell, pieces, pack) =>
      "taking back line {line} would leave {cell} at {pieces}, which isn't a multiple of {pack}"
  }
}

const max_lines_named = 8

fn name_lines(lines: [Int]) -> Text {
  if lines.size > max_lines_named {
    named = lines[..max_lines_named].map(line => "{line}").join(", ")
    return "lines {named} and {lines.size - max_lines_named} more"
  }

  "{if lines.size == 1 { "line" } else { "lines" }} {listed(lines)}"
}

// Writes "4", "4 and 6" or "4, 6 and 9".
fn listed(numbers: [Int], conjunction: Str = "and") -> Text {
  words = numbers.map(number => "{number}")
  if words.size <= 1 { return words.join("") }
  "{words[..words.size - 1].join(", ")} {conjunction} {words[words.size - 1]}"
}
