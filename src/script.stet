// Reads a plan: its dimensions, and then its statements, one on each line.
//
// Every name is looked up here, so a plan with a typing mistake is never run in part.
import scan { Scanner }
import unicode
import ./amount { Term, whole }
import ./curves { Curve, max_curve_weight }
import ./grid { Dimension, Grid, Selection, max_cells }
import ./money { Price, max_price, max_sum }
import ./order { HoldKind, Pack, max_pack, max_pieces }
import ./picks { Picks }
import ./tables { Unit }

pub data Script { grid: Grid, statements: List<Statement> }

// `text` is the line as it was written, without its comment.
pub data Statement { line: Int, text: Text, action: Action }

pub type Action =
  | assign(Selection, List<Term>)
  | curve(Selection, Curve)
  | pack(Selection, Pack)
  | price(Selection, Price)
  | budget(Selection, limit: Int)
  | release_budget(Selection)
  | spend(Selection, sum: Int)
  | undo
  | hold(HoldKind, Selection)
  | release(HoldKind, Selection)
  | show(Unit, Selection, by: List<Size>)
  | explain(Selection)

// The cells that an assignment or a spend writes to.
pub fn Statement.assigned(self) -> read Selection {
  match @action {
    :assign(selection, _) | :spend(selection, _) => selection
    else => panic("it's an assignment or a spend")
  }
}

pub fn Script.statement_on(self, line: Int) -> read Statement {
  @statements[@statements.partition_point(statement => statement.line < line)]
}

pub data Mistake { line: Int, column: Int, message: Text }
pub data Mistakes { all: List<Mistake> }

const letters = ascii_set_where(c => c.is_letter() or c.is_digit() or c == '_')
const digits = ascii_set("0123456789")
const digits_and_point = ascii_set("0123456789.")

pub fn parse(source: Str) -> Script {
  var script = Script { grid: Grid(), statements: [] }, mistakes = List<Mistake>()
  for index, written in source.trim_prefix("\u{feff}").lines() {
    var input = scan.new(without_comment(written))
    if input.skip_to_token() is none { continue }

    is_dimension = keyword(edit input, "dimension")
    {
      refuse_control_chars(input)
      if is_dimension {
        script.add_dimension(edit input)
      } else {
        script.add_statement(index + 1, edit input)
      }
    } catch e {
      mistakes.push(Mistake { line: index + 1, column: e.column, message: e.message })
      if is_dimension { break }  // Each later use of its names would look like another mistake.
    }
  }

  if not mistakes.is_empty() { fail Mistakes { all: mistakes } }
  script
}

// A comment that could hide a statement is kept, so that its line break is reported as a mistake.
fn without_comment(line: Str) -> Str {
  var is_quoted = false
  for at, byte in line.bytes {
    if byte == '"' { is_quoted = not is_quoted }
    if byte == '#' and not is_quoted {
      return if has_line_break(line[at..]) { line } else { line[..at] }
    }
  }

  line
}

// Only LF ends a line here, but an editor may start a new one at any of these.
fn has_line_break(text: Str) -> Bool {
  text.trim_end()
    .char_list()
    .any(c => c is '\r' | '\u{b}' | '\u{c}' | '\u{85}' | '\u{2028}' | '\u{2029}')
}

// Statements and names are printed again, so they mustn't be able to control the terminal.
fn refuse_control_chars(input: Scanner) {
  for (at, c) in unicode.char_indices(input.text) {
    if c != '\t' and c.is_unsafe_to_print() {
      fail input.error_at(at, "a control character isn't allowed here")
    }
  }
}

// dimension NAME: MEMBER, MEMBER, ...
fn Script.add_dimension(edit self, edit input: Scanner) {
  if not @statements.is_empty() {
    fail input.error_at(0, "dimensions have to come before all other statements")
  }

  title = name(edit input)
  var dimension = Dimension(title.text)
  input.expect_token(":")
  loop {
    member = name(edit input)
    if unicode.name_key(member.text) == "total" {
      fail member.error(input, "can't be a member, since in a table it would look like a subtotal")
    }

    if not dimension.add(member.text) { fail member.error(input, "is listed twice") }
    if not input.eat_token(",") { break }
  }

  expect_end(edit input)
  @grid.add(dimension) catch e {
    fail title.error(input, match e {
      :same_name => "is already a dimension"
      :too_many_cells => "would give the order more than {max_cells} cells"
    })
  }
}

fn Script.add_statement(edit self, line: Int, edit input: Scanner) {
  action = @action(edit input)
  expect_end(edit input)
  @statements.push(Statement { line, text: input.text.trim(), action })
}

fn Script.action(self, edit input: Scanner) -> Action {
  if keyword(edit input, "curve") { return @curve(edit input) }
  if keyword(edit input, "pack") {
    pack = number(edit input, 1, max_pack)
    return :pack(scope(@grid, edit input), pack)
  }

  if keyword(edit input, "price") {
    price = cents(edit input, 1, max_price)
    return :price(scope(@grid, edit input), price)
  }

  if keyword(edit input, "budget") {
    limit = cents(edit input, 0, max_sum)
    return :budget(scope(@grid, edit input), limit)
  }

  if keyword(edit input, "spend") {
    sum = cents(edit input, 0, max_sum)
    if not keyword(edit input, "on") { fail input.error("expected `on`") }
    return :spend(selection(@grid, edit input), sum)
  }

  if keyword(edit input, "undo") { return :undo }
  if keyword(edit input, "hold") {
    return :hold(hold_kind(edit input), selection(@grid, edit input))
  }

  if keyword(edit input, "release") {
    if keyword(edit input, "budget") { return :release_budget(scope(@grid, edit input)) }
    return :release(hold_kind(edit input), selection(@grid, edit input))
  }

  if keyword(edit input, "show") { return show(@grid, edit input) }
  if keyword(edit input, "explain") { return :explain(selection(@grid, edit input)) }
  if not is_at_selection(input) {
    fail input.error(
      "expected dimension, curve, pack, price, budget, spend, undo, hold, release, show, explain "
        + "or order"
    )
  }

  cells = selection(@grid, edit input)
  if input.eat_token("=") { return :assign(cells, terms(@grid, cells, edit input)) }

  sign = if input.eat_token("+=") {
    1
  } else if input.eat_token("-=") {
    -1
  } else {
    fail input.error("expected `=`, `+=` or `-=`")
  }

  var change = terms(@grid, cells, edit input).map(term => term.times(sign))
  change.push(:share(whole, cells))
  :assign(cells, change)
}

// TERM + TERM - TERM ...
fn terms(grid: Grid, assigned: Selection, edit input: Scanner) -> List<Term> {
  var all: List<Term> = [term(grid, assigned, edit input)]
  loop {
    sign = if input.eat_token("+") { 1 } else if input.eat_token("-") { -1 } else { return all }
    all.push(term(grid, assigned, edit input).times(sign))
  }
}

// SELECTION, NUMBER or NUMBER% [of SELECTION]
fn term(grid: Grid, assigned: Selection, edit input: Scanner) -> Term {
  if is_at_selection(input) { return :share(whole, selection(grid, edit input)) }

  var ahead = copy input
  _ = ahead.eat_word(digits_and_point)
  if not ahead.eat_token("%") { return :pieces(number(edit input, 0, max_pieces)) }

  part = percentage(edit input)
  :share(part, if keyword(edit input, "of") { selection(grid, edit input) } else { assigned })
}

// Returns it in hundredths of a percent.
fn percentage(edit input: Scanner) -> Int {
  _ = input.skip_to_token()
  start = input.offset()
  part = hundredths(edit input)
  input.expect_token("%")
  part else fail input.error_at(start, "expected a percentage such as 20% or 12.75%")
}

fn cents(edit input: Scanner, low: Int, high: Int) -> Int {
  _ = input.skip_to_token()
  start = input.offset()
  if hundredths(edit input) is some(value) and low <= value <= high { return value }

  range = "from {money.text(low)} to {money.text(high)}"
  fail input.error_at(start, "expected money {range}, with at most two decimal places")
}

// Reads a number that has at most two decimal places.
fn hundredths(edit input: Scanner) -> Int? {
  (units, point) = input.eat_while(digits_and_point).cut('.')
  places = point else ""
  if places.size > 2 or (units + places).is_empty() { return none }
  (units + places.pad_end(2, '0')).to_int()
}

fn is_at_selection(input: Scanner) -> Bool {
  var ahead = copy input
  keyword(edit ahead, "order")
}

// curve DIMENSION [for SELECTION]: MEMBER = WEIGHT, MEMBER = WEIGHT, ...
fn Script.curve(self, edit input: Scanner) -> Action {
  title = name(edit input)
  at = find_dimension(@grid, title, input)
  latest = @statements.last_where(earlier => earlier.action is :curve(_, _))
  if latest?.action is some(:curve(_, curve)) and curve.dimension != at {
    fail title.error(input, "isn't the dimension that the earlier curves are for")
  }

  cells = scope(@grid, edit input)
  dimension = @grid.dimensions[at]
  if cells.picked[at].count() < dimension.members.size {
    fail title.error(input, "can't also be named after `for`")
  }

  var weights = List.filled(dimension.members.size, 0), listed = Set<Size>()
  input.expect_token(":")
  loop {
    written = name(edit input)
    member = find_member(dimension, written, input)
    if not listed.add(member) { fail written.error(input, "is listed twice") }
    input.expect_token("=")
    weights[member] = number(edit input, 0, max_curve_weight)
    if not input.eat_token(",") { break }
  }

  if weights.sum() == 0 { fail title.error(input, "needs a weight above 0") }
  :curve(cells, Curve { dimension: at, weights })
}

// show [value of] SELECTION [by DIMENSION, DIMENSION, ...]
fn show(grid: Grid, edit input: Scanner) -> Action {
  unit: Unit = if word_of(edit input, "value") { :money } else { :pieces }
  cells = selection(grid, edit input)
  var by = List<Size>()
  if not keyword(edit input, "by") { return :show(unit, cells, by) }
  loop {
    title = name(edit input)
    dimension = find_dimension(grid, title, input)
    if by.has(dimension) { fail title.error(input, "is listed twice") }
    by.push(dimension)
    if not input.eat_token(",") { return :show(unit, cells, by) }
  }
}

// [total of]
fn hold_kind(edit input: Scanner) -> HoldKind {
  if word_of(edit input, "total") { :total } else { :cells }
}

// [WORD of]
fn word_of(edit input: Scanner, word: Str) -> Bool {
  if not keyword(edit input, word) { return false }
  if not keyword(edit input, "of") { fail input.error("expected `of`") }
  true
}

// [for SELECTION]
fn scope(grid: Grid, edit input: Scanner) -> Selection {
  if keyword(edit input, "for") { selection(grid, edit input) } else { grid.everything() }
}

// order, or order[FILTER, FILTER, ...]
fn selection(grid: Grid, edit input: Scanner) -> Selection {
  if not keyword(edit input, "order") { fail input.error("expected `order` or `order[...]`") }

  var selected = grid.everything(), filtered = Set<Size>()
  if not input.eat_token("[") { return selected }
  loop {
    _ = input.skip_to_token()
    start = input.offset()
    (dimension, picked) = filter(grid, edit input)
    title = grid.dimensions[dimension].name
    if not filtered.add(dimension) {
      fail input.error_at(start, "{title} is named twice; join its members with `or`")
    }

    if picked.count() == 0 { fail input.error_at(start, "this leaves out every {title}") }
    selected.picked[dimension] = picked
    if not input.eat_token(",") { break }
  }

  input.expect_token("]")
  selected
}

// [DIMENSION:] [not] MEMBER or MEMBER ...
fn filter(grid: Grid, edit input: Scanner) -> (Size, Picks) {
  var first = name(edit input), named: Size? = none
  if input.eat_token(":") {
    named = find_dimension(grid, first, input)
    first = name(edit input)
  }

  is_negated = first.text == "not" and not first.is_quoted
  if is_negated { first = name(edit input) }

  at = named else dimension_with(grid, first, input)
  dimension = grid.dimensions[at]
  var members: List<Size> = [find_member(dimension, first, input)]
  while keyword(edit input, "or") {
    members.push(find_member(dimension, name(edit input), input))
  }

  (at, Picks(dimension.members.size, members, is_negated))
}

fn find_dimension(grid: Grid, title: Name, input: Scanner) -> Size {
  grid.find(title.text) else fail title.error(input, "isn't a dimension")
}

fn find_member(dimension: Dimension, member: Name, input: Scanner) -> Size {
  dimension.find(member.text) else fail member.error(input, "isn't a member of {dimension.name}")
}

// Finds the one dimension that has this member.
fn dimension_with(grid: Grid, member: Name, input: Scanner) -> Size {
  match grid.nesting.filter(at => grid.dimensions[at].find(member.text) is not none) {
    [] => fail member.error(input, "isn't a member of any dimension")
    [only] => only
    [first, ..] => fail member.error(
      input,
      "is in several dimensions; name one, as in `{grid.dimensions[first].name}: ...`",
    )
  }
}

type Name { text: Text, offset: Size, is_quoted: Bool }

fn Name.error(self, input: Scanner, problem: Str) -> scan.ParseError {
  input.error_at(@offset, "\"{@text}\" {problem}")
}

fn is_name_char(c: Char) -> Bool {
  if Int(c) >= 128 { return not c.is_space() }
  c is 'a'..='z' | 'A'..='Z' | '0'..='9' | '_' | '-' | '.' | '/' | '&' | '\''
}

// A word such as T-shirt or 38.5, or anything in double quotes.
fn name(edit input: Scanner) -> Name {
  _ = input.skip_to_token()
  offset = input.offset()
  is_quoted = input.eat("\"")
  text = if is_quoted { input.eat_until('"') } else { input.eat_chars_while(is_name_char) }
  if is_quoted and not input.eat("\"") { fail input.error_at(offset, "this quote isn't closed") }
  if unicode.trim(text).is_empty() { fail input.error_at(offset, "expected a name") }
  Name { text, offset, is_quoted }
}

fn number(edit input: Scanner, low: Int, high: Int) -> Int {
  _ = input.skip_to_token()
  start = input.offset()
  if input.eat_while(digits).to_int() is some(value) and low <= value <= high {
    if input.peek_byte() != '.' { return value }
  }

  fail input.error_at(start, "expected a whole number from {low} to {high}")
}

fn keyword(edit input: Scanner, word: Str) -> Bool { input.eat_keyword(word, letters) }

fn expect_end(edit input: Scanner) {
  if input.skip_to_token() is not none { fail input.error("expected the end of the line") }
}
