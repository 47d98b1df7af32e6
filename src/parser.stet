// Reads a script, and checks its names and types against the schema. README.md has the grammar.
import scan
import ./database { Column, Schema }
import ./names
import ./rules { Rule }
import ./script { Action, Addend, Comparison, Condition, Expression, Query, Script, Selection }
import ./script { Step, Term }
import ./values { Kind }

const digits = ascii_set_where(c => c is '0'..='9')
const word_characters = ascii_set_where(c => c is 'a'..='z' | 'A'..='Z' | '0'..='9' | '_')
const quote_or_dash = ascii_set("'-")
const reserved_words: List<Text> = ["and", "from", "not", "or", "select", "set", "where"]

// Keeps a hostile script from overflowing the stack.
const max_nesting = 200

// Whether a script could refer to a table or a column with this name.
pub fn is_name(name: Str) -> Bool {
  name.get(0) is some('a'..='z')
    and name.bytes.all(c => c is 'a'..='z' | '0'..='9' | '_')
    and not reserved_words.has(name)
}

pub fn parse(source: Str, schema: Schema) -> Script {
  // A script means the same when it's rerun as it did when it was new.
  claim if succeeds {
    parse_pending(source, schema) returns steps and identical(result, steps)
  }

  check_comments(source)
  var parser = Parser.new(source, schema)

  // The parser reads on past a name that only a pending script may have, so that both kinds are
  // read by the same code. A new script's first mistake is still that name, whatever came after it.
  parser.statements() catch later_mistake { fail parser.tolerated_mistake else later_mistake }
  if parser.tolerated_mistake is some(mistake) { fail mistake }
  take parser.steps
}

// An earlier version may have parked a script whose comment hides a line, or whose rule has a name
// that would now be refused. It keeps its meaning, since that's what was previewed and signed.
pub fn parse_pending(source: Str, schema: Schema) -> Script {
  var parser = Parser.new(source, schema)
  parser.statements()
  take parser.steps
}

// Only a line feed ends a comment, so text after any other line break in one would look like part
// of the script, and be ignored.
fn check_comments(source: Str) {
  var input = scan.new(source)
  loop {
    _ = input.eat_until_one_of(quote_or_dash)
    if input.eat("--") {
      _ = input.eat_chars_while(c => not is_line_break(c))
      line_end = input.offset()
      if input.eat_until('\n').char_count() > 1 {
        fail input.error_at(line_end, "end a comment with a line feed")
      }
    } else if input.eat("'") {
      _ = input.eat_until('\'')
    }

    // This passes the line feed, the closing quote or a minus sign.
    if input.next() is none { return }
  }
}

fn is_line_break(c: Char) -> Bool {
  c is '\n' | '\r' | '\u{b}' | '\u{c}' | '\u{85}' | '\u{2028}' | '\u{2029}'
}

type Parser {
  input: scan.Scanner,
  lines: scan.LineIndex,
  schema: read Schema,
  steps: Script = [],
  query_count: Size = 0,
  nesting: Int = 0,
  tolerated_mistake: scan.ParseError? = none,  // the first that only a pending script may have
}

fn Parser.new(source: Str, schema: Schema) -> Parser {
  input = scan.new(source, scan.Comments { line: "--" })
  Parser { input, lines: scan.LineIndex.new(source), schema }
}

fn Parser.statements(edit self) {
  loop {
    @statement()
    if @input.skip_to_token() is not none { @input.expect_token(";") }
    if @input.skip_to_token() is none { return }
  }
}

fn Parser.statement(edit self) {
  start = @next_offset()
  match @word() {
    "insert" => @insert()
    "update" => @add_step(start, @update())
    "delete" => {
      @expect_keyword("from")
      @add_step(start, :delete(@selection(@table_name())))
    }
    "require" => @add_step(start, :demand(@condition([])))
    "protect" => @add_step(start, :set_rule(@table_name(), @rule()))
    "unprotect" => @add_step(start, :set_rule(@table_name(), none))
    else =>
      fail @input.error_at(start, "expected insert, update, delete, require, protect or unprotect")
  }
}

fn Parser.add_step(edit self, start: Size, take action: Action) {
  @steps.push(Step { line: @lines.line_at(start), action })
}

fn Parser.insert(edit self) {
  @expect_keyword("into")
  table_name = @table_name()
  @expect_keyword("values")
  loop {
    start = @next_offset()
    @add_step(start, :insert(table_name, @new_row(@schema[table_name])))
    if not @input.eat_token(",") { return }
  }
}

fn Parser.new_row(edit self, columns: [Column]) -> List<Expression> {
  var cells = List<Expression>()
  @input.expect_token("(")
  for position, column in columns {
    if position > 0 and not @input.eat_token(",") {
      fail @input.error("expected a comma and a value for {column.name}")
    }

    cells.push(@value_for(column, []))
  }

  @input.expect_token(")")
  cells
}

fn Parser.update(edit self) -> Action {
  table_name = @table_name()
  columns = @schema[table_name]
  var assignments = Map<Size, Expression>()
  @expect_keyword("set")
  loop {
    start = @next_offset()
    column = @column(columns)
    if column == 0 { fail @input.error_at(start, "a row's key can't be changed") }
    if assignments.has(column) { fail @input.error_at(start, "this column is set twice") }
    @input.expect_token("=")
    assignments[column] = @value_for(columns[column], columns)
    if not @input.eat_token(",") { return :update(@selection(table_name), assignments) }
  }
}

fn Parser.rule(edit self) -> Rule {
  @expect_keyword("by")
  start = @next_offset()
  needed = @number()
  @expect_keyword("of")
  listed = @approvers()
  if not (1 <= needed <= listed.size) {
    fail @input.error_at(start, "expected a number from 1 to {listed.size}, the number of names")
  }

  Rule { needed, names: listed }
}

fn Parser.approvers(edit self) -> List<Text> {
  var listed = List<Text>(), identities = Set<Text>()
  loop {
    start = @next_offset()
    if @input.skip_to_token() is not some('\'') { fail @input.error("expected a name in quotes") }
    name = @quoted_text()
    if names.flaw_in_rule(name, edit identities) is some(flaw) { @note_flaw(start, flaw) }
    listed.push(name)
    if not @input.eat_token(",") { return listed }
  }
}

fn Parser.note_flaw(edit self, start: Size, flaw: names.Flaw) {
  if not flaw.may_be_saved { fail @input.error_at(start, flaw.message) }
  if @tolerated_mistake is none { @tolerated_mistake = @input.error_at(start, flaw.message) }
}

fn Parser.selection(edit self, table_name: Str) -> Selection {
  if not @eat_keyword("where") { return Selection { table_name, condition: :all_of([]) } }
  Selection { table_name, condition: @condition(@schema[table_name]) }
}

// Here and below, `scope` has the columns that the expression may name.
fn Parser.condition(edit self, scope: [Column]) -> Condition {
  var parts: List<Condition> = [@conjunction(scope)]
  while @eat_keyword("or") { parts.push(@conjunction(scope)) }
  if parts.size == 1 { parts.remove(0) } else { script.joined_by_or(parts) }
}

fn Parser.conjunction(edit self, scope: [Column]) -> Condition {
  var parts: List<Condition> = [@negation(scope)]
  while @eat_keyword("and") { parts.push(@negation(scope)) }
  if parts.size == 1 { parts.remove(0) } else { :all_of(parts) }
}

fn Parser.negation(edit self, scope: [Column]) -> Condition {
  var is_negated = false
  while @eat_keyword("not") { is_negated = not is_negated }
  inner = if @is_at_group() { @group(scope) } else { @comparison(scope) }
  if is_negated { :negated(inner) } else { inner }
}

fn Parser.is_at_group(self) -> Bool {
  var ahead = copy @input
  ahead.eat_token("(") and not ahead.eat_word(word_characters).equals_no_case_ascii("select")
}

fn Parser.group(edit self, scope: [Column]) -> Condition {
  @open_parenthesis()
  inner = @condition(scope)
  @close_parenthesis()
  inner
}

fn Parser.comparison(edit self, scope: [Column]) -> Condition {
  left = @expression(scope)
  start = @next_offset()
  comparison = @comparison_symbol()
  match (left, @expression(scope)) {
    (:text(a), :text(b)) => :texts(a, comparison, b)
    (:number(a), :number(b)) => :numbers(a, comparison, b)
    else => fail @input.error_at(start, "text can't be compared with a number")
  }
}

fn Parser.comparison_symbol(edit self) -> Comparison {
  for comparison in Comparison.all {
    if @input.eat_token(comparison.symbol) { return comparison }
  }

  fail @input.error("expected =, <>, <, <=, > or >=")
}

fn Parser.value_for(edit self, column: Column, scope: [Column]) -> Expression {
  start = @next_offset()
  value = @expression(scope)
  if kind_of(value) != column.kind {
    fail @input.error_at(start, "{column.name} has to be {column.kind.description}")
  }

  value
}

fn kind_of(expression: Expression) -> Kind {
  if expression is :text(_) { :text } else { :int }
}

fn Parser.expression(edit self, scope: [Column]) -> Expression {
  (first, kind) = @term(scope)
  if kind == :text { return :text(first) }

  var addends: List<Addend> = [Addend { term: first }]
  loop {
    is_subtracted = @input.eat_token("-")
    if not is_subtracted and not @input.eat_token("+") { return :number(addends) }
    start = @next_offset()
    (term, :int) = @term(scope) else fail @input.error_at(start, "expected a number")
    addends.push(Addend { term, is_subtracted })
  }
}

fn Parser.term(edit self, scope: [Column]) -> (Term, Kind) {
  match @input.skip_to_token() {
    some('\'') => (:literal(:text(@quoted_text())), :text)
    some('0'..='9' | '-') => (:literal(:int(@number())), :int)
    some('(') => @subquery()
    else => {
      column = @column(scope)
      (:column(column), scope[column].kind)
    }
  }
}

// What a query selects comes before its table, so this skips it, and then comes back to it.
fn Parser.subquery(edit self) -> (Term, Kind) {
  start = @next_offset()
  @open_parenthesis()
  @expect_keyword("select")
  at_selected = copy @input
  @skip_selected()
  @expect_keyword("from")
  table_name = @table_name()

  at_condition = replace(edit @input, at_selected)
  (query, kind) = @selected(@schema[table_name])
  @input = at_condition

  @add_step(start, :ask(@selection(table_name), query))
  @close_parenthesis()
  @query_count += 1
  (:answer(@query_count - 1), kind)
}

fn Parser.skip_selected(edit self) {
  _ = @word()
  if not @input.eat_token("(") { return }
  if not @input.eat_token("*") { _ = @word() }
  @input.expect_token(")")
}

fn Parser.selected(edit self, columns: [Column]) -> (Query, Kind) {
  if @eat_call("count") {
    @input.expect_token("*")
    return (:count, :int)
  }

  is_sum = @eat_call("sum")
  start = @next_offset()
  column = @column(columns)
  kind = columns[column].kind
  if @input.eat_token("(") {
    fail @input.error_at(start, "expected count, sum or a column")
  }

  if is_sum and kind != :int { fail @input.error_at(start, "only numbers can be summed") }
  (if is_sum { :sum(column) } else { :single(column) }, kind)
}

fn Parser.table_name(edit self) -> Text {
  start = @next_offset()
  name = @word()
  if name.is_empty() { fail @input.error("expected a table") }
  if not @schema.has(name) { fail @input.error_at(start, "there's no table named {name}") }
  name
}

fn Parser.column(edit self, scope: [Column]) -> Size {
  start = @next_offset()
  name = @word()
  if name.is_empty() { fail @input.error("expected a column or a value") }
  scope.find_where(column => column.name == name)
    else fail @input.error_at(start, "there's no column named {name} here")
}

fn Parser.quoted_text(edit self) -> Text {
  start = @next_offset()
  var pieces = List<Text>()
  while @input.eat("'") {
    pieces.push(@input.eat_until('\''))
    if not @input.eat("'") { fail @input.error_at(start, "this quote is never closed") }
  }

  pieces.join("'")
}

fn Parser.number(edit self) -> Int {
  start = @next_offset()
  _ = @input.eat("-")
  @input.skip_while(digits)
  @input.text_since(start).to_int()
    else fail @input.error_at(start, "expected a number that fits in 64 bits")
}

fn Parser.open_parenthesis(edit self) {
  if @nesting == max_nesting { fail @input.error("parentheses are nested too deeply") }
  @input.expect_token("(")
  @nesting += 1
}

fn Parser.close_parenthesis(edit self) {
  @input.expect_token(")")
  @nesting -= 1
}

fn Parser.next_offset(edit self) -> Size {
  _ = @input.skip_to_token()
  @input.offset()
}

fn Parser.word(edit self) -> Text { @input.eat_word(word_characters).lower_ascii() }

fn Parser.eat_keyword(edit self, keyword: Str) -> Bool {
  before = copy @input
  if @word() == keyword { return true }
  @input = before
  false
}

fn Parser.eat_call(edit self, function: Str) -> Bool {
  before = copy @input
  if @eat_keyword(function) and @input.eat_token("(") { return true }
  @input = before
  false
}

fn Parser.expect_keyword(edit self, keyword: Str) {
  start = @next_offset()
  if not @eat_keyword(keyword) { fail @input.error_at(start, "expected {keyword}") }
}
