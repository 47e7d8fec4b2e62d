// What's kept of the line that was judged last, for judging the next and for following mistakes.
import ../algebra/statement { Statement }
import ../algebra/words
import ../solution { Placed, Step }
import ./comparisons
import ./readings { Operation, Reading, input, read_line }

// What a line is worth. If it couldn't be read, then that's worked out from the last one that
// could, which is `read_at`.
pub data Known { statement: Statement, read_at: Int }

pub type LastLine {
  pub readonly number: Int = 0,  // 0 before the first line
  pub readonly step: Step = :start,
  pub readonly operation: Operation? = none,  // none if there's no telling what it does to an error
  pub readonly above: Statement? = none,      // what the line above it is worth
  pub readonly known: Known? = none,
  pub readonly has_equals: Bool = false,

  // If it can't be read, these are the letters that are typed on it, and how to mend it.
  pub readonly typed_letters: Set<Text> = Set(),
  pub readonly advice: Text? = none,
}
  claim if @known is some(known) { known.read_at <= @number }

pub fn LastLine.new() -> LastLine { LastLine {} }

pub spec fn LastLine.is_from(self, line: Placed) -> Bool {
  @has_equals == line.expression.has('=') and match read_line(line) {
    :done(statement) =>
      @known is some(known) and known.read_at == @number and identical(known.statement, statement)
    else => @known is not some(known) or known.read_at < @number
  }
}

// What it says, or is worth if it can't be read.
pub fn LastLine.statement(self) -> read Statement? { @known?.statement }

pub fn LastLine.has_letter(self, letter: Str) -> Bool {
  @known is some(known) and known.statement.value.has_letter(letter)
}

// `is_direct` says whether the next step only applies its operation to this line.
pub fn LastLine.followed_by(take self, next: Reading, is_direct: Bool) -> LastLine {
  claim result.is_from(next.line)

  (line, number) = (next.line, @number + 1)
  operation: Operation? = match next.operation {
    :done(operation) if is_direct => operation
    else => none
  }

  known: Known? = match next.statement {
    :done(statement) => Known { statement, read_at: number }
    :stuck(_) if operation is some(applied) => @known?.carried_through(line, applied)
    else => none
  }

  above: Statement? = match take @known {
    some(earlier) => take earlier.statement
    none => none
  }

  LastLine {
    number,
    step: line.step,
    operation,
    above,
    known,
    has_equals: line.expression.has('='),
    typed_letters: if next.statement is :done(_) { Set() } else { next.typed_letters() },
    advice: advice_on(next),
  }
}

// Works out what a line that can't be read should be worth, so that it can't hide a mistake.
fn Known.carried_through(self, line: Placed, operation: Operation) -> Known? {
  if operation is :integrate(_) { return none }  // Its constant could be anything.
  :done(value) = operation.worked_on(try input(line.step, @statement)) else return none
  statement = comparisons.as_line(value, @statement, line)
  if statement.is_equation() != line.left().starts_equation() { return none }
  Known { statement, read_at: @read_at }
}

// The first line has no reason of its own, so the next one passes this on. With no equals sign,
// it's only how to write a product, since a saved draft goes out of date if a reason changes.
fn advice_on(reading: Reading) -> Text? {
  :stuck(reason) = reading.statement else return none
  text = reading.line.expression
  if text.has('=') { reason } else { words.doubtful_product(text) }
}
