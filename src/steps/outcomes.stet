// What comes of judging one step, with no regard to the mistakes above it.
import ../algebra/polynomial { Polynomial }
import ../algebra/statement { Statement }

pub type Outcome = given | follows | wrong(Slip) | unknown(reason: Text)

// Where they're known, `expected` is what the step should have given, and `effect` is how the
// line differs from that.
pub data Slip { reason: Text, expected: Statement? = none, effect: Effect? = none }

// A mistake `adds` an error to an expression. It `replaces` the equation that the steps would give
// without it or any later mistake.
pub type Effect = adds(Polynomial) | replaces(Polynomial)
