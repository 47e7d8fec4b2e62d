// Helpers that write a solution's lines in a test.
import ./solution { Differentiation, Equating, Integration, Limits, Line, Substitution }

pub fn given(expression: Str) -> Line { Line { step: :start, expression } }

pub fn rearranged(expression: Str) -> Line { Line { step: :rearrange, expression } }

pub fn substituted(values: List<(Text, Text)>, expression: Str) -> Line {
  Line {
    step: :substitute(Substitution { values: Map.of(values, pair => (pair.0, pair.1)) }),
    expression,
  }
}

pub fn differentiated(variable: Str, expression: Str) -> Line {
  Line { step: :differentiate(Differentiation { variable }), expression }
}

pub fn integrated(variable: Str, expression: Str) -> Line {
  Line { step: :integrate(Integration { variable }), expression }
}

pub fn integrated_between(variable: Str, from: Str, to: Str, expression: Str) -> Line {
  Line { step: :integrate(Integration { variable, limits: Limits { from, to } }), expression }
}

pub fn equated(to: Str, expression: Str) -> Line {
  Line { step: :equate(Equating { to }), expression }
}

pub fn rejected(expression: Str) -> Line { Line { step: :reject, expression } }
