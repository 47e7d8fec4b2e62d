# Worked solutions, checked by line

An HTTP service that checks the algebra in worked solutions before students see them. Tutors write a
solution as a chain of polynomial expressions and equations. The service checks each step with exact
fractions, and tells fresh mistakes from correct work on a wrong line. A lecturer releases the hints and the
full solution on their own dates, and each later correction tells students which lines changed.

## Running it
    stet build
    ADMIN_NAME=dean ADMIN_PASSWORD='a long password' tmp/main

It listens on 127.0.0.1:8080 and keeps its data in data/. HOST, PORT and DATA change those.

Here the administrator opens a course as its lecturer, and drafts a solution with one wrong sign:

    field() { python3 -c "import json, sys; print(json.load(sys.stdin)['$1'])"; }
    token=$(curl -s 127.0.0.1:8080/login --json '{"name": "dean", "password": "a long password"}' | field token)
    api() { curl -s -H "Authorization: Bearer $token" "127.0.0.1:8080$@"; }
    course=$(api /courses --json '{"title": "Calculus", "lecturer": "dean"}' | field id)
    api /courses/$course/drafts --json '{"title": "Slope at 1", "hints": ["Expand it first."], "lines": [
      {"step": {"type": "start"}, "expression": "(x - 3)^2", "is_hint": true},
      {"step": {"type": "rearrange"}, "expression": "x^2 + 6x + 9"},
      {"step": {"type": "differentiate", "variable": "x"}, "expression": "2x + 6"},
      {"step": {"type": "substitute", "values": {"x": "1"}}, "expression": "8"}]}'

The reply has `"first_mistake":2`, and a finding for each line:

    {"line":1,"verdict":"given","inherits":[]}
    {"line":2,"verdict":"mistake","inherits":[],"reason":"it doesn't follow from line 1","expected":"x^2 - 6*x + 9"}
    {"line":3,"verdict":"inherited","inherits":[2]}
    {"line":4,"verdict":"inherited","inherits":[2]}

The other verdicts are `correct`, and `unchecked`, which comes with a reason.

## Writing a solution
A solution has a `title` and `lines`, and may have a `problem` and `hints` in words. A line may have
a `note`. With `"is_hint": true`, it comes out with the hints. Its `step` is one of these:

| Step | The line is |
|-|-|
| `{"type": "start"}` | the first, and is taken as given |
| `{"type": "rearrange"}` | equal to the line above, or an equivalent equation |
| `{"type": "substitute", "values": {"x": "2t"}}` | the line above with those letters replaced, all at once. It may also bring in a new letter, as `{"u": "x + 1"}` does from `(x + 1)^2` to `u^2` |
| `{"type": "differentiate", "variable": "x"}` | the derivative of the line above |
| `{"type": "integrate", "variable": "x"}` | an antiderivative of it, or with `"limits": {"from": "0", "to": "1"}`, its definite integral |
| `{"type": "equate", "to": "0"}` | the equation that sets the expression above equal to `to` |
| `{"type": "reject"}` | the equation above, without the roots that don't suit the problem |

Expressions have numbers, letters such as `x`, `θ` and `v_0`, `+ - * / ^`, and brackets, and may
leave out `*`. `×`, `·` and `−` work too. A step with anything else, such as `sin(x)` or `1/x`, is
unchecked.

### Equations
This draft solves an equation:

    api /courses/$course/drafts --json '{"title": "When is it first 15 m up?", "lines": [
      {"step": {"type": "start"}, "expression": "s = 5t(4 - t)"},
      {"step": {"type": "rearrange"}, "expression": "= 20t - 5t^2"},
      {"step": {"type": "equate", "to": "15"}, "expression": "t^2 - 4t + 3 = 0"},
      {"step": {"type": "rearrange"}, "expression": "t = 1 or t = 3"},
      {"step": {"type": "reject"}, "expression": "t = 1"}]}'

Lines 2 to 4 are correct, and line 5 is unchecked, so it needs a lecturer's approval. With `t = 1` as
line 4, that line is a mistake, since "a real root is lost".

**Lines.** A line may be an equation, or several joined by `or`. One `±` in an equation makes it two.
Inequalities and `a = b = c` can't be read. A line that starts with `=` keeps the left side of the
line above, or has none if that has none. Below alternatives, it can't be read. A *label* is a left
side that's a derivative (`dy/dx`, `d^2y/dx^2`, `y'`) or a value of f or g (`f(x)`, `f'(2)`), and its
line counts as the expression on its right. Students get each line as it was typed.

On a line with an equals sign, `+-` and `-+` can't be read, however the minus is typed, since they
could mean two things. Write `±`, or put in a space, as in `x = 0 + -3`.

**Rearranging.** A line's polynomial is left minus right, multiplied over its alternatives. Two are
compared by the first rule that fits:

| If | The step is | Example |
|-|-|-|
| One is a non-zero number times the other | correct | `v = u + at` to `at = v - u` |
| They have at most one letter between them, one divides the other, and their real roots are exactly the same | correct | `x^3 = 8` to `x = 2` |
| They have at most one letter between them | a mistake, whose reason says if a root is lost or gained | `x^2 = 3x` to `x = 3` |
| One divides the other, or their letters differ | unchecked | `mgh = mv^2/2` to `2gh = v^2` |
| Anything else | a mistake | `v = u + at` to `at = v + u` |

Such a mistake is unchecked instead if either polynomial has i or j.

**False equations.** A step to a false equation with no letters is correct only if its polynomial is
exactly what the step gives, with the same sign. Any other that the table calls correct is unchecked,
since both sides may have been scaled. From `x^2 = 4` with x = 3, `9 = 4` and `5 = 0` are correct,
`8 = 4` and `4 = 9` are unchecked, and `0 = 0` is a mistake. Below a mistake, such a line stops
inheriting only if it has exactly the polynomial that the steps give without the mistakes.

**Substituting** acts on both sides, and then compares in the same way. The rules on names still
apply, except that the allowance for du (see below) is for expressions only.

**Putting a value back.** A step doesn't say which earlier equation it uses, and the checker doesn't
guess. A substitution *goes back* if its line and the one above both have an equals sign, its line
has none of the letters that it gives values to, and one of these holds:

| If | Example |
|-|-|
| The values make the polynomial of the equation above 0, and its own line has a letter | `t = 2` to `s = 20(2) - 5(2)^2`, with `t = 2` |
| The line above has none of those letters either, and an earlier substitution gave a value to one of them | `f(1) = 2` to `f(2) = 5`, with `x = 2` after `x = 1` |

Such a step is unchecked whatever its line says, unless it divides by zero, and the lecturer has to
check it against the earlier equation that it uses. The lines below are checked from it as usual, and
a mistake that reaches the line above it is inherited to the end. Below a line that can't be read,
the rule goes by what the checker has worked on past that line. A line that can't be read itself,
such as `h = sqrt(3^2 + 4^2)`, goes back by the letters that are typed on it, outside its label and
any word. The step from it is then unchecked too.

**Calculus.** A *formula* is one equation whose left side is a lone letter that's neither on its right
nor the step's variable. Differentiation and integration treat a formula, on either line, as the
expression on its right. Other calculus on equations is unchecked. An otherwise right step is also
unchecked if it's calculus that keeps its left side, or a rearrangement from one label to another.

**Calculus after the value is put in.** A differentiation or an integration is unchecked if its line
has an equals sign, an earlier substitution gave its variable a value, and the line above doesn't have
that letter. So after `y = x^2` and `y = 4`, both `dy/dx = 2x` and `dy/dx = 0` are unchecked, and the
lecturer has to check them against the work from before x was given its value.

**The chain rule.** `dy/dx`, `d^2y/dx^2` and `f'(x)` are derivatives *by* x. `y'` and `f'(2)` aren't by
any letter. A step whose label is a derivative by one letter is unchecked if it's a differentiation by
another, or a rearrangement or a substitution straight below a derivative by another. So from
`y = u^2`, differentiating by u to `dy/dx = 2u` or `dy/dx = 4u` is unchecked, and to `dy/du = 2u` it's
correct. The lecturer has to check the factor of du/dx.

The steps in those two rules are treated like one that goes back. They're unchecked whatever their
line says, unless it divides by zero. The lines below are checked from them as usual, and a mistake
that reaches the line above is inherited to the end.

**`equate`** starts from an expression or a formula's right side, and its line is compared as in
rearranging. **`reject`** is unchecked if its line's polynomial divides the one above, and otherwise a
mistake. Either is unchecked on the wrong kind of line, as is any other step between an expression
and an equation.

**Findings.** A right step on a wrong equation is inherited. An equation stops inheriting once it would
be correct against what the steps give without the mistakes. Where that can't be told, as after a
`reject`, it inherits. `expected`, where it's given, is a line that would be right.

These rules have limits:
- Left sides in calculus, and labels, get no other check. So the derivative of `f(x)` may be called
  `g(x)`, and substituting 3 for x may give `f(2)`.
- Roots have to be exact, and surds can't be read. From `x^2 = 2`, `x = ±1.414` is a mistake, and
  `x = ±sqrt(2)` is unchecked.
- Only real roots count, so `(x^2 + 1)(x - 2) = 0` to `x = 2` is correct.
- The two sides of an equation aren't checked by themselves. From `x^2 = 4` with x = 3, `10 = 5` is
  correct, and with x = 2, so is any true equation, such as `7 = 7`.
- `h(0)` is h times 0, since only f and g are functions. So from `h(t) = t + 2`, `h(0) = 2` is correct
  and `h(0) = 7` is unchecked. But from `s = 5t^2` with t = 2, the wrong `s(2) = 40` is correct.
- A slip that drops or brings in a letter looks like the use of a second equation, so it's unchecked.
- A wrong answer that goes back is unchecked too, such as `f(2) = 2` above. So is a slip that only
  looks like going back, such as giving x a value again and miscopying a line that has no x.
- Any other substitution is judged against the line above, even if the tutor meant an earlier one.
  So these are mistakes: `x^2 + 1`, `2`, `5` for x = 1 and then x = 2, which has no equals signs;
  `f'(x) = 2x` to `f(3) = 9`, where the line above still has x; and putting in a value that isn't a
  root of the equation above, such as a rounded one.
- Calculus after the value is put in is judged as it's written if its line has no equals sign, so
  `x^2`, `4`, `0` is correct. The same goes if the line above still has the letter.
- A forgotten chain rule passes if no label shows it, as in `y' = 2u`, where the right `y' = 4u` is a
  mistake. Only the line straight above counts, so `2u` to `dy/dx = 2u` is correct. The rule doesn't
  look at an integration's label.
- `f'(a)` is a derivative by a, so putting x = a into `f'(x) = 2x` is unchecked.
- `+-` is still a minus on a line with no equals sign, and in a step's values, limits and `to`.
- Work that's too large is unchecked. `x^101 = 1` to `x = 1` can be checked, but not `x^999 = 1`.

### Steps that can be read in two ways
These are unchecked too, with a reason that tells the lecturer what to look at. A *name* is a letter
that a substitution brings in, such as u in `u = 2x + 1`.

| Step | Example |
|-|-|
| An integration by a name, with limits or without, that's right as written | `u^2` to `u^3/3` |
| A substitution of one name that's wrong as written, but gives the line above once its value is put back and it's multiplied by the value's derivative by one of its letters | `2x(x^2 + 1)^3` to `u^3`, with `u = x^2 + 1` |
| A step to, from or with an expression that has `f` or `g` straight before `(`, with no letter joined on before it, or `d` straight before another letter. For a product, write `f*(x + y)` or `d*x` | `f(x + y)`, `x^2 dx` |
| A step that's wrong as written, but right if the square of i is -1, or if that of j is | `(1 + i)^2` to `2i` |

No line inherits from these. They're simple rules, and don't catch every use: `h(x)` and `xf(x)` are
still products, and after `x = 2t` an integration by t is judged as it's written. So is a derivative
by a name, unless its label is by another letter. Otherwise i and j are ordinary letters in an
expression.

## Copying a solution
Someone who's a tutor or a lecturer in two courses can copy a draft from one to the other. For a
variant, `to` may be the draft's own course. This copies the first draft above:

    spring=$(api /courses --json '{"title": "Calculus, spring", "lecturer": "dean"}' | field id)
    draft=$(api /courses/$course/drafts | python3 -c "import json, sys; print(json.load(sys.stdin)['items'][0]['id'])")
    api /courses/$course/drafts/$draft/copies --json '{"revision": 1, "to": "'$spring'"}'

The reply is 201 with a new draft at revision 1. It has the solution as the draft now stands, and is
checked afresh, so it may have a mistake. A release and its corrections stay behind, and from then on
the two drafts have nothing to do with each other.

If the caller is a lecturer in the course `to`, each approved step that's still unchecked is approved
in the copy too. **A tutor's copy has no approvals,** even in the same course, since only lecturers
approve.

A refused copy saves nothing. A body without both fields gets 400, and otherwise the first of these
that fits gives the answer:

| If | The reply is |
|-|-|
| The caller can't read the original | 404 or 403, as for reading it |
| They aren't in the course `to`, or there's no such course | 404 |
| They're a student there | 403 |
| `revision` isn't the draft's | 409 `stale_revision` |
| The course `to` has 1,000 solutions | 409 `too_many` |

## Routes
Bodies are JSON. `POST /join` and `POST /login` take `{name, password}` and return a bearer `token`,
which `POST /logout` ends. Joining under a name with `@` gets 400 `bad_name`, since nothing shows whose
an address is, though the administrator's name may be one.

A list is `{items, next}`, and takes `?limit=` and `?from=NEXT`. Below, `…` is `/courses/:course`, and
staff are a course's tutors and lecturers.

| Route | Who | What |
|-|-|-|
| `POST /courses` | administrator | `{title, lecturer}` opens a course |
| `GET /courses` | anyone signed in | their courses and roles |
| `GET`, `POST …/members` | lecturer | `{name, role}` enrols a `student`, `tutor` or `lecturer`, or changes their role |
| `DELETE …/members/:id` | lecturer | removes someone |
| `GET`, `POST …/drafts` | staff | lists drafts, or checks and saves a new solution |
| `GET`, `PUT`, `DELETE …/drafts/:id` | staff | a draft with its findings. `{revision, solution}` replaces it |
| `POST …/drafts/:id/copies` | staff of both courses | `{revision, to}` copies it into the course `to` |
| `POST …/drafts/:id/approvals` | lecturer | `{revision, line}` approves an unchecked step |
| `PUT …/drafts/:id/release` | lecturer | `{revision, hints_at, solution_at}` releases it. A time is RFC 3339, or `"now"` |
| `PATCH`, `DELETE …/drafts/:id/release` | lecturer | moves either time, or cancels the release |
| `GET …/drafts/:id/release` | staff | the released revision, and its times |
| `POST …/drafts/:id/corrections` | lecturer | `{revision, reason}` puts the draft in place of what's out |
| `GET …/solutions`, `…/solutions/:id` | any member | what's out so far |
| `GET …/solutions/:id/corrections` | any member | each changed line `before` and `after`, newest correction first |

`revision` is the draft's revision as you last read it. If it has been edited since, you get 409.

## What's proved, and what's tested
The proofs take the server library on trust, and have two limits:
- They take the algebra's word for what a line says and what a step gives. Reading lines and labels,
  telling which kinds of line a step takes, working with polynomials, counting roots and following what
  letters stand for are only tested. So *right* and *wrong* below mean by the rules above, and a slip
  that those rules let through can still be released. One is `s(2) = 40` from `s = 5t^2`.
- Apart from the rules on roles, they're about the functions that the routes call. That a route gives
  them the right draft and times, and sends nothing but their answer, is only tested.

Proved:
- **Verdicts.** A line is marked correct or inherited only if its step from the line above is right.
  It's marked a mistake only if the step is wrong, or it divides by zero, or the line above can't be
  read. So good work on a wrong line that can be read is never blamed. A line inherits only from
  mistakes above it. Which of them it inherits, if any, is only tested, and so is that a step agrees
  with an earlier substitution.
- **Equations** are compared by the table under Rearranging. A rearrangement between them is marked
  correct or inherited only if one polynomial is a multiple of the other, or counting their real
  roots showed that none was lost or gained. Calculus that keeps its left side is never marked
  correct or inherited, and nor is a rearrangement from one label to another.
- **Six kinds of step are never marked correct or inherited, or released without an approval:**
  - A `reject`.
  - A substitution that goes back. It's unchecked unless it divides by zero, but that's only tested
    where its line or the one above can't be read.
  - A step to a false equation with no letters, unless its polynomial is exactly what the step gives.
  - Calculus after the value is put in, and a step that comes under the chain rule. These two are
    unchecked unless they divide by zero, but that's only tested where the line above can't be read.
  - An integration by a name. That's proved if the name is on its substitution's line, and that line
    and the one above it can be read. For other names, it's only tested.
- **Steps aren't left unchecked for no reason.** These hold for a step that the algebra can work out:
  - A wrong `reject` is always a mistake.
  - A wrong rearrangement or `equate` is a mistake, unless it's shown to be right by what its letters
    stand for, or by taking the square of i or j to be -1, or it compares equations that have i or j,
    or it comes under the chain rule.
  - Until the first substitution, a step is unchecked only by the rules on equations, or on i and j.

  When a substitution, or calculus below one, is unchecked is otherwise only tested. So is that a step
  which can be read in two ways isn't blamed.
- **Fractions.** Adding, multiplying, negating and inverting them is exact. That they end up in
  lowest terms is only tested.
- **Releases.** No release, first or corrected, has a line marked as a mistake, or an unchecked line
  without an approval. Any other draft is fit for release, unless its findings are out of date. When a
  release is made, each of its steps is right or approved, even if an earlier build saved the draft.
- **Approvals.** An edit drops the approval of a line if its expression or step changes, or that of a
  line above. Changing the problem or a note doesn't drop it.
- **Hidden lines.** What students get at a given time has exactly the lines that are due by then, in
  order. It's the same whatever the other lines say, and however many follow the last one shown. The
  functions that hand out a draft or a whole release never do so for a student.
- **Corrections.** A correction compares what students could see before it and after it. It lists
  every line and hint that differs in more than its number, and says whether the title or the problem
  changed. It quotes only lines that students could see, and its reason is held back until the whole
  solution is out. That it lists no more than it needs to is only tested.
- **Copies.** If the caller is a lecturer in the course that gets the copy, it has revision 1, and its
  approved lines are exactly those that are approved in the original and unchecked in the copy. A copy
  by a tutor of that course has no approvals. That a copy is checked afresh, and refused when it
  should be, is only tested.
- **Roles.** By any route, only a course's staff change its drafts, and only its lecturers enrol
  people (after the first lecturer), approve, release and correct. No correction is ever edited or
  removed.

Checked as the server runs:
- On every save, what students have already been shown doesn't change, apart from its numbering and
  dates, unless a correction is saved with it. That correction has to account for all of the change,
  and quote only what was or is now out. This check shares no comparison with the code that makes
  corrections.
- On every save, a release doesn't change in the 10 seconds before one of its times, and what was out
  at a correction isn't taken back after the clock is set back. A new correction then has to list
  every line that differs from what was out, so it can't change one that's held back again.
- On every save, at most one solution's draft or release changes, and a new draft has no release. So
  no request changes both an original and its copy, and a copy starts out hidden from students.
- On every call, the factor that's canceled from a fraction divides both of its numbers.

Only tested:
- Reading expressions, with Greek letters and each way to type a sign, and polynomial arithmetic and
  calculus, against models.
- Whole solutions, against a model with three letters, fractions, every kind of step, names, i, j
  and unreadable lines. It reworks the solution without each mistake, to tell exactly which lines
  inherit it. Steps that are too large to check are tested by examples.
- Real roots, against products of factors whose roots are known, and by examples with roots 10^-100
  apart. Whole solutions in one letter get the verdicts and reasons that their factors call for, and
  formulas inherit as they do when they're worked twice. Alternatives, labels, names in equations
  and `expected` are tested by examples.
- Roots that are put back into any formula, with the work below them. That a substitution which
  doesn't go back is still judged is tested by examples, and by the model of formulas.
- Numbers that are put into a cubic, calculus on any formula after its value is put in, and derivatives
  by u that are labeled as by x, each with a mistake above it and without.
- That whoever can sign up can be enrolled, for drawn names.
- That `+-` can't be read, for drawn signs in each part of an equation.
- That a solution with no equals sign keeps its verdicts, by the models that it had before.
- Chains of substitutions, against what their letters really stand for, and integrals by
  substitution, with the derivative and without.
- Where `f`, `g` and `d` can't be read, for every run of four pieces of notation.
- That a correction lists no more lines than it needs to, for every pair of sheets of up to four
  lines, with any of them held back.
- That no route tells a student that a solution exists before its hints are out, or what its hidden
  lines say, or how many follow the hints. How long a reply takes isn't compared.
- Keeping courses apart, races, crashes, disk faults and a clock that's set back, in simulation, and
  the largest solutions, on the built server. The slowest that we found takes about 7 seconds to
  check, and a release, a correction or a copy checks its solution again.
