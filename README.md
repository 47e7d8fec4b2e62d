# Worked solutions, checked by line

This HTTP service checks the algebra in worked solutions before students see them. A tutor writes a
solution as a chain of polynomial expressions and equations. The service checks each step with exact
fractions, and tells a fresh mistake from correct work on a wrong line. A lecturer approves the steps
that it can't check, and releases the hints and the full solution on their own dates. Each later
correction tells students which lines changed.

## From a wrong draft to a released solution
Build the server and start it. It listens on 127.0.0.1:8080 and keeps its data in data/, unless you
set HOST, PORT or DATA.

    stet build
    ADMIN_NAME=dean ADMIN_PASSWORD='a long password' tmp/main

Run the rest in a second terminal. It needs curl and Python. First the administrator logs in and opens
a course as its lecturer, and a student signs up and is enrolled.

    url=127.0.0.1:8080
    field() { python3 -c "import json, sys; print(json.load(sys.stdin)['$1'])"; }
    dean=$(curl -s $url/login --json '{"name": "dean", "password": "a long password"}' | field token)
    sam=$(curl -s $url/join --json '{"name": "sam", "password": "another password"}' | field token)
    as_dean() { curl -s -w '\n' -H "Authorization: Bearer $dean" "$@"; }
    course=$url/courses/$(as_dean $url/courses --json '{"title": "Calculus", "lecturer": "dean"}' | field id)
    as_dean $course/members --json '{"name": "sam", "role": "student"}'

The lecturer then drafts a solution with one wrong sign.

    wrong='{"title": "Slope at 1", "hints": ["Expand it first."], "lines": [
      {"step": {"type": "start"}, "expression": "(x - 3)^2", "is_hint": true},
      {"step": {"type": "rearrange"}, "expression": "x^2 + 6x + 9"},
      {"step": {"type": "differentiate", "variable": "x"}, "expression": "2x + 6"},
      {"step": {"type": "substitute", "values": {"x": "1"}}, "expression": "8"}]}'
    id=$(as_dean $course/drafts --json "$wrong" | field id)
    as_dean $course/drafts/$id

The reply has `"first_mistake":2`, and these findings. Lines 3 and 4 are good work on a wrong line.

```json
{"line":1,"verdict":"given","inherits":[]}
{"line":2,"verdict":"mistake","inherits":[],"reason":"it doesn't follow from line 1","expected":"x^2 - 6*x + 9"}
{"line":3,"verdict":"inherited","inherits":[2]}
{"line":4,"verdict":"inherited","inherits":[2]}
```

A draft with a mistake can't be released, so the lecturer mends it, which makes revision 2. Every step
is now `correct`, and they release it at once.

    right='{"title": "Slope at 1", "hints": ["Expand it first."], "lines": [
      {"step": {"type": "start"}, "expression": "(x - 3)^2", "is_hint": true},
      {"step": {"type": "rearrange"}, "expression": "x^2 - 6x + 9"},
      {"step": {"type": "differentiate", "variable": "x"}, "expression": "2x - 6"},
      {"step": {"type": "substitute", "values": {"x": "1"}}, "expression": "-4"}]}'
    as_dean -X PUT $course/drafts/$id --json '{"revision": 1, "solution": '"$right"'}'
    as_dean -X PUT $course/drafts/$id/release --json '{"revision": 2, "hints_at": "now", "solution_at": "now"}'

The student now gets all four lines. With a later `solution_at`, they would get only the hint and
line 1 until then.

    curl -s -H "Authorization: Bearer $sam" $course/solutions/$id

One more verdict is `unchecked`. It comes with a reason, and the step needs a lecturer's
[approval](#steps-that-need-an-approval) before it can be released.

## What's proved, and what's tested
`stet prove` checks the proofs, and `stet test --scripts` runs the tests.

The proofs take the server library on trust. They also take the algebra's word for what a line says
and what a step gives, so *right* and *wrong* mean by the rules below, with their [limits](#limits).
Apart from those on roles, they're about the functions that the routes call, and not the routes.

These things are proved:
- **Verdicts are fair.** A line is marked correct or inherited only if its step from the line above is
  right. It's marked a mistake only if the step is wrong, or it divides by zero, or the line above
  can't be read. A line inherits only from mistakes above it.
- **Equations keep their roots.** They're compared by the table under [Equations](#equations). A
  rearrangement passes only if one polynomial is a multiple of the other, or counting their real roots
  showed that none was lost or gained.
- **Seven kinds of step never pass, and are never released without an approval.** Three are those that
  are [unchecked whatever their line says](#steps-that-need-an-approval), and they aren't blamed either,
  unless they divide by zero. The others are a `reject`, a doubtful left side, a false equation with
  other numbers, and an integration by a name. Finding such a step is only tested where its line or the
  one above can't be read. So is finding a name, unless it's on its substitution's line, and that line
  and the one above it can be read.
- **Steps aren't left unchecked for no reason,** if the algebra can work them out. A wrong `reject` is
  a mistake. So is a wrong rearrangement or `equate`, unless i, j, the chain rule or what its letters
  stand for excuses it. Until the first substitution, a step is unchecked only by the rules on
  equations, on labels, or on i and j.
- **Fractions are exact** when they're added, multiplied, negated and inverted.
- **No release has a mistake or an unapproved unchecked line,** and nor does a correction. Any other
  draft is fit for release, unless its findings are out of date. Each released step is right or
  approved, even if an earlier build saved the draft.
- **An edit drops a line's approval** if its expression or step changes, or that of a line above.
- **Students get exactly the lines that are due,** in order. What they get is the same whatever the
  other lines say, and however many follow the last one shown. The functions that hand out a draft or a
  whole release never do so for a student.
- **A correction lists every line and hint that differs** in more than its number, and says whether the
  title or the problem changed. It quotes only lines that students could see, and its reason is held
  back until the whole solution is out.
- **A copy has the right approvals.** A lecturer's copy is at revision 1, and has exactly those that the
  original has for lines that are unchecked in the copy. A tutor's copy has none.
- **Every route keeps to the roles.** Only a course's staff change its drafts, and only its lecturers
  enrol people (after the first lecturer), approve, release and correct. No correction is ever edited
  or removed.

These things are checked as the server runs:
- What students have been shown doesn't change, apart from its numbering and dates, unless a correction
  is saved with it. That has to account for all of the change, and quote only what was or is now out.
  This check shares no comparison with the code that makes corrections.
- A release doesn't change in the 10 seconds before one of its times. If the clock is set back, what
  was out at a correction isn't taken back, or changed without being listed.
- A save changes at most one solution, and a new draft has no release.
- The factor that's canceled from a fraction divides both of its numbers.

These things are only tested:
- Reading lines and labels, working with polynomials and counting real roots are tested against models
  and by examples. So is that fractions end up in lowest terms.
- Models of whole solutions test which mistakes a line inherits, what letters stand for, and when a
  substitution or the calculus below one is unchecked. They also test that a step which can be read in
  two ways isn't blamed. Reasons, `expected` and steps that are too large are tested by examples.
- That a correction lists no more than it needs to is tested for every pair of sheets of up to four
  lines.
- Simulations test that each route gives the proved functions the right draft and times, checks and
  refuses a copy as it should, and keeps courses apart. They test that no reply tells a student of a
  hidden line or solution, though they don't compare how long replies take. They also cover signing up,
  races, crashes, disk faults and a clock that's set back.
- The largest solutions are run through the built server.

## Writing a solution
A solution has a `title` and `lines`, and may have a `problem` and `hints` in words. A line may have
a `note`. With `"is_hint": true`, it comes out with the hints. Its `step` is one of these:

| Step | The line is |
|-|-|
| `{"type": "start"}` | the first, and is taken as given |
| `{"type": "rearrange"}` | equal to the line above, or an equivalent equation |
| `{"type": "substitute", "values": {"x": "2t"}}` | the line above with those letters replaced, all at once. It may instead bring in a *name*, as `{"u": "x + 1"}` does from `(x + 1)^2` to `u^2` |
| `{"type": "differentiate", "variable": "x"}` | the derivative of the line above |
| `{"type": "integrate", "variable": "x"}` | an antiderivative of it, or with `"limits": {"from": "0", "to": "1"}`, its definite integral |
| `{"type": "equate", "to": "0"}` | the equation that sets the expression above equal to `to` |
| `{"type": "reject"}` | the equation above, without the roots that don't suit the problem |

Expressions have numbers, letters such as `x`, `θ` and `v_0`, `+ - * / ^`, and brackets, and may leave
out `*`. `×`, `·` and `−` work too. Students get each line as it was typed.

A line may also be an equation, or several joined by `or`. One `±` in an equation makes it two. A line
that starts with `=` keeps the left side of the line above, or has none if that has none.

A *label* is a left side that's a derivative (`dy/dx`, `d^2y/dx^2`, `y'`) or a value of f or g
(`f(x)`, `f'(2)`), and its line counts as the expression on its right. A *formula* is one equation
whose left side is a lone letter that's neither on its right nor the step's variable. Calculus takes a
formula, on either line, as the expression on its right, and `equate` may start from one.

### Equations
An equation's polynomial is left minus right, multiplied over its alternatives. After a rearrangement,
a substitution or an `equate`, it's compared with the one that the step gives, by the first row that
fits:

| If | The step is | Example |
|-|-|-|
| One is a non-zero number times the other | correct | `v = u + at` to `at = v - u` |
| They have at most one letter between them, one divides the other, and their real roots are exactly the same | correct | `x^3 = 8` to `x = 2` |
| They have at most one letter between them | a mistake, whose reason says if a root is lost or gained | `x^2 = 3x` to `x = 3` |
| One divides the other, or their letters differ | unchecked | `mgh = mv^2/2` to `2gh = v^2` |
| Anything else | a mistake | `v = u + at` to `at = v + u` |

A `reject` is a mistake unless its polynomial divides the one above.

An equation stops inheriting once it would be correct against what the steps give without the
mistakes. Where that can't be told, as after a `reject`, it goes on inheriting.

## Steps that need an approval
Each of these steps is `unchecked`, with a reason that tells the lecturer what to look at. A step that
divides by zero is a mistake instead.

**Three kinds are unchecked whatever their line says.** The lines below are checked from them as
usual, and a mistake that reaches the line above is inherited to the end.

| Step | Example |
|-|-|
| A substitution that *goes back* to an earlier equation. Its line and the one above both have an equals sign, and its line has none of the letters that it gives values to. Either the values make the polynomial of the equation above 0, and its own line has a letter, or the line above has none of those letters either, and an earlier substitution gave a value to one of them | `t = 2` to `s = 20(2) - 5(2)^2`, with t = 2. Also `f(1) = 2` to `f(2) = 5`, with x = 2 after x = 1 |
| *Calculus after the value is put in.* Its line has an equals sign, an earlier substitution gave its variable a value, and the line above doesn't have that letter | `y = x^2`, `y = 4`, and then `dy/dx = 2x` or `dy/dx = 0` |
| A step under *the chain rule.* Its label is a derivative by one letter, as `dy/dx` and `f'(x)` are by x. It differentiates by another, or rearranges or substitutes straight below a derivative by another | `y = u^2`, differentiated by u, to `dy/dx = 2u` or `dy/dx = 4u` |

**Some can't be compared with the line above.**

| Step | Example |
|-|-|
| It, its line or the line above isn't polynomial, or can't be read | `sin(x)`, `1/x`, `x < 3`, `a = b = c`, or `= 1` below alternatives |
| It has `f` or `g` straight before `(`, with no letter joined on before it, or `d` straight before another letter. For a product, write `f*(x + y)` or `d*x` | `f(x + y)`, `x^2 dx` |
| Its line has an equals sign and `+-` or `-+`. Write `±`, or put in a space | `x = +-3` |
| It's on the wrong kind of line | `x^2 - 4` rearranged to `x^2 - 4 = 0`, or calculus on `x^2 + y^2 = 25` |
| It would take a letter for a constant, though a substitution has tied that letter to another | `u^2` differentiated by x, after u = x + 1 |
| It both replaces a letter and brings in a name | `x + y` to `u + 2`, with u = x and y = 2 |
| It's too large to work out, or the table under Equations leaves it open | `x^999 = 1` to `x = 1` |

**Some are wrong as they're written, but may be right on another reading.**

| Step | Example |
|-|-|
| It's right by what a letter stands for | `u(x + 1)` to `u^2`, after u = x + 1 |
| It's right if the square of i is -1, or if that of j is. Between equations, it's enough that either has i or j | `(1 + i)^2` to `2i` |
| It brings one name into an expression, and gives the line above once its value is put back and it's multiplied by the value's derivative by one of its letters | `2x(x^2 + 1)^3` to `u^3`, with u = x^2 + 1 |

**Some are right as they're written, but that isn't enough.** A wrong one is a mistake as usual.

| Step | Example |
|-|-|
| It's a `reject` whose polynomial divides the one above | `t = 1 or t = 3` to `t = 1` |
| It has a *doubtful left side*, since it's calculus that keeps its left side, or a rearrangement from one label to another | `y = x^3` to `y = 3x^2` |
| It's a substitution that may go against an earlier one | u = x - 1, after u = x + 1 |
| It's an integration by a name, with limits or without | `u^2` to `u^3/3` |
| Its line is a false equation with no letters, and has *other numbers*, since its left minus right isn't exactly what the step gives | `x^2 = 4` to `8 = 4` or `4 = 9`, with x = 3. `9 = 4` and `5 = 0` are correct |

## Routes
Bodies are JSON. `POST /join` and `POST /login` take `{name, password}` and return a bearer `token`,
which `POST /logout` ends. Joining under a name with `@` gets 400 `bad_name`, since nothing shows whose
an address is, though the administrator's name may be one.

A list is `{items, next}`, and takes `?limit=` and `?from=NEXT`. Below, `…` is `/courses/:course`, and
staff are a course's tutors and lecturers.

| Route | Who | What |
|-|-|-|
| `POST /courses` | administrator | `{title, lecturer}` opens a course |
| `GET /courses` | anyone signed in | their courses and roles |
| `GET`, `POST …/members` | lecturer | `{name, role}` enrols a `student`, `tutor` or `lecturer`, or changes their role |
| `DELETE …/members/:id` | lecturer | removes someone |
| `GET`, `POST …/drafts` | staff | lists drafts, or checks and saves a new solution |
| `GET`, `PUT`, `DELETE …/drafts/:id` | staff | a draft with its findings. `{revision, solution}` replaces it |
| `POST …/drafts/:id/copies` | staff of both courses | `{revision, to}` copies it into the course `to` |
| `POST …/drafts/:id/approvals` | lecturer | `{revision, line}` approves an unchecked step |
| `PUT …/drafts/:id/release` | lecturer | `{revision, hints_at, solution_at}` releases it. A time is RFC 3339, or `"now"` |
| `PATCH`, `DELETE …/drafts/:id/release` | lecturer | moves either time, or cancels the release |
| `GET …/drafts/:id/release` | staff | the released revision, and its times |
| `POST …/drafts/:id/corrections` | lecturer | `{revision, reason}` puts the draft in place of what's out |
| `GET …/solutions`, `…/solutions/:id` | any member | what's out so far |
| `GET …/solutions/:id/corrections` | any member | each changed line `before` and `after`, newest correction first |

`revision` is the draft's revision as you last read it. If it has been edited since, you get 409.

A copy is a new draft at revision 1, in another course or the same one. It's checked afresh, and any
release and corrections stay behind. If the caller is a lecturer in the course `to`, each approved step
that's still unchecked is approved in the copy too. A tutor's copy has no approvals.

## Limits
**Some wrong steps are marked correct,** and can be released with no approval:
- Only f and g are functions, so `s(2)` is s times 2. From `s = 5t^2` with t = 2, the wrong
  `s(2) = 40` passes, and the right `s(2) = 20` is a mistake.
- A label doesn't make y depend on x. Differentiating `dy/dx = x + y` to `d^2y/dx^2 = 1` passes, and
  the right `d^2y/dx^2 = 1 + x + y` is a mistake.
- Labels and left sides get no other check. The derivative of `f(x)` may be called `g(x)`, and putting
  x = 3 into `f(x) = x^2` may give `f(2) = 9`.
- A forgotten chain rule passes unless a label shows it. So `y' = 2u` passes where the right `y' = 4u`
  is a mistake, and so does `2u` to `dy/dx = 2u`. An integration's label isn't looked at.
- A forgotten dx/du passes if the substitution replaces x. After x = (u - 1)/2, `(2x + 1)^2` may be
  integrated by u to give `(2x + 1)^3/3`.
- Any other letter may be the constant of integration, as v is from `v = 3t^2` to `s = t^3 + v`.
- Calculus after the value is put in is judged as it's written if its line has no equals sign, so
  `x^2`, `4`, `0` passes. The same goes if the line above still has the letter.
- Only real roots count, so a factor that has none may be lost. `x^4 + 5x^2 + 4 = 0` to `u + 1 = 0`
  passes, with u = x^2.
- The sides of an equation aren't checked by themselves. From `x^2 = 4` with x = 3, `10 = 5` passes,
  and with x = 2, so does `7 = 7`.
- `+-` is a minus on a line with no equals sign, and in a step's values, limits and `to`.

**Some right steps are marked as mistakes,** and can't be approved as they're written:
- Roots have to be exact, so `x^2 = 2` to `x = ±1.414` is a mistake. `x = ±sqrt(2)` is unchecked.
- A substitution that doesn't go back is judged against the line above, even if the tutor meant an
  earlier one. This blames the second intercept in `y = 2x + 4`, `y = 4`, `0 = 2x + 4`, and the second
  value in `x^2 + 1`, `2`, `5`. It also blames `f'(x) = 2x` to `f(3) = 9`, putting back a rounded root,
  and `x = 2` to `y = 4` with the formula y = x^2 as the value.

**Some findings tell a tutor less than they might:**
- A slip is only unchecked if it drops or brings in a letter, or if it goes back or looks as if it does.
- The right step from `f'(x) = 2x` to `f'(a) = 2a` is unchecked, since `f'(a)` is a derivative by a.
- A mistake that has gone, as a wrong constant does in a derivative, isn't inherited again after a step
  goes back to its line. The wrong answer is then marked correct, though the mistake still blocks
  release.
- In `(x+3)^2 = (x+3)(x+3)`, `= x^2+3x+9`, `= x^2+9`, each line is an equation. So line 2 is told that
  a root is lost, and the fresh slip on line 3 is called inherited.

**The service has these limits too:**
- An approval outlasts a change to the problem or a note, even where that makes a `reject` keep the
  wrong root.
- A release isn't checked again when the checker changes. So one that's now known to be wrong still
  comes out, and can be brought forward with no warning.
- If the clock is set back to before a correction, students don't get its notice until the clock
  catches up, though it's counted in their list of solutions.
- A copy that's repeated with the same idempotency key gets 404 if its original has been deleted, though
  the copy was made.
- The slowest solution that we found takes about 7 seconds to check, and a release, a correction or a
  copy checks it again. NOTES.md has the limits on sizes, and the finer points of these rules.
