# Worked solutions, checked by line

An HTTP service that checks the algebra in worked solutions before students see them. Tutors write a
solution as a chain of polynomial expressions. The service checks each step with exact fractions,
and tells fresh mistakes from correct work on a wrong line. A lecturer releases the hints and the
full solution on their own dates, and each later correction tells students which lines changed.

## Running it
    stet build
    ADMIN_NAME=dean ADMIN_PASSWORD='a long password' tmp/main

It listens on 127.0.0.1:8080 and keeps its data in data/. HOST, PORT and DATA change those.

Here the administrator opens a course as its lecturer, and drafts a solution with one wrong sign:

    field() { python3 -c "import json, sys; print(json.load(sys.stdin)['$1'])"; }
    token=$(curl -s 127.0.0.1:8080/login --json '{"name": "dean", "password": "a long password"}' | field token)
    api() { curl -s -H "Authorization: Bearer $token" "127.0.0.1:8080$@"; }
    course=$(api /courses --json '{"title": "Calculus", "lecturer": "dean"}' | field id)
    api /courses/$course/drafts --json '{"title": "Slope at 1", "hints": ["Expand it first."], "lines": [
      {"step": {"type": "start"}, "expression": "(x - 3)^2", "is_hint": true},
      {"step": {"type": "rearrange"}, "expression": "x^2 + 6x + 9"},
      {"step": {"type": "differentiate", "variable": "x"}, "expression": "2x + 6"},
      {"step": {"type": "substitute", "values": {"x": "1"}}, "expression": "8"}]}'

The reply has `"first_mistake":2`, and a finding for each line:

    {"line":1,"verdict":"given","inherits":[]}
    {"line":2,"verdict":"mistake","inherits":[],"reason":"it doesn't follow from line 1","expected":"x^2 - 6*x + 9"}
    {"line":3,"verdict":"inherited","inherits":[2]}
    {"line":4,"verdict":"inherited","inherits":[2]}

The other verdicts are `correct`, and `unchecked`, which comes with a reason.

## Writing a solution
A solution has a `title` and `lines`, and may have a `problem` and `hints` in words. A line may have
a `note`. With `"is_hint": true`, it comes out with the hints. Its `step` is one of these:

| Step | The line is |
|-|-|
| `{"type": "start"}` | the first, and is taken as given |
| `{"type": "rearrange"}` | equal to the line above |
| `{"type": "substitute", "values": {"x": "2t"}}` | the line above with those letters replaced, all at once. It may also bring in a new letter, as `{"u": "x + 1"}` does from `(x + 1)^2` to `u^2` |
| `{"type": "differentiate", "variable": "x"}` | the derivative of the line above |
| `{"type": "integrate", "variable": "x"}` | an antiderivative of it, or with `"limits": {"from": "0", "to": "1"}`, its definite integral |

Expressions have numbers, letters such as `x`, `θ` and `v_0`, `+ - * / ^`, and brackets, and may
leave out `*`. A step with anything else, such as `sin(x)` or `1/x`, is unchecked.

## Routes
Bodies are JSON. `POST /join` and `POST /login` take `{name, password}` and return a bearer `token`,
which `POST /logout` ends. A list is `{items, next}`, and takes `?limit=` and `?from=NEXT`. Below,
`…` is `/courses/:course`, and staff are a course's tutors and lecturers.

| Route | Who | What |
|-|-|-|
| `POST /courses` | administrator | `{title, lecturer}` opens a course |
| `GET /courses` | anyone signed in | their courses and roles |
| `GET`, `POST …/members` | lecturer | `{name, role}` enrols a `student`, `tutor` or `lecturer`, or changes their role |
| `DELETE …/members/:id` | lecturer | removes someone |
| `GET`, `POST …/drafts` | staff | lists drafts, or checks and saves a new solution |
| `GET`, `PUT`, `DELETE …/drafts/:id` | staff | a draft with its findings. `{revision, solution}` replaces it |
| `POST …/drafts/:id/approvals` | lecturer | `{revision, line}` approves an unchecked step |
| `PUT …/drafts/:id/release` | lecturer | `{revision, hints_at, solution_at}` releases it. A time is RFC 3339, or `"now"` |
| `PATCH`, `DELETE …/drafts/:id/release` | lecturer | moves either time, or cancels the release |
| `GET …/drafts/:id/release` | staff | the released revision, and its times |
| `POST …/drafts/:id/corrections` | lecturer | `{revision, reason}` puts the draft in place of what's out |
| `GET …/solutions`, `…/solutions/:id` | any member | what's out so far |
| `GET …/solutions/:id/corrections` | any member | each changed line `before` and `after`, newest correction first |

`revision` is the draft's revision as you last read it. If it has been edited since, you get 409.

## What's proved, and what's tested
Proved, taking the server library on trust:
- No release, first or corrected, has a line marked as a mistake, or an unchecked line without an
  approval. Any other draft is fit for release. That the marks are right is only tested.
- An edit drops the approval of a line if its expression or step changes, or that of a line above.
- The sheet that's made for students at a given time has exactly the lines that are due by then. A
  correction quotes only lines from the two sheets that it compares, and its reason is held back
  until the whole solution is out. That the routes send these and nothing more is only tested.
- The functions that hand out a draft or a whole release never do so for a student.
- By any route, only a course's staff change its drafts, and only its lecturers enrol people (after
  the first lecturer), approve, release and correct. No correction is ever edited or removed.
- Adding, multiplying, negating and inverting fractions is exact. That a common factor really
  divides is checked on every call, and that fractions end up in lowest terms is only tested.

Checked on every save: what students can see doesn't change unless a correction is saved with it.

Only tested:
- Reading expressions, polynomial arithmetic and calculus, against a model that evaluates them.
- Each step's verdict and the lines that inherit a mistake, by examples and against a model that
  works each solution twice.
- That following a correction turns the old solution into the new one.
- Keeping courses apart, races, crashes and disk faults, in simulation, and the largest solutions,
  on the built server. The slowest that we found takes about 3 seconds to check.
