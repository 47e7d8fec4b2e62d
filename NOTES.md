# Notes

## Open questions
There are none.

## Rules that must always hold
1. A step that's known to be wrong blocks release, even as a correction, and can't be approved. A step
   is known to be wrong if it divides by zero, or if it's judged and is wrong on every reading in
   README.md.
2. A step that the checker can't handle is labeled unchecked, and reaches students only after a
   lecturer has approved that very step. These are never marked correct or inherited:
   - a substitution that goes back
   - calculus after its variable's value is put in
   - a step whose label is a derivative by one letter, if it's a differentiation by another, or a
     rearrangement or a substitution below a derivative by another
   - a `reject`
   - an integration by a name, which is a letter that a substitution brings in
   - a false equation with no letters, unless its left minus right is exactly what its step gives
3. Algebra is exact. A wrong step is never marked correct or inherited, however small the error, and
   nor is a rearrangement that loses or gains a real root, however close the roots are.
4. Correct work on a wrong line is never blamed as a fresh mistake, unless that line can't be read.
5. A student can't fetch a solution line before its release time, by any route, and sees nothing of a
   copy until it's released in their own course.
6. What students have been shown changes only by a correction that says exactly which lines changed.
7. Only a course's lecturers approve, release and correct, so a tutor's copy has no approvals, even in
   the same course. Outsiders see nothing of the course.
8. Copying never changes the original. Afterwards, nothing that's done to one of the two changes the
   other.
9. Whoever can sign up can be enrolled under that name.
10. Saved courses still open.

## Other rules
Checking
- Letters are independent variables, unless a substitution ties them. `x^2n` is `x^2` times n, and
  `x^1/2` is half of x.
- Decimals are exact, so 0.333 in place of 1/3 is a mistake.
- A line with a typing error, or with notation that could mean two things (`1/2x`, `e^2x`, `1e-3`),
  makes the steps to it and from it unchecked. `1/2 x` and `1/2*x` are half of x.
- Four or more letters in a row, or a run that contains a name such as `ln` or `pi`, is a word and
  not a product. Write `a*b*c*d`. Greek letters count too, so `πrhω` is a word.
- A step is unchecked if working it out makes an exponent over 1,000 or a number over 1,024 bits, or
  takes 64 levels of nesting, or more work than about `(x + 1)^200` does.
- The checker works on past a line that it can't read. A fault in that line is blamed on the next
  one that it can read, even if that's good work.
- Any antiderivative is right, with "+ C" or without.
- A letter is a name even if its own line doesn't have it, if the line above lacks it too and the
  substitution ties it to other letters. So `3`, then `3` with `u = 2x + 1`, then `3u` needs approval.
- While a line has a letter that a substitution brought in, a step that acts on a different letter
  is unchecked.
- `u = x + 1` and `x = 2t` tie their letters together for the rest of the solution. `x = 2`,
  `x = x + h` and a swap don't. Calculus by one such letter is unchecked on a line that has the other,
  and so is an antiderivative by either that has the other, which wouldn't be a constant. After
  several substitutions, a letter of one may be taken to be tied to a letter of another.
- After `u = x + 1`, putting `u = 3` into a line that still has x may go against it. A name may be
  brought in again for something else.
- After `x = 2t`, an integration by t is judged as it's written. So is a derivative by a name, unless
  it comes under the chain rule.
- A step that only follows by a meaning that can't be read, as in `u = sqrt(2)`, is a mistake.
- What a letter stands for may be used with a square that's -1, so after `z = 1 + i`, `z^2` to `2i` is
  unchecked. A step between expressions that needs the squares of both i and j, or one of them and a
  factor of du/dx, is a mistake.
- A step that's wrong as written stays a mistake if its other reading is too large to work out. If
  another reading excuses it, no line inherits from it.
- A letter's subscript is part of it, so `m_1g(h + 1)` and `d_1x` are products, and `i_1` is never
  imaginary. `f (x)`, `f[x]`, `xf(x)` and `d x` are products too.
- Two mistakes that cancel both block release. A line stops inheriting a mistake once its effect has
  gone, or all the mistakes so far have canceled out. It's taken to inherit it wherever that can't
  be told: after a naming, a step that can't be read, or one that acts on tied letters, and
  once the mistakes have thousands of terms between them.
- A draft is checked when it's saved, and again when it's released or put out as a correction. If the
  checker has changed so that the findings differ, that gets 409 until the draft is saved again. Such
  a draft can still be copied, and only the copy gets the new findings.
- `expected` is a line that would be right, and is left out if it's over 1,000 bytes. For an
  antiderivative, it has no constant.

Equations
- `or` joins equations only on a line that has an equals sign, and only as a word by itself. Each
  alternative needs its own equals sign, so `x = 2 or 3` can't be read. Nor can two `±` in one
  equation, a `±` in an expression, or a label with alternatives.
- A line that starts with `=` can't be read below a `±` or `a = b = c`. As a first line, it's an
  expression.
- Two labels are the same if they're typed the same, apart from spaces and `′` for `'`. So `y'` and
  `dy/dx` differ. `y'(2)` and `d/dx(x^2)` aren't labels, and can't be read.
- A line that starts with `=` can't be read either if the left side that it keeps has `+-` or `-+`.
- A line that can't be read goes back by the letters that are typed on it, outside its label and any
  word. So after `t = 3`, putting 3 into `h = sqrt(3^2 + 4^2)` goes back, and a right `h = 5` below it
  is unchecked.
- Going back, and calculus after the value is put in, go by what the checker has worked on past a line
  above that can't be read. If it has nothing, as from `y = sin(x)` to `y = sin(2)`, the rule on
  calculus goes by the typed letters.
- A label says which letter its derivative is by even if its line can't be read, or starts with `=`.
  `f''(x)` and `g'(x)` are by x, and `y'`, `f'(2)`, `f'(2x)` and `f'(x + h)` aren't by any letter.
- A line has a letter only if its polynomial does, so `x + y = y + 1` has just x, and `dy/dx = 3`
  has none.
- Any earlier substitution counts as giving its letters values, even one that's wrong, can't be read
  or brings in a name.
- `reject` makes no allowance for i, j or names. So `z^2 + 1 = 0` to `z = i` is a mistake, and the
  tutor has to write `z = ±i` first.
- A rearrangement that drops a root that a name can't take is unchecked. After `u = x^2`, that's
  `u^2 - 3u - 4 = 0` to `u = 4`.
- An equation with no letters is true or false, and any true one follows from any other. The rule on
  false ones covers `x + 1 = x`, whose letters cancel, and `x^2 + 1 = 0` to `1 = 0`.
- If neither polynomial divides the other, a step in one letter is a mistake even if its roots are
  too large to compare, and its reason says so.
- The checker works on past an equation that it can't read, unless that's a `reject`, an
  antiderivative, a step that's unchecked whatever its line says, or the wrong kind of line. So
  `x^2 = 4`, `x = sqrt(4)`, `x = 2` has a mistake on line 3, and a tutor who means to drop a root has to
  say `reject`.
- An equation also stops inheriting one of several mistakes once that one's effect has gone. It
  can't be told whether it has after a step on the wrong kind of line.
- A false equation with no letters inherits each mistake that changes its numbers. So after
  `h(t) = t + 2` and the wrong `h(t) = t + 7`, `h(0) = 7` is inherited.
- `expected` for an equation is solved for the line's left side if that's a letter and it can be, and
  otherwise ends in `= 0`. It has no label, nor a left side that calculus would keep, and there's
  none for a `reject`.

Releasing
- A line that comes out with the hints shows its number, so students can tell how many hidden lines
  are above it.
- Releasing a solution again before its hints are out checks it afresh.
- A release is a copy, so later edits to the draft reach students only by a new release or a
  correction. Students see nothing of a solution, even its title, until its hints are out.
- Hints may come out with the solution, but not after it. A time in the past is refused, and one that
  has come can't be moved.
- Until its hints are out, a release can be replaced or canceled. After that it can only be corrected.
- In the 10 seconds before either of its times, a change to a release gets 409, since students could
  get the old one while the change was being saved. A longer disk stall could still let them.
- The server's clock is trusted. If it's set back past a release time, those lines are held back
  again, and a lecturer can change or postpone them with no correction. That gets 409 only if a
  correction was made while they were out, and then so does a correction that changes one of them.
  Making such a line a hint, or a hint no longer one, doesn't count as changing it.
- A correction lists changes only to what was out when it was made, and if there are none, students
  aren't told. A line that was only renumbered isn't listed.
- A draft that has a release can't be deleted.
- A lecturer may approve a step that they wrote, and approvals stand after that lecturer has left.
- A lecturer who copies a draft into their course takes on its approvals, whoever gave them, and even
  if they're only a tutor in the original's course.
- A refused copy saves nothing, and the first fault decides its reply: 400 for a bad body, 404 or 403
  if the caller can't read the original, 404 if they aren't in the course `to`, 403 if they're a student
  there, 409 `stale_revision`, and 409 `too_many`.

People
- Anyone can sign up under any free name without `@`, and there's no password reset.
- An account that was saved under an address still logs in, but can't be enrolled unless it's the
  administrator's. One such as `@sam`, which doesn't look like an address, still can.
- Only another lecturer can change a lecturer's role or remove them. The administrator sees inside
  a course only if they're enrolled.

Sizes
- A solution has 2 to 100 lines, 20 hints, 10 letters in a substitution, and 256 KiB in all. A title has
  up to 200 bytes, an expression 500, and a problem, a hint, a note or a correction's reason 4,000.
- A course has up to 10,000 members and 1,000 solutions, and a solution up to 1,000 corrections. A page
  has up to 100 items, or 10 corrections.
