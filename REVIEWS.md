# Reviews

## 2027-01-09, at 0efa62d
**No bug found.** The gaps below are all within what README.md and NOTES.md describe, but each could
hurt a user, so the owner should decide on them.

### What was tried, on the built server
- About 150 solutions by hand: textbook problems, odd notation, and places where two rules meet.
- 700 rearrangements in one letter, against SymPy's real roots. Verdicts and reasons all agreed.
- 290,000 random drafts, with no panic. No `expected` line was a mistake when it was typed back in.
  After a kill, 18,000 of the drafts were read back unchanged, and none had outdated findings.
- 1,800 random corrections, before and after the whole solution was out. Each accounted for the whole
  change, and quoted only lines that were or are out.
- Copies by every role and a stranger, with bad bodies, repeated with an idempotency key, eight at
  once for a course's last places, with the caller demoted halfway, and through a kill.
- Odd release times, misspelled fields, bad cursors, paging past 998 hidden releases, and polling
  across a release time.
- 1,000 of the largest solutions and 1,000 of the largest corrections: 880 MB of memory, and a restart
  in a second. Students' reads stayed under 10 ms while eight slow solutions were being checked.

Not tried: disk faults, a clock that's set back, and data saved by an earlier build.

### For the owner to decide
Worst first. In 1 to 5, every step is marked `correct`, and the wrong solution was released with no
approval. Should such steps be unchecked?

1. **A function that isn't called f or g is read as a product.** `h(t) = 20t - 5t^2 + 2`; substitute
   t = 0: `h(0) = 7` passes, though it's 2. Any number but 0 passes there, since both lines come to
   false equations with no letters. And from `s = 5t^2` with t = 2, the wrong `s(2) = 40` is marked
   correct, while the right `s(2) = 20` is a mistake.
2. **A label doesn't make y depend on x.** `dy/dx = x + y`; differentiate by x: `d^2y/dx^2 = 1`
   passes. The right line, `d^2y/dx^2 = 1 + x + y`, is a mistake, with `expected` `1`.
3. **A forgotten chain rule passes.** `y = (2x + 1)^2`; substitute u = 2x + 1: `y = u^2`; differentiate
   by u: `dy/dx = 2u`, which should be `4u`. So does a forgotten dx/du, if the substitution is written
   the other way round: `(2x + 1)^2`; substitute x = (u - 1)/2: `u^2`; integrate by u: `u^3/3`;
   substitute u = 2x + 1: `(2x + 1)^3/3`, which should be over 6.
4. **Any false equation follows from any other, even with i.** `x^3 - 2x + 5 = 0`; substitute x = 2:
   `7 = 0` passes, though it's `9 = 0`. `z^2 + 4 = 0`; substitute z = 2i: `4 + 4 = 0` passes too, and
   tells students that a root isn't one.
5. **Nothing inside a label is checked.** `f(x) = x^2`; substitute x = 3: `f(2) = 9` passes.
6. **An approval outlasts a change to the problem.** For "When is it first 15 m up?", a lecturer
   approves rejecting t = 3, and copies the draft for a variant. A tutor changes only the problem, to
   "When is it 15 m up on the way down?". The `reject` to `t = 1` is still approved, and is released.
   Should a new problem drop the approval of a `reject`?
7. **Some standard right work is blamed,** and so can't be approved or released as it's written:
   - Both intercepts: `y = 2x + 4`; substitute x = 0: `y = 4`; substitute y = 0: `0 = 2x + 4`.
   - A formula that's given as the value: `x = 2`; substitute y = x^2: `y = 4`.
   - A rounded root: `x^2 = 2`; rearrange: `x = ±1.414`.
8. **A wrong answer can be marked `correct` after going back.** `y = x^2 - 4x + 1`; rearrange:
   `y = x^2 - 4x + 2` (the mistake); differentiate by x: `dy/dx = 2x - 4`; equate to 0: `2x = 4`;
   rearrange: `x = 2`; substitute x = 2: `y = 4 - 8 + 2`; rearrange: `y = -2`. The last two lines have
   the wrong constant, but inherit nothing, since the derivative had lost it. Line 2 still blocks
   release, and line 6 needs an approval.
9. **A tutor's copy loses its approvals,** even in the same course, so releasing it gets 409
   `needs_approval`. The ticket says that approvals come along. This is the open question in NOTES.md.

## 2027-01-09, at 4c03ac4
A second review, which looked where the first didn't. **Two bugs found.**

### Bugs
1. **Someone who signs up with an email address can never be enrolled.**
   - Input, on the built server: `POST /join` with `{"name": "sam@poly.example", "password": "a long
     password"}`, which gets 200. A lecturer then sends `POST …/members` with
     `{"name": "sam@poly.example", "role": "student"}`.
   - Right answer: 200, with Sam enrolled. NOTES.md says that anyone can sign up under any free name,
     and that a lecturer enrols them. An email address is an ordinary name for a student to choose.
   - What it did: 409 `no_such_member`, "nobody has that name", though Sam can log in, and joining
     again gets `taken`. It's the same for a tutor or a lecturer, for the `lecturer` of `POST /courses`,
     for `sam@poly`, and after a restart. No route gets that account into a course. `sam.lee` works,
     and so does an administrator whose name is an address.
2. **After the clock is set back, a correction can change a line that was out without listing it.**
   - Input, in a scene with `move_clock`. On 1 March at 09:00, release `(x - 3)^2`, as a hint;
     rearrange: `x^2 - 6x + 9`; differentiate by x: `2x - 6`, with hints on 2 March and the solution on
     3 March, both at 09:00. Move the clock on 3 days, and correct line 3 to `2(x - 3)`. Set the clock
     back 36 hours. Change line 3 to `-2(3 - x)`, change the title too, and put that out as a correction.
   - Right answer: 409, which is what it gets if only line 3 changes. README.md says that what was out
     at a correction isn't taken back after the clock is set back, and rule 6 in NOTES.md says that a
     correction tells exactly which lines changed.
   - What it did: 200, with a correction that lists the title and no lines. Two days later, students
     get `-2(3 - x)` as line 3, while the last that the corrections say of it is `2(x - 3)`.

### What else was tried
- Data saved by four earlier builds (081b859, 0380e31, de64ced and b37185c), with 48 solutions each,
  from unreleased to corrected. All read back the same, and were then copied and saved again, and sent
  for release or correction.
- 27,000 random solutions against the builds from before equations and before going back, for rules
  12 and 14. Every finding was the same.
- 11,000 random solutions with formulas and equations in several letters, against a model in SymPy, down
  to their first unchecked step. They agreed on which lines are correct, mistakes or inherited, except
  that a slip which drops or brings in a letter is unchecked, as README.md says. About 80 more by hand.
- A full disk, failed syncs and a power cut during a correction, a release and a copy, in scenes. A
  data file that's cut short, damaged, missing or in a linked folder, and two servers on one folder.
  After a kill, a file that's cut in half opens without its later drafts, and the log notes a torn end.
- Odd names, logging out, repeats after being demoted or removed, two lecturers removing each other at
  once, paging courses and members, and odd steps and text in a body.

Not tried: backups, and a course with 10,000 members.

### For the owner to decide
These are within what README.md and NOTES.md describe, and add to the first review's list.

1. **A release that's now known to be wrong can be brought forward.** Under a build from before
   equations, a lecturer approves `x^2 = 3x` to `x = 3`, and puts its hints out. This build calls that
   line a mistake once it's saved again, and refuses it as a correction. But `PATCH …/release` with
   `{"solution_at": "now"}` gets 200, with no warning.
2. **More wrong steps that are marked `correct`:**
   - Putting the value in first: `f(x) = x^2`; substitute x = 2: `f(2) = 4`; differentiate by x:
     `f'(2) = 0`, which should be 4.
   - The integrand's own letter as the constant: `v = 3t^2`; integrate by t: `s = t^3 + v`.
   - A factor that's lost in naming: `x^4 + 5x^2 + 4 = 0`; substitute u = x^2: `u + 1 = 0`.
3. **In a chain of `=` lines, a fresh slip can be called inherited.** `(x+3)^2 = (x+3)(x+3)`;
   `= x^2+3x+9`; `= x^2+9`; `= x^2+7x+9` has three slips, but lines 3 and 4 are `inherited`. Line 2
   blocks release, though it tells the tutor that "a real root is lost", with `0 = 0` expected.
4. **A correction is hidden while the clock is behind it.** Correct a solution that has been out for two
   hours, and set the clock back one. Students still get the whole solution, and its count of
   corrections is 1, but the list of them is empty until the clock catches up.
5. **A repeated copy can get 404 though it was made,** if the original was deleted before the repeat
   with the same idempotency key.
