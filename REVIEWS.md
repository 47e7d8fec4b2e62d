# Reviews

## 2027-01-09, at 0efa62d
**No bug found.** The gaps below are all within what README.md and NOTES.md describe, but each could
hurt a user, so the owner should decide on them.

### What was tried, on the built server
- About 150 solutions by hand: textbook problems, odd notation, and places where two rules meet.
- 700 rearrangements in one letter, against SymPy's real roots. Verdicts and reasons all agreed.
- 290,000 random drafts, with no panic. No `expected` line was a mistake when it was typed back in.
  After a kill, 18,000 of the drafts were read back unchanged, and none had outdated findings.
- 1,800 random corrections, before and after the whole solution was out. Each accounted for the whole
  change, and quoted only lines that were or are out.
- Copies by every role and a stranger, with bad bodies, repeated with an idempotency key, eight at
  once for a course's last places, with the caller demoted halfway, and through a kill.
- Odd release times, misspelled fields, bad cursors, paging past 998 hidden releases, and polling
  across a release time.
- 1,000 of the largest solutions and 1,000 of the largest corrections: 880 MB of memory, and a restart
  in a second. Students' reads stayed under 10 ms while eight slow solutions were being checked.

Not tried: disk faults, a clock that's set back, and data saved by an earlier build.

### For the owner to decide
Worst first. In 1 to 5, every step is marked `correct`, and the wrong solution was released with no
approval. Should such steps be unchecked?

1. **A function that isn't called f or g is read as a product.** `h(t) = 20t - 5t^2 + 2`; substitute
   t = 0: `h(0) = 7` passes, though it's 2. Any number but 0 passes there, since both lines come to
   false equations with no letters. And from `s = 5t^2` with t = 2, the wrong `s(2) = 40` is marked
   correct, while the right `s(2) = 20` is a mistake.
2. **A label doesn't make y depend on x.** `dy/dx = x + y`; differentiate by x: `d^2y/dx^2 = 1`
   passes. The right line, `d^2y/dx^2 = 1 + x + y`, is a mistake, with `expected` `1`.
3. **A forgotten chain rule passes.** `y = (2x + 1)^2`; substitute u = 2x + 1: `y = u^2`; differentiate
   by u: `dy/dx = 2u`, which should be `4u`. So does a forgotten dx/du, if the substitution is written
   the other way round: `(2x + 1)^2`; substitute x = (u - 1)/2: `u^2`; integrate by u: `u^3/3`;
   substitute u = 2x + 1: `(2x + 1)^3/3`, which should be over 6.
4. **Any false equation follows from any other, even with i.** `x^3 - 2x + 5 = 0`; substitute x = 2:
   `7 = 0` passes, though it's `9 = 0`. `z^2 + 4 = 0`; substitute z = 2i: `4 + 4 = 0` passes too, and
   tells students that a root isn't one.
5. **Nothing inside a label is checked.** `f(x) = x^2`; substitute x = 3: `f(2) = 9` passes.
6. **An approval outlasts a change to the problem.** For "When is it first 15 m up?", a lecturer
   approves rejecting t = 3, and copies the draft for a variant. A tutor changes only the problem, to
   "When is it 15 m up on the way down?". The `reject` to `t = 1` is still approved, and is released.
   Should a new problem drop the approval of a `reject`?
7. **Some standard right work is blamed,** and so can't be approved or released as it's written:
   - Both intercepts: `y = 2x + 4`; substitute x = 0: `y = 4`; substitute y = 0: `0 = 2x + 4`.
   - A formula that's given as the value: `x = 2`; substitute y = x^2: `y = 4`.
   - A rounded root: `x^2 = 2`; rearrange: `x = ±1.414`.
8. **A wrong answer can be marked `correct` after going back.** `y = x^2 - 4x + 1`; rearrange:
   `y = x^2 - 4x + 2` (the mistake); differentiate by x: `dy/dx = 2x - 4`; equate to 0: `2x = 4`;
   rearrange: `x = 2`; substitute x = 2: `y = 4 - 8 + 2`; rearrange: `y = -2`. The last two lines have
   the wrong constant, but inherit nothing, since the derivative had lost it. Line 2 still blocks
   release, and line 6 needs an approval.
9. **A tutor's copy loses its approvals,** even in the same course, so releasing it gets 409
   `needs_approval`. The ticket says that approvals come along. This is the open question in NOTES.md.
