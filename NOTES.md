# Notes

## Open questions
- **What is a hint?** The spec doesn't say. Here it's a sentence of advice, or a line of the solution
  that's marked to come out on the hints' date.
- **Must an integral have "+ C"?** Here any antiderivative is right, with a constant or without.
- **Who makes someone a lecturer?** Here an administrator opens a course and names its lecturer, who
  enrols everyone else.

## Rules that must always hold
1. A solution with a step that's known to be wrong never reaches students, even as a correction.
2. A step that the checker can't handle is labeled unchecked, and reaches students only after a
   lecturer has approved that very step.
3. A student can't fetch a solution line before its release time, by any route.
4. Algebra is exact: a wrong step is never called correct, however small the error.
5. Correct work on a wrong line is never blamed as a fresh mistake.
6. What students have been shown changes only by a correction that says exactly which lines changed.
7. Only a course's lecturers approve, release and correct, and outsiders see nothing of the course.
