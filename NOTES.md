# Notes

## Open questions
- **Which processes are the workers?** The spec names only the parent. Each direct child counts as
  a worker, and whatever a worker starts is part of that worker's cost.
- **What does the budget cover?** It's taken to be for the whole family, with the parent and the
  workers that already run, and not for the new workers alone.

## Rules that must always hold
1. Shared pages are never charged in full to every worker. My family pays for them once.
2. The workers that I'm told will fit do fit in my budget, by the arithmetic that I'm shown.
3. A newborn worker never makes the forecast look better.
4. Memory that's been swapped out never makes the forecast look better.
5. While private memory is still climbing, I'm told that no steady answer exists, and get no number.
6. A worker that exits mid-read or can't be inspected is reported as a gap, and is in no average.
7. Saved samples give me the answer that the live census would have given for that budget.
