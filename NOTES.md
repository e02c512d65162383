# Notes

## Open questions
- **What does the table of capacities look like?** The spec doesn't say. Here each row says that
  one size of pipe, at some slope or steeper, carries up to so many acres. Nothing is interpolated
  between rows, and a flow is measured in acres.
- **What makes a pipe approved?** Here the program approves it, when it and every pipe between it
  and its outlet can be dug within the rules. There's no separate sign-off by the contractor.
- **Is the ground straight between two junctions?** It's only known at junctions, so it's taken to
  be. A dip between them needs a junction of its own, or the pipe may have too little soil there.
- **Does the pipe's wall count?** Soil is measured from the trench bottom plus the size in the
  table. A contractor with thick-walled pipe has to add the walls to his minimum cover.

## Rules that must always hold
1. Every approved pipe falls toward its outlet at no less than the minimum slope, and water never
   has to climb at a junction.
2. Every approved pipe keeps enough soil above it.
3. The acres at the outlets equal the acres drained, and moving a branch loses none.
4. A pipe is never smaller than one feeding it.
5. No approved pipe carries more than my table allows at its slope.
6. Every branch reaches an outlet. No move can make a loop.
7. The digging list never tells me to dig a pipe that isn't approved, and its totals are the pipe
   that it tells me to lay.
