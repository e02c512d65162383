# Field Drain Tree
Plans the buried drains of a field, in a terminal of 80 by 24 or larger. Enter your table of pipe
capacities, your outlets and your junctions. It sizes each pipe, works out its slope and depths,
and draws the selected run from the side. Move a branch to another main, and it does all that again.

    stet build
    cp -r sample tmp/demo
    tmp/main tmp/demo

In the sample, the slough drags the west main too low for the road ditch. Go down to Slough, press
`m`, go down to East 1 and press Enter, and all nine pipes are approved. The sample's capacities are
only an illustration. To start a job of your own, name a new folder.

After every change, the folder gets `job.json` and `digging-list.txt`. The list has the total length
of each pipe size, each approved trench, and the reason for each pipe that mustn't be dug.

| Key | What it does |
|-|-|
| ↑ ↓, ← → | Choose a junction; fold and unfold what drains into it |
| `m` | Pick up a branch. Choose a junction to preview the result, then Enter connects it, or Esc cancels |
| `o`, `a` | Add an outlet; add a junction that drains to the selected one |
| `e`, `d` | Edit the junction; delete it with its branch |
| `t`, `r` | Your table of capacities; the minimum slope, minimum cover and deepest trench |
| `u`, `q` | Undo; quit |

A row of the outline is a junction and the pipe that leaves it: ◎ is an outlet, ● an approved pipe,
and ✗ one that isn't. Its depths are at the pipe's upper end and then its lower. In the side view,
≈≈ is the lowest that a pipe may arrive at the outlet. Units are feet, inches, acres and percent.

## What's proved
For every field, table and set of rules:
- Every approved pipe falls at the minimum slope or more, into an approved pipe that starts no
  higher than it ends, or into an outlet that's low enough.
- It has the minimum cover at both ends, and all along if the ground between them is straight.
- A row of your table allows its flow, at its size and slope.
- No pipe is smaller than one that feeds it.
- A pipe that has a size is approved exactly when it has a length, is within the deepest trench, and
  has that way out.
- Each pipe carries its own acres and its feeders', and the acres at the outlets equal the acres
  drained.
- No field has a loop. A move is refused only for an outlet or a loop, changes one connection, and
  loses no junction and no acres.
- The total for each size is the length of the approved pipes of that size.

## What's only tested
That a pipe gets a size whenever the table has one for it, and the best one. Deleting, undo, the
forms, the screen, the side view, putting the numbers into the digging list, and saving, including
through a power cut. A saved file is checked for loops, repeated names and numbers out of range each
time it's opened. test/run.py moves a branch in a field of 20,000 pipes, and checks the saved list.
