# Field Drain Tree
This program helps a contractor plan the buried drains of a field. You enter your table of pipe
capacities, your outlets and your junctions. It sizes each pipe, works out its slope and depths,
and draws the selected run from the side. If you move a branch to another main, it does all that again.
It saves a digging list for the crew, with the total length of each pipe size.

It runs in a terminal of 80 by 24 or larger, and keeps each job in a folder. Units are feet, inches, acres
and percent.

## Try the sample
Build the program, and open a copy of the sample job. Its capacities are only an illustration.

    stet build
    cp -r sample tmp/demo
    tmp/main tmp/demo

Only 2 of its 9 pipes are approved, because the slough drags the west main too low. Press ↓ four times
to reach Slough, and the screen says why:

    Slough isn't approved, because West 1 below it isn't: it would arrive 0.65 ft
    too low for the outlet Road ditch.

Press `m` to pick up that branch, and ↓ five times to reach East 1. The screen previews the move:

    If Slough drains to East 1: 9 of 9 pipes approved.
    Slough is approved. Ground 1873.30 ft, trench bottom 1870.13 → 1868.73 ft.

Press Enter to connect it, and `q` to quit. The saved list, `tmp/demo/digging-list.txt`, now begins:

    DIGGING LIST
    9 of 9 pipes approved. 103 acres drained, 103 at outlets.
    Minimum slope 0.100%, minimum cover 2.50 ft, deepest trench 7.00 ft.

    PIPE NEEDED, with nothing added for waste
     Size      Length
     6 in  1,138.3 ft
     8 in  3,101.6 ft
    10 in  1,355.8 ft
    12 in    566.4 ft

## Enter a first job
Name a folder that's empty or doesn't exist yet, as in `tmp/main tmp/north`. In each form, press Enter
after every entry.

1. Press `t` for your table of capacities, and `a` to add a row. Enter `6`, `0.1` and `12`, which says that
   6-inch pipe at a slope of 0.1% carries 12 acres. Add your other rows, and press `t` to go back.
2. Press `o` to add an outlet. Enter its name, east, north, ground height and the lowest that a pipe may
   arrive, such as `Ditch`, `0`, `0`, `100` and `94`.
3. Press `a` to add a junction that drains to the selected one. Enter its name, east, north, ground height
   and the acres that its pipe drains, such as `Slough`, `300`, `400`, `101` and `9`.

The screen now says that Slough is approved, and the list in that folder asks for 500.0 ft of 6-inch pipe.
Press `r` to set your own minimum slope, minimum cover and deepest trench.

## Using it
A row of the outline is a junction and the pipe that leaves it: ◎ is an outlet, ● an approved pipe,
and ✗ one that isn't. Its depths are at the pipe's upper end and then its lower. In the side view,
≈≈ is the lowest that a pipe may arrive at the outlet.

| Key | What it does |
|-|-|
| ↑ ↓, ← → | Choose a junction; fold and unfold what drains into it |
| `m` | Pick up a branch. Choose a junction to preview the result, then Enter connects it, or Esc cancels |
| `o`, `a` | Add an outlet; add a junction that drains to the selected one |
| `e`, `d` | Edit the junction; delete it with its branch |
| `s` | Choose the pipe's size, or clear your choice |
| `g`, `b` | Load survey.csv; break a lowered pipe's grade |
| `t`, `r` | Your table of capacities; the minimum slope, minimum cover and deepest trench |
| `u`, `q` | Undo; quit |

After every change, the folder gets `job.json` and `digging-list.txt`. The list has the total length
of each pipe size, each approved trench, and the reason for each pipe that mustn't be dug. If
job.json was changed outside the window, that version is first copied to a file such as
`kept-1-job.json`, and the screen says so. If you've changed anything, job.json is checked again when you
quit, and your job is saved in the same way if it has been replaced or deleted.

A pipe isn't approved if it's short of cover, or past the deepest trench, under a junction that it passes
within 10 ft of. The screen and the list also warn of approved pipes that cross or collide, and of rows of
your table that disagree. Those two are left for you to mend.

To use a GPS survey, save it in the job's folder as `survey.csv`, with columns called east, north and
ground, and press `g`. Its shots replace the job's, and are saved with it. A pipe that would lack cover
under a shot within 10 ft of it is lowered, and stays straight. If that takes it too deep or too low,
`b` puts a junction at the shot that lowered it, so that each part has its own grade. If that shot is at
one of the pipe's own junctions, `b` says to check that junction's ground instead. The list ends with a cut
sheet for each approved pipe that passes shots, and names those that are unsurveyed for over 100 ft.

The program takes whichever size ends highest. To use another from your table, press `s` on the pipe,
and leave the form blank to go back. Your choice is marked `*`, is saved with the job, and stays until
you change it. If that size can't carry the pipe's flow, or is smaller than a pipe that feeds it, the
pipe has no size and isn't approved.

## Limits
- A survey is refused if a line has more cells than the line of headings. But a stray comma is missed in
  a line that has no extra cells, such as `1,500,0,98.5` under four headings.
- Ditto marks (`"`) in a survey's notes can hide lines, so check the count of shots after a load.
- Esc cancels however soon the next key follows, unless the keys after it spell a terminal's own code and
  arrive with it, as they can while the program is busy. Then Esc is lost. Those are `[` or capital `O`
  followed by a letter, a digit, a space or a sign; `]` followed by a digit, `L` or `l`; capital `P` followed
  by a digit, `!` or `>`; and `_G`.
- Notes that you type into digging-list.txt are lost, even by just opening the job.
- A digging-list.txt that's a link is replaced by a plain file, so the file that it led to goes stale.
- A job.json that arrives in the middle of a save is replaced, with no kept copy.
- Holding an arrow in a move can lag by minutes under a million shots. Fold branches, or use Home and End.

## What's proved
These hold for every field, survey, table and set of rules. A pipe *passes* a shot, a junction or an outlet
that's within 10 ft of it and lies between its two ends. It also passes a shot that's level with an end, or
beyond it, and within 10 ft of that end, unless the end is an outlet. That shot counts as at the end.

Approved pipes:
- Each falls at the minimum slope or more. It drains into an approved pipe that starts no higher than it
  ends, or into an outlet that's low enough.
- It has the minimum cover at both ends, and all along if the ground between them is straight.
- It has the minimum cover under every shot, junction and outlet that it passes.
- It's within the deepest trench at both ends, and at every shot, junction and outlet that it passes.
- A row of your table allows its flow, at its size and slope.
- If you chose its size, it's that size.
- A pipe that has a size and a length, and keeps these rules, is always approved.

Sizes and depths:
- No pipe is smaller than one that feeds it.
- A pipe gets a size exactly when all of its feeders have one, and a row of your table will do. The row has
  to carry its flow, be as large as its feeders, and be of the size that you chose, if you chose one.
- A pipe that passes no shots gets the trench that ends highest, of all that your rules, your table and your
  choice allow. The smallest pipe wins a tie. None of the others would be shallower at its deeper end.
- A lowered pipe is lowered for its worst shot, or the file's first in a tie, and would lack cover there if
  it were a hundredth higher. Both ends go down alike.
- Where a pipe passes shots, each row that will do gives one trench, lowered if need be. The one that ends
  highest is picked, then the smallest pipe, then the highest start.

Acres, totals and warnings:
- Each pipe carries its own acres and its feeders', and the acres at the outlets equal the acres drained.
- The trenches that are picked for the digging list are the approved ones, once each.
- The total for each size is the length of the approved pipes of that size. The acres that approved pipes
  drain are the sum of their own.
- Every crossing of two approved pipes is found, once, and no other.
- No warning changes a size, a depth or an approval.
- Two rows of your table disagree if one carries more acres than another that's at least as large and as
  steep. If any do, the pair that differs by the most acres is picked for the warning, and otherwise none is.

Changing and saving a job:
- No field has a loop. A move is refused only for an outlet or a loop, changes one connection, and
  loses no junction and no acres.
- Deleting a branch leaves exactly the junctions that didn't drain through it, each with its name,
  its numbers and its connection.
- Breaking a grade adds one junction and changes one connection. Every other junction keeps its name
  and its numbers.
- A pipe keeps its chosen size through a move, a load, the deletion of another branch, and every form
  but its own `s` form. That form gives it a size from your table, or none. Breaking its grade gives
  the choice to both parts.
- Loading a survey leaves the job as it was, or gives it exactly the shots that were read, and changes
  nothing else that you entered. Reading them from the file is only tested.
- Neither a form nor an opened job.json lets in two junctions with one name, or two rows for one
  size and slope. A form that's refused changes nothing.
- Every change, and every undo, marks the job as not saved. From then on, only a save that has
  written both the job and its list clears that mark. That the saved job opens as it was is only tested.
- When the program ends normally after a change, it has just saved your job, or found it in job.json. A
  window that has changed nothing only saves once it has found its own job there. Telling whether job.json
  has your job is only tested.

Where the proofs stop:
- They take your table, your survey and your junctions' heights as true. Where a shot at a junction
  differs from the height that you entered there, the pipe has to suit both.
- A shot that's level with a pipe's outlet, or beyond it, is left out, since it may be in the ditch.
- Ground that a pipe doesn't pass isn't checked, so look over its route, above all where it's unsurveyed.
- Approved pipes can still hit each other. A collision at a crossing is only a warning. There's none for
  pipes that only touch or run side by side, or for one that runs right through another's junction.
- The trench is chosen for one pipe, with its feeders as they were laid. Another mix of sizes
  might give it a size, reach an outlet or need smaller pipe, and the program doesn't search for one.
- For a pipe that passes shots, the picking of a trench is proved, but it's only tested that the plan uses
  that pick, with the right flow and feeders. A slip there could make the pipe larger or deeper than it
  needs to be, but an approved pipe would still keep its rules.
- A lowered pipe keeps its slope. Another slope might have cleared the shots and ended higher.
- The numbers are proved, but not how they're written on the list and the screen.
- That the program never crashes or hangs isn't proved.

## What's checked as it runs
Each time job.json is opened, it's checked for loops, repeated names, repeated rows, unknown entries
and numbers out of range. If it fails, the program says why and changes nothing.

## What's only tested
These are checked on examples and on generated input, but aren't proved.

The keys and the screen:
- Each key acts on the junction or the row under the cursor, a form's entries go where they should, and
  undo takes back one change. Generated work is typed at the screen and compared with a model.
- A good form is accepted, and its hint says what Enter will do.
- Esc cancels, with any one key straight after it, and while a million shots load.
- `b` puts its junction at the shot that lowered the pipe, with no acres, or else names the junction that
  the shot is at.
- `s` sets the size that was typed. The choice is saved, is marked `*`, and outlasts its row of the table.
- The outline, the side view and the lines under it show the plan, and fit 80 by 24 with long names.

The digging list:
- Its text keeps the rules. It's read back and checked for generated farms.
- It gives the right reason for a pipe that isn't approved, including a choice that can't be met.
- It gives the right shortfall of cover, and each crossing's place, lower pipe and room. For generated
  fields, every pipe is checked against every junction and every other pipe.
- Its cut sheets and unsurveyed gaps are right, and so is the shot or junction that it names for a pipe
  that's too deep. For generated fields, these and each pipe's trench are checked against every shot and
  junction.
- It names the right rows of your table when two pairs disagree by as much.

The files:
- A good job.json is accepted, and a saved job opens as it was. A job can't be open twice.
- A save starts soon after each kind of change and its undo. It goes to the right files, is tried again if
  it fails, and survives a power cut. A missing or edited list is written again when the job is opened.
- A save first keeps a copy of a job.json that was changed outside the window, or of a list that has no
  job.json. Generated days of changes, failed saves and other people's files check that, and what job.json
  holds at the end.
- The columns of survey.csv are found, and its numbers are rounded. A bad line, or one with extra cells,
  refuses the whole file and is named. The file is never written.

test/run.py moves a branch in a field of 20,000 pipes, and checks the saved list. test/speed.py checks
that a move takes under a second in four such fields, whose pipes pass and cross many others, and in two
fields of 2,000 pipes and 100,000 shots. Every crossing is listed, and so is every shot that each pipe
passes, so a list of more than about three million lines can take longer. It times four of those fields again
with a deepest trench, and the choice of a size on a run of 20,000 pipes.

To run every check, use `stet prove --thorough`, and then `stet test --thorough --scripts`.
