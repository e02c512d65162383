# Notes

## Open questions
None.

## Rules that must always hold
1. Every approved pipe falls toward its outlet at no less than the minimum slope, and water never
   has to climb at a junction.
2. Every approved pipe has the minimum cover, and is within the deepest trench, at its ends and at
   every shot, junction and outlet that it passes.
3. The acres at the outlets equal the acres drained, and moving a branch loses none.
4. A pipe is never smaller than one feeding it.
5. No approved pipe carries more than my table allows at its slope.
6. An approved pipe whose size I chose is that size.
7. Every branch reaches an outlet. No move can make a loop.
8. The digging list never tells me to dig a pipe that isn't approved, and its totals are the pipe
   that it tells me to lay.
9. Every crossing of two approved pipes is on the list, and no other.
10. A warning never changes a size, a depth or an approval.
11. A survey is loaded whole or not at all, and survey.csv is never written.
12. What I cancel is never done.
13. Every change, and every undo, reaches both job.json and the digging list. When the program ends
    normally after a change, job.json holds my job.
14. A save never destroys a job that this window didn't open or write, or a list that has no job. The
    one limit, which the owner has accepted, is a job.json that arrives during the save.

## Other rules
These add to SPEC.md and README.md.

### Numbers and names
- A new job has an empty table, a minimum slope of 0.1%, a minimum cover of 2.5 ft, and no limit on
  depth. The minimum slope and cover can't be zero.
- Outside survey.csv, a number with too many decimal places is refused, and never rounded. Sizes are
  whole inches.
- Lengths are level distances, rounded up to a tenth of a foot, and to a whole foot on the screen.
  Slopes are shown rounded down. Depths are rounded toward more cover, to a hundredth of a foot.
- Names that differ only in case are the same name. If job.json repeats a name or a row of the table,
  the program says which.
- "Acres drained" counts every pipe. When some pipe isn't approved, the list also says how many acres
  the approved pipes drain.

### Sizes and trenches
- Each row of the table says that one size of pipe, at some slope or steeper, carries up to so many
  acres. Nothing is interpolated between rows. A pipe is steepened to its row's slope if it has to be,
  and is laid as shallow as it can be, even where a smaller pipe would get out.
- Each pipe is laid once, from the top of the field down. A main is sized and laid for all of its
  feeders, even those that aren't approved, and no feeder is shrunk to fit it. A feeder may arrive above
  the pipe that it joins, and drop into it.
- Soil is measured from the trench bottom plus the size in the table, so a pipe's walls go in the
  minimum cover. That holds at an outlet too, so an outlet's ground height is the top of the bank.
- A lowered trench is the one that mains, outlets, crossings and passed junctions all go by. Only a
  shot lowers a pipe, and a passed junction never does.
- A chosen size stays even if it can't be met, or the table no longer has it. A junction that's added
  with `a` has none. Setting or clearing it is one change, and on an outlet, `s` says why not. The
  outline and the list's trenches put `*` after it, unless the pipe has no size, and the list explains
  the mark if a trench has one. The totals have one line for each size, chosen or not.

### Approval
- Approval is the program's verdict, with no separate sign-off. A pipe that's too deep or short of
  cover keeps its size and depths. Exactly the deepest trench is allowed.
- Passing is judged from above, and exactly 10 ft counts. A junction's nearest point has to be strictly
  between the pipe's ends, and a pipe with no length passes nothing. A shot that counts as at an end does
  so for lowering, the deepest trench, the cut sheet and the side view. Depths are compared exactly,
  before any rounding, and a tie goes to the first shot in survey.csv, or the first junction in job.json.
- A pipe is given the first of these reasons that applies.
  1. It has no length.
  2. It has no size. If no row of its chosen size carries its flow, the reason names the choice and the
     flow. The pipes below a choice that can't be met name the pipe that has it, unless their own flow
     isn't carried either. If the choice is smaller than a feeder, the reason says that.
  3. It's too low for its outlet.
  4. It's too deep. The reason gives its greatest depth, rounded up. It names a passed junction if that's
     deeper than both ends and every shot. Otherwise it gives a shot's east and north if that's deeper
     than both ends.
  5. It's short of cover. The reason names the passed junction with the worst shortfall, and rounds the
     shortfall up to a hundredth.
  6. The pipe that it feeds isn't approved.

### Warnings and cut sheets
- Two rows that disagree are both still used, but the outline's page says that the table needs checking.
  The table's page and the top of the list name the pair. A tie between pairs goes by the size and then
  the slope of the row that carries more, and then by those of the other.
- Two approved pipes cross if, seen from above, they meet at a single point that's strictly between
  the ends of both. The list gives the crossings ahead of the trenches, with the least room first. Each
  has both pipes, east and north to the nearest foot (a half goes away from zero), which pipe is lower,
  and the room from its top to the other's bottom, rounded down to a hundredth. If that's zero or less,
  it says that they collide, in place of those last two.
- The cut sheets are in the order of the trenches. A sheet goes from the lower end up, and shots that
  are exactly abreast, or count as at the same end, keep the file's order. Each has its station to the
  nearest foot (a half goes up), its ground, the trench bottom rounded down to a hundredth, and the depth
  between those two.
- In a job with shots, an approved pipe is unsurveyed if neighbouring stations, counting 0 and its
  length, are over 100 ft apart. The list names each ahead of the trenches, with its longest gap rounded
  up to a foot. The stations are the cut sheet's, in whole feet, so shots that are 100.4 ft apart can
  count as 100 ft.

### The screen and the keys
- In the outline, the feeder with the most acres carries on the main, and the others are indented.
  The side view follows that feeder upstream from the selected junction. It draws the ground through
  the shots and junctions that each pipe passes. Where several fall in one column, it shows the lowest.
- Under the side view, the outline's page and a move's preview give the selected pipe's chosen size,
  even if it can't be met. They say how far it's lowered and where, and how far it's unsurveyed, or if
  it's neither, they count the job's shots. If the job has crossings, they say how many. Of the selected
  pipe's, they name the one with the least room, so a collision first, and count the rest.
- `b` on a lowered pipe, approved or not, asks for a name. The new junction has the shot's ground, and no
  acres. It takes the pipe's place in the outline, the pipe's own junction drains to it, and the cursor
  goes to it. On any other row, `b` says why not.
- After a row of the table is added or changed, the highlight goes to it. `d` deletes the highlighted
  row without asking.
- A form's hint says "Enter done" when Enter would close it. Otherwise it says "Enter next", and
  Enter goes to the first entry that can't be used.
- The key after Esc acts on its own. There are no Alt keys, so Alt and a key is taken for Esc and that key.
- Undo goes back one change at a time, as far as the job was when it was opened. A form that's sent
  as it opened isn't a change, and nor is connecting a branch where it already drains, or loading
  the shots that the job already has.

### Reading survey.csv
- Its cells are separated by commas. Its first line that isn't blank names the columns, in any order or
  case. Other columns are ignored, whatever their encoding, and so are spaces around a cell and lines
  with only empty cells, however many. A short line is read if it has its three numbers. Headings alone
  clear the shots.
- A number is written as in a form, so it has no commas, but is rounded, a half away from zero. It then
  has to be in a junction's range.
- A survey is refused for a missing file, a missing or repeated column of the three, a bad or missing
  number, or a quote that can't be read. A line with extra cells refuses it even if those are empty. The
  screen says why, with the first bad line's number in the file, and for extra cells, both counts.

### Saving
- A folder with no job.json opens as a new job, and nothing is written until something is entered.
  Until then, a digging list that's in it stays, since it may be the only copy of the survey. A job can
  be open in only one window at a time.
- A crash or a failed save can leave the folder with no digging list, but never with the list of an
  earlier job. A list that's missing or has been edited is written again when the job is opened, unless
  job.json is replaced or deleted first and the window has changed nothing.
- A change counts at the end even if it was undone, and the save there is like any other. Before a save
  replaces a list that has no job.json, it copies that to kept-1-digging-list.txt, so a deleted job.json
  gets a kept copy of its list. Each kept copy takes the next free number. The screen names the latest
  until the program ends, and then they're all printed. To go back to a kept job, quit, and rename it to
  job.json.
- If a save fails, the screen says so and it's tried again. If it still fails at the end, the job is
  printed, and the exit code is 1.
