# Notes

## Open questions
None.

## Rules that must always hold
1. Every approved pipe falls toward its outlet at no less than the minimum slope, and water never
   has to climb at a junction.
2. Every approved pipe keeps enough soil above it, at its ends and under every junction that it
   passes.
3. The acres at the outlets equal the acres drained, and moving a branch loses none.
4. A pipe is never smaller than one feeding it.
5. No approved pipe carries more than my table allows at its slope.
6. Every branch reaches an outlet. No move can make a loop.
7. The digging list never tells me to dig a pipe that isn't approved, and its totals are the pipe
   that it tells me to lay.
8. Every change, and every undo, reaches both job.json and the digging list.
9. A save never destroys a job that this window didn't open or write, or a list that has no job. The
   one limit, which the owner has accepted, is a job.json that arrives during the save.
10. Every crossing of two approved pipes is on the list, and no other.
11. A warning never changes a size, a depth or an approval.
12. An approved pipe has the minimum cover, and is within the deepest trench, at every shot and
    junction that it passes.
13. A survey is loaded whole or not at all, and survey.csv is never written.
14. A job with no shots and no chosen sizes has the same digging list as it had before there were
    shots, unless a pipe is past the deepest trench and a junction that it passes is the deepest place.
15. An approved pipe whose size I chose is that size.
16. A job with no chosen sizes has the same digging list as it had before sizes could be chosen, unless
    a pipe passes a shot at one of its ends, or is too deep under a junction as in rule 14.
17. What I cancel is never done.
18. When the program ends normally after a change, job.json holds my job.

## Other rules
- Each row of the table says that one size of pipe, at some slope or steeper, carries up to so many
  acres. Nothing is interpolated between rows.
- Two rows disagree if one carries more acres than another whose size and slope are both at least its
  own. Both are still used, but the outline's page says that the table needs checking. The table's
  page and the top of the list name the pair whose acres differ most. A tie goes by the size and then
  the slope of the row that carries more, and then by those of the other.
- Approval is the program's verdict, with no separate sign-off.
- Soil is measured from the trench bottom plus the size in the table, so a pipe's walls go in the
  minimum cover.
- "Acres drained" counts every pipe. When some pipe isn't approved, the list also says how many acres
  the approved pipes drain.
- Of the table's rows that carry a pipe's flow and are as large as its feeders, the one whose trench
  ends highest is used, and the smallest pipe wins a tie. The pipe is steepened to that row's slope
  if it has to be, and is laid as shallow as it can be, even where a smaller pipe would get out. If
  the pipe has a chosen size, only that size's rows count.
- `s` on a pipe asks for its chosen size, which has to be in the table, or blank for the program to
  choose. Setting or clearing it is one change. On an outlet, `s` says why not.
- A choice is saved with the job, and stays with its pipe until `s` changes it, even if the table no
  longer has that size. `b` gives it to both parts. A junction that's added with `a` has none.
- If no row of a pipe's chosen size carries its flow, it has no size, and the reason names the choice
  and the flow. The pipes below a choice that can't be met name the pipe that has it, unless their own
  flow isn't carried either.
- A chosen size that's smaller than a feeder is kept. The pipe has no size and isn't approved, and the
  reason says why. Its feeders aren't shrunk to fit.
- The outline and the list's trenches put `*` after a chosen size, and the list explains it if a trench
  has one. A pipe with no size has no `*`. The totals have one line for each size, chosen or not. The
  outline's page and a move's preview give the selected pipe's chosen size, even if it can't be met.
- If a row's trench lacks cover under a shot that the pipe passes, both of its ends are lowered by
  the worst shortfall, rounded up to a hundredth, before the rows are compared. A tie in the end and
  the size then goes to the highest start. Mains, outlets, crossings and passed junctions all go by
  the lowered trench. A passed junction never lowers a pipe.
- The deepest trench applies at a pipe's ends, and at every shot, junction and outlet that it passes.
  Exactly that deep is allowed. A pipe that's too deep keeps its size and depths, and the reason gives its
  greatest depth, rounded up. It names a passed junction if that's deeper than both ends and every shot,
  before any rounding, taking the first in job.json in a tie. Otherwise it gives a shot's east and north
  if that's deeper than both ends.
- Shots are compared exactly, before any rounding, and a tie goes to the first in the file.
- Each pipe is chosen once, from the top of the field down. So an outlet that's missed, even by a
  foot or more, might still be reached by a different mix of sizes, which the program doesn't search
  for. Nor does it shrink a feeder so that a main can have a size.
- A feeder may arrive above the pipe that it joins, and drop into it.
- The minimum cover holds at an outlet too, so an outlet's ground height is the top of the bank.
- A pipe passes a shot, a junction or an outlet that's 10 ft or less from it, seen from above, if its
  nearest point is strictly between its ends. Without the minimum cover under a passed junction,
  it isn't approved, and its size and depths stay as they are. The reason names the junction with the
  worst shortfall, or in a tie the first in job.json, and rounds the shortfall up to a hundredth. If
  the pipe is also too deep or too low for its outlet, that's the reason that's given.
- A pipe also passes a shot that's level with one of its ends, or beyond it, and 10 ft or less from that
  end, unless the end is an outlet. The shot counts as at that end, for lowering, the deepest trench,
  the cut sheet and the side view. The height that was entered there still counts too. A pipe with no
  length passes nothing.
- Two approved pipes cross if, seen from above, they meet at a single point that's strictly between
  the ends of both. Both stay approved. The list gives each crossing once, ahead of the trenches and
  with the least room first. It has both pipes, east and north to the nearest foot (a half goes away
  from zero), which pipe is lower, and the room from its top to the other's bottom, rounded down to a
  hundredth. If that's zero or less, it says that they collide, in place of those last two.
- The outline's page and a move's preview say how many crossings the job has, if it has any. Of the
  selected pipe's, they name the one with the least room, so a collision first, and count the rest.
- The list ends with a cut sheet for each approved pipe that passes shots, in the order of the
  trenches. A sheet goes from the lower end up, and shots that are exactly abreast, or count as at
  the same end, keep the file's order. Each has its station to the nearest foot (a half goes up), its
  ground, the trench bottom rounded down to a hundredth, and the depth between those two.
- In a job with shots, an approved pipe is unsurveyed if neighbouring stations, counting 0 and its
  length, are over 100 ft apart. It stays approved. The list names each ahead of the trenches, with
  its longest gap rounded up to a foot. The stations are the cut sheet's, in whole feet, so shots that
  are 100.4 ft apart can count as 100 ft.
- The outline's page and a move's preview say how far the selected pipe is lowered and where, and how
  far it's unsurveyed. If it's neither, they count the job's shots instead.
- `b` on a lowered pipe, approved or not, asks for a name. The new junction has the place and ground
  of the shot that lowered the pipe, and no acres. It takes the pipe's place in the outline, the
  pipe's own junction drains to it, and the cursor goes to it. If that shot counts as at one of the
  pipe's ends, `b` changes nothing, and says to check the ground of the junction there, by name. On any
  other row, `b` says why not.
- `g` reads survey.csv, whose cells are separated by commas. Its first line that isn't blank names the
  columns east, north and ground, in any order or case. Other columns are ignored, whatever their
  encoding, and so are spaces around a cell and lines with only empty cells. Headings alone clear the
  shots. A number is written as in a form, so it has no commas, but is rounded, a half away from
  zero. It then has to be in a junction's range.
- A missing file, a missing or repeated column of those three, a bad or missing number, or a quote
  that can't be read changes nothing. The screen says why, with the first bad line's number in the file.
- So does a line with more cells than the line of headings, even if the extra cells are empty. The screen
  gives both counts. A line with only empty cells is ignored however many it has, and a shorter line is
  read if it has its three numbers.
- A pipe that has no size leaves every pipe below it with none.
- A main is sized and laid for all of its feeders, even those that aren't approved.
- Lengths are level distances, rounded up to a tenth of a foot, and to a whole foot on the screen.
  Slopes are shown rounded down. Depths are rounded toward more cover, to a hundredth of a foot.
- A new job has an empty table, a minimum slope of 0.1%, a minimum cover of 2.5 ft, and no limit on
  depth. The minimum slope and cover can't be zero.
- Outside survey.csv, a number with too many decimal places is refused, and never rounded. Sizes are
  whole inches.
- Two junctions can't share a name, whatever its case, and the table can't have two rows for the same
  size and slope. The forms refuse either. A job.json that has either isn't opened: the program says
  which name or row is repeated, and leaves the folder as it is.
- In the outline, the feeder with the most acres carries on the main, and the others are indented.
  The side view follows that feeder upstream from the selected junction. It draws the ground through
  the shots and junctions that each pipe passes. Where several fall in one column, it shows the lowest.
- After a row of the table is added or changed, the highlight goes to it. `d` deletes the highlighted
  row without asking.
- A form's hint says "Enter done" when Enter would close it. Otherwise it says "Enter next", and
  Enter goes to the first entry that can't be used.
- Esc cancels, and the next key acts on its own, however soon it follows. There are no Alt keys, so Alt
  and a key is taken for Esc and that key. README.md has the few keys that can't be told apart after Esc.
- Undo goes back one change at a time, as far as the job was when it was opened. A form that's sent
  as it opened isn't a change, and nor is connecting a branch where it already drains, or loading
  the shots that the job already has.
- A crash or a failed save can leave the folder with no digging list, but never with the list of an
  earlier job. A list that's missing or has been edited is written again when the job is opened.
- A folder with no job.json opens as a new job, and nothing is written until something is entered.
  Until then, a digging list that's in it stays, since it may be the only copy of the survey.
- Before a save replaces such a list, or a job.json that was changed while the job was open, it
  copies that file to kept-1-digging-list.txt or kept-1-job.json, or the next free number. The screen
  names the latest copy until the program ends, and then they're all printed. To go back to a kept
  job, quit, and rename it to job.json.
- If this window has changed anything, even if that was undone, job.json is checked when the program
  ends. If it's missing or isn't this window's job, it's saved as for a change, with the same kept copies,
  messages and failures. So a deleted job.json gets a kept copy of its list.
- A window that has changed nothing leaves a replaced or deleted job.json alone. If it had yet to write
  a missing or edited list, it then doesn't write that either.
- If a save fails, the screen says so and it's tried again. If it still fails at the end, the job is
  printed, and the exit code is 1.
- A job can be open in only one window at a time.
