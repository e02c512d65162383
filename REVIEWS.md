# Reviews

## 2027-01-09, of 92a0b08
One bug was found. Each case here was seen in the built program, at 80 by 24, and starts from this job:

> The minimum slope is 0.1% and the minimum cover 2.5 ft. At 0.1%, 4, 6 and 8 inches carry 3, 9 and 19
> acres, and at 0.5%, 4 inches carries 6. The outlet Ditch is at (0, 0), with ground 100 and lowest 90.
> Mid, at (1000, 0) with ground 101, drains 2 acres to Ditch. Top, at (2000, 0) with ground 102, drains
> 5 acres to Mid. Both pipes are 6-inch. Top runs 99.00 → 98.00, and Mid 98.00 → 97.00.

### Bug: a survey line with a stray comma is loaded as another shot
**Input.** Press `g` with this survey.csv, whose shot is meant to be at east 1500:

    east,north,ground
    1,500,0,98.5

**The right answer** is to load nothing, and name line 2. NOTES.md says that a number has no commas, and
that a bad number changes nothing. The line has four numbers under three headings. Written as
`"1,500"`, the number is refused, and written as `1500`, it lowers Top by 3.00 ft.

**The program** says "Loaded 1 shot", and saves one at east 1, north 500, with ground 0. Top stays
approved at 99.00 → 98.00, which puts its bottom at the surface in that hollow. With good shots every
50 ft on either side, there's no "unsurveyed" warning either.

These are also loaded without a word:
- `500,0,1,872.50` gets a ground of 1.00.
- `1500,0,98,5` gets a ground of 98.00.
- `stakes 3,4,1500,0,98.5`, under `note,east,north,ground`, is put at east 4, north 1500.

A spreadsheet would quote these cells, so it takes a file that was typed, or written by something else.
The test "blank lines, spaces and the other columns are ignored" accepts a line with more cells than
headings.

### For the owner to decide
The first four follow the rules as they're written, but could hurt.
1. **A shot at or just beyond a junction is ignored.** Load a shot at (1000, 0) with ground 98, which is
   3 ft below what was entered for Mid. Both pipes stay approved, with their bottoms at that ground, and
   nothing says that the two heights differ. So is a shot 3 ft from a junction on the outside of a bend,
   and one at (1000, 5). Should those count, or be warned of?
2. **The deepest trench isn't checked under a junction that's passed.** Set it to 7 ft, and put a junction
   of another system at (500, 0) with ground 115. Mid is approved, though it's 17.5 ft deep there.
3. **A pipe that runs through another's junction gets no warning.** Add an outlet at (1000, -500) with
   ground 100.5, and a junction at (1000, 500) with ground 101.5 that drains 5 acres to it. Its pipe goes
   through Mid at 98.00, the main's own height, and no crossing is listed. One foot east, they "collide".
   Nor is there a warning if Top is moved to Ditch, so that its pipe runs inside Mid's.
4. **A chosen size can fail for a feeder that the program sized.** Give Top 4 acres, and choose 4 for Mid.
   The program keeps Top at 6 inches, so neither is approved. With Ditch's lowest at 85, choosing 4 for
   Top too approves both. This is the open question in NOTES.md.
5. **Ditto marks in a survey's notes hide shots.** With the lines `1400,0,101.4,"` and `1500,0,98.5,"`,
   the second is taken as part of the first one's note, and Top isn't lowered. That's correct CSV, and
   only the count of shots shows it. Should a note that runs over lines be warned of?
6. **A space before a quoted cell refuses the survey.** `1500, 0, 98.5, "wet"` gets "an unquoted cell
   contains a quote". NOTES.md says both that spaces around a cell are ignored, and that a quote that
   can't be read is refused. Nothing is lost.

### Also tried, with no bug found
- 300 random jobs, each with 120 random actions, some at the ends of the number ranges, on terminals from
  20 by 5 to 200 by 60. Nothing panicked. The last list's trenches matched a separate model in exact
  fractions, with shots and chosen sizes. In half, everything was undone, which gave the first list back.
- Names of up to 150 characters, with every warning showing at once. The keys stayed on the screen.
- A job.json that was empty, cut short, looped, doubled or out of range, or replaced while it was open.
  A folder that was moved, replaced, reached through a link or opened twice. Signals and a closed terminal
  just after a change. No work was lost. A job.json or survey.csv that links out of its folder is refused.
- Surveys with a byte-order mark, old line ends, exponents, repeated headings and unclosed quotes. One that's
  cut short inside its last number loads that number as it stands.
- A million shots on the sample load in 1.6 s. On one run of 20,000 pipes under 100,000 shots, a change
  takes 1.5 to 2.6 s, and each key in a form 0.25 s.
