# Reviews
The stray comma, the lost Esc and questions 1, 2 and 7 below have been mended. The owner has decided that
the other findings stay as built, and README.md gives the limits.

## 2027-01-09, of 92a0b08
One bug was found. Each case here was seen in the built program, at 80 by 24, and starts from this job:

> The minimum slope is 0.1% and the minimum cover 2.5 ft. At 0.1%, 4, 6 and 8 inches carry 3, 9 and 19
> acres, and at 0.5%, 4 inches carries 6. The outlet Ditch is at (0, 0), with ground 100 and lowest 90.
> Mid, at (1000, 0) with ground 101, drains 2 acres to Ditch. Top, at (2000, 0) with ground 102, drains
> 5 acres to Mid. Both pipes are 6-inch. Top runs 99.00 → 98.00, and Mid 98.00 → 97.00.

### Bug: a survey line with a stray comma is loaded as another shot
**Input.** Press `g` with this survey.csv, whose shot is meant to be at east 1500:

    east,north,ground
    1,500,0,98.5

**The right answer** is to load nothing, and name line 2. NOTES.md says that a number has no commas, and
that a bad number changes nothing. The line has four numbers under three headings. Written as
`"1,500"`, the number is refused, and written as `1500`, it lowers Top by 3.00 ft.

**The program** says "Loaded 1 shot", and saves one at east 1, north 500, with ground 0. Top stays
approved at 99.00 → 98.00, which puts its bottom at the surface in that hollow. With good shots every
50 ft on either side, there's no "unsurveyed" warning either.

These are also loaded without a word:
- `500,0,1,872.50` gets a ground of 1.00.
- `1500,0,98,5` gets a ground of 98.00.
- `stakes 3,4,1500,0,98.5`, under `note,east,north,ground`, is put at east 4, north 1500.

A spreadsheet would quote these cells, so it takes a file that was typed, or written by something else.
The test "blank lines, spaces and the other columns are ignored" accepts a line with more cells than
headings.

### For the owner to decide
The first four follow the rules as they're written, but could hurt.
1. **A shot at or just beyond a junction is ignored.** Load a shot at (1000, 0) with ground 98, which is
   3 ft below what was entered for Mid. Both pipes stay approved, with their bottoms at that ground, and
   nothing says that the two heights differ. So is a shot 3 ft from a junction on the outside of a bend,
   and one at (1000, 5). Should those count, or be warned of?
2. **The deepest trench isn't checked under a junction that's passed.** Set it to 7 ft, and put a junction
   of another system at (500, 0) with ground 115. Mid is approved, though it's 17.5 ft deep there.
3. **A pipe that runs through another's junction gets no warning.** Add an outlet at (1000, -500) with
   ground 100.5, and a junction at (1000, 500) with ground 101.5 that drains 5 acres to it. Its pipe goes
   through Mid at 98.00, the main's own height, and no crossing is listed. One foot east, they "collide".
   Nor is there a warning if Top is moved to Ditch, so that its pipe runs inside Mid's.
4. **A chosen size can fail for a feeder that the program sized.** Give Top 4 acres, and choose 4 for Mid.
   The program keeps Top at 6 inches, so neither is approved. With Ditch's lowest at 85, choosing 4 for
   Top too approves both. This is the open question in NOTES.md.
5. **Ditto marks in a survey's notes hide shots.** With the lines `1400,0,101.4,"` and `1500,0,98.5,"`,
   the second is taken as part of the first one's note, and Top isn't lowered. That's correct CSV, and
   only the count of shots shows it. Should a note that runs over lines be warned of?
6. **A space before a quoted cell refuses the survey.** `1500, 0, 98.5, "wet"` gets "an unquoted cell
   contains a quote". NOTES.md says both that spaces around a cell are ignored, and that a quote that
   can't be read is refused. Nothing is lost.

### Also tried, with no bug found
- 300 random jobs, each with 120 random actions, some at the ends of the number ranges, on terminals from
  20 by 5 to 200 by 60. Nothing panicked. The last list's trenches matched a separate model in exact
  fractions, with shots and chosen sizes. In half, everything was undone, which gave the first list back.
- Names of up to 150 characters, with every warning showing at once. The keys stayed on the screen.
- A job.json that was empty, cut short, looped, doubled or out of range, or replaced while it was open.
  A folder that was moved, replaced, reached through a link or opened twice. Signals and a closed terminal
  just after a change. No work was lost. A job.json or survey.csv that links out of its folder is refused.
- Surveys with a byte-order mark, old line ends, exponents, repeated headings and unclosed quotes. One that's
  cut short inside its last number loads that number as it stands.
- A million shots on the sample load in 1.6 s. On one run of 20,000 pipes under 100,000 shots, a change
  takes 1.5 to 2.6 s, and each key in a form 0.25 s.

## 2027-01-09, a second review, of d3d18d6
This looked where the first didn't, and found two more bugs. The code hasn't changed, so the first one's
bug and questions are still open. Each case was seen in the built program, at 80 by 24. Some use this job:

> *The section* is 5,280 ft square, with two outlets and 1,908 approved pipes. Each outlet has a main with
> 106 laterals, 50 ft apart, of eight 300-ft pipes each. The table has 75 rows, and the shots are an even grid.

### Bug: Esc is lost while the program is busy, so what was cancelled is done
**Input.** In the section with 100,000 shots, press `m` on the first lateral, and hold ↓ until the second
main, 954 rows down. Then press Esc, ↓ and Enter, half a second apart, while the screen is still catching up.

**The right answer** is that nothing moves. README.md and the screen both say that Esc cancels. ↓ and Enter
should then open a junction's form, as they do when the program is idle.

**The program** ignores the Esc and the ↓, connects the branch to the second main, and saves the job. `u`
takes that back, but only if it's noticed before quitting.

It can also delete the wrong branch. In the sample, go to Yard, and press `g` with a survey.csv of a million
shots. Go straight on with `d`, Esc, ↓, `d`, `y`, a quarter of a second apart. That should keep Yard and
delete West 2, and with no shots it does. It deletes Yard, and keeps West 2.

No survey is needed if Esc and the next key arrive together, as they might over a slow link. To see that,
send the same keys without `g`, with Esc and ↓ in one write (`\x1b\x1b[B`). In a junction's form, Esc, ↑
and Enter in one write save the edit that was cancelled.

### Bug: holding ↓ during a move takes minutes under a dense survey
**Input.** In the section with a million shots, which is one every 5.3 ft, press `m` on the first lateral.
Hold ↓ for 32 s, at 30 keys a second, to reach the second main.

**The right answer** is that row's preview, a second or so after the key is let go. One preview takes 0.5 s,
and without `m` the cursor keeps up with the same keys.

**The program** takes another 6 minutes to get there, and Esc doesn't stop it. With 100,000 shots it's 4 to
15 s behind. On a quarter section of 530 pipes, with a shot every metre, 9 s of ↓ leave it 26 s behind.
Folding the first main, or pressing End, needs far fewer previews.

### For the owner to decide
These start from the first review's job, and are numbered on from its questions.

7. **The screen says "saved" after job.json has been replaced or deleted.** Give Top 12 acres, wait for the
   save, and put the earlier job.json back, as a sync program might. `q` then exits with 0 and no message.
   The next opening writes the list again, with no copy, and the 12 acres are in neither file. Only a further
   change would have saved the window's job. Should quitting check the folder?
8. **A job.json that's replaced during a save is destroyed, with no kept copy.** Rule 9 says "never". In the
   section with a million shots, I replaced it just as the old list was removed. It takes that exact timing.
9. **Notes that are typed into digging-list.txt are lost by just opening the job.** Add "GAS LINE at station
   400", open the job and quit. The line has gone, with no copy and no message. NOTES.md allows that, but
   neither README.md nor the list warns of it.
10. **A digging-list.txt that's a link is replaced by a plain file.** Link it to a file in a folder for the
    crew, open the job, and give Top 12 acres. The screen says "saved", and the job's own list has 8-inch
    pipe, but the crew's file is still the old list. Should the link be followed, or refused as job.json's is?
11. **A lowered pipe can be refused where a flatter one would do.** Set Ditch's lowest to 96, Mid's ground to
    106 and Top's to 107, with a shot at (900, 0) with ground 103. Mid is lowered 2.40 ft, and is 1.40 ft too
    low, though 100.33 → 97.00 would keep every rule. README.md names this gap, and `b` mends this case.

### Also tried, with no bug found
- 1,200 random jobs, with many ties, against a separate model in exact fractions. The lists' trenches, totals,
  crossings, cut sheets, unsurveyed gaps and refusals all matched. The reasons for having no size weren't compared.
- Rules 14 and 16, against builds of 5fe2e3d and 522f8b6. The lists were the same for 400 and 800 of those jobs.
- 6,000 random actions in outlines that scroll, with folds, moves, undo, paging and resizing. The highlight was
  always on the screen, and on the junction that the verdict or the preview named.
- Pastes, NO_COLOR, odd numbers in forms, and names in other scripts. An invisible character can make two
  names look alike.
- Repeated keys, nulls and extra decimals in job.json, odd folder names, and a folder in place of the list or
  the survey. Keys still work while a large save keeps failing.
- Ctrl-Z just after a change. The change isn't saved while the program is stopped, but is if the terminal closes.
