# Reviews

## 2027-01-07, a second review, of commit 604e81e

The code was as it was for the review below, and this one looked elsewhere. Both reviews' bugs have since
been fixed, and the owner has settled what they asked. NOTES.md and README.md say what holds now.

### What was tried
- 42,000 letters and signs in 22 DejaVu typefaces, upright and turned. Also about 39,000 drawn shapes:
  beaded, wavy and enlarged diagonals, joined blobs, and strokes that run off the sheet. Each was searched
  for a part with no line and no warning. The worst were only corners and small bumps.
- 24 sheets of overlapping type and dust, about 2,000 square. On 1, 4 and 16 cores, the lines and the
  warnings matched `--plain`, and the drawings matched each other.
- 20,000 files with odd headers, long comments, odd endings or damage, from a file and from a pipe. Each
  was accepted or refused just as a separate reader did it, and no refusal touched the output.
- Dithered scans, negatives, black borders and large ragged blots, up to 10,000 by 14,000. None panicked.
- Outputs named by a descriptor or a roundabout path, and low limits on file size, open files and stack.
- A scan rewritten in three ways during a run, and given in three ways. That found the bug below.

### Bugs, worst first
1. **A scan that's rewritten during a run isn't refused if standard input is open for writing too.** That's
   `- <> scan` in a shell, or a caller that passes a file opened with `r+`. It's a rare way to give a scan,
   but test/overwrite.sh counts it as one. Make two raw scans, 10,000 by 14,000: A with ink only in column
   0, and B only in column 4. Run `centerline trace --dpi 300 - out.svg <> scan` on a copy of A. Pause it
   with SIGSTOP after 3 ms, while it's reading, copy B over the scan in place, and let it go on.
   - **What's right:** exit code 2 and no drawing. NOTES.md says that a scan that's rewritten while it's
     being read is refused as busy, and rule 5 forbids engraving a part of one.
   - **What it did:** it exited with 0, said nothing, and drew the top of A and the bottom of B:
     `0,0 0,2516` and `4,2517 4,13999`. `thin` mixed them too. Each did so in 20 runs of 20, and in about
     half of the runs with no pause.
   - **To compare:** with `< scan`, all 40 of the same paused runs were refused.

### For the owner to decide
- **Two other kinds of rewrite can be missed, even when the scan is named.** NOTES.md says that the check
  goes by the file's size and times, but only admits to missing a rewrite within one tick of the clock.
  With A and B as above, on ext4, `thin scan lines` mixed the two and exited with 0:
  - in 5 runs of 40, when the writer had the file mapped in memory, and had written to it before the run;
  - in 4 runs of 40, when B was written by a single call at about the time that the run started.
- **A dithered scan can take `trace` more time and memory than README.md's worst case,** of 30 s and
  4.3 GB. It says nothing while it works, and the drawing is of no use. You may want it refused, or a warning.
  - The trial's lettering as a negative, 4,000 square, dithered to 90% ink, took 52 s and 5.9 GB, and the
    drawing was 366 MB. With `--pinholes 1000 --tolerance 100` it took 1 s.
  - At 10,000 by 14,000, with the strokes and a black border dithered to 90% and the paper to 3%, it took
    92 s and 12 GB.
  - A simpler case is 4,000 square, with ink wherever x + 3y isn't a multiple of 10: 41 s and 6.8 GB.

## 2027-01-07, of commit 7ac1564

### What was tried
- 20,000 random scans, of noise and of strokes with pinholes, streaks and specks, at tolerances from 0 to
  100 and P from 0 to 1000. Every drawing and gap warning matched a Python version written from the
  tickets and NOTES.md. The other warnings matched `thin --plain` on the filled scan.
- 75,000 drawn shapes, mostly diagonal: crossings, joins, broad nibs and blots. Each was searched for a
  part with no line and no warning. That found the bug below.
- 28 patterns 4,000 square, such as spirals, hatching, slits and noise, and scans up to 3 million long
  or 30,000 square. None panicked. The slowest was noise with 75% ink, at 26 s and 2.5 GB.
- `trace` with odd options, links, pipes, redirections, full and closed streams, signals, eight runs with
  one output, and a scan that's rewritten, replaced or cut short during a run.

### Bugs, worst first
1. **Where two thick diagonals cross, a short arm is lost with no warning.** On a sheet 200 square, ink
   every pixel within 24 of the segment from 83,83 to 155,155, or of the one from 45,155 to 155,45.
   That's an x in a round brush 48 thick, whose upper left arm sticks out 24 pixels.
   - **What's right:** a warning for that arm, from about 83,83 to 100,100, by rule 4. NOTES.md says that
     a loss of 8 steps is always reported if it gains less than 2 pixels of depth in 3 steps, and that an
     arm is reported however thick its stroke is. This loses 17 steps and gains 10. It's neither a blunt
     point nor a small ball end, which are the two exceptions in README.md.
   - **What it did:** `thin`, `thin --plain` and `trace --dpi 300` exited with 0 and said nothing. The
     arm has no line, and the cuts stop at 101,101.
   - **To compare:** starting the segment at 82,82 gives the arm a line 18 steps long. The same crossing,
     turned upright, gives it one of 17 pixels.
   - **It grows with the brush:** 11 steps are lost at 30 thick, and 21 at 60. With all four arms that
     short (83,83 to 117,117 and 83,117 to 117,83), the whole x is traced as one dot, with no warning.

### For the owner to decide
The first three come from NOTES.md's open question, and would go if the tool could cut across a pinhole.

- **A pinhole on a line breaks it.** Take the ticket's bar, from 1,1 to 22,7, with its white pixel at
  11,4. `--pinholes 1` gives `4,4 10,4` and `12,4 18,4`, where the ticket promises the clean bar's line.
  Rule 8 gives way to rule 7 there: with a hole of 3 by 3, the line's pixel 11,4 is 2 from any cut.
- **Short gaps get no warning, however many there are.** On a sheet 120 square, ink |x - y| ≤ 6 where
  20 ≤ x + y ≤ 220. Clear i,i for i from 16 to 103, unless i mod 8 is 7. With `--pinholes 1`, 77 of the
  line's 95 pixels aren't cut, which leaves ten dots and two stubs, and nothing is said.
- **One stroke's pinhole can break another stroke's line.** On a sheet 24 by 21, ink 1,1 to 22,7 and 6,8
  to 17,9, and clear 11,5. With `--pinholes 1` that's one cut, `4,4 18,4`, which misses the pinhole. Add
  a separate bar from 1,13 to 22,19, with 11,16 clear. The first stroke now becomes `4,4 10,5` and
  `12,5 18,4`, though rule 7 doesn't need that gap.
- **A thin o whose eye counts as a pinhole becomes one dot on its rim,** with no warning. That was a
  ring from radius 17 to 19, with `--pinholes 1000`. README.md does say to keep P below an eye's size.
- **`2>> scan` adds the warnings to the scan,** and the exit code is 0. `>> scan` is refused.

## 2027-01-06, of commit c25a59e

### What was tried
- 3,000 random scans, up to 2,200 square and 120,000 long, against a C version written from the paper.
  The lines and the erased marks agreed from a file, from standard input and with `--plain`, and a
  second run changed nothing.
- 45,000 drawn shapes, clean and ragged: round and broad brushes, tapers, arms and ball ends. Each was
  searched for ink that's far from any line and has no warning.
- Solid ink, hatching, noise, 1.9 million dots, and scans 1 pixel high or 2 wide. None took over 1.2 s.
- Links, pipes, redirections, full and closed streams, odd names, signals, eight runs with one output,
  and a scan that's rewritten during a run.

### Bugs, worst first
All five have since been fixed.

1. **A stroke's ball end is lost with no warning.** On a sheet 120 square, let u = 60 - x and
   v = y - 60. Ink a ball where u(u + 1) + v² < 400, a neck where -2 ≤ u - v < 2 and 0 ≤ v ≤ 22, and a
   hairline where 21 ≤ v ≤ 23 and 22 ≤ u < 55. The ball and its neck get no line, which is 21 diagonal
   steps lost. Rule 4 in NOTES.md calls for a warning, and there was none.
2. **An arm of a thick stroke is lost with no warning.** On a sheet 170 square, let u = x - 85 and
   v = 85 - y. Ink a stroke where |u + v| ≤ 35, and an arm where -2 ≤ u - v < 2 and 0 ≤ u + v ≤ 67. The
   arm sticks out 22 pixels and gets no line. Rule 4 calls for a warning, and there was none.
3. **The scan can be overwritten.** `thin s.pbm - >> s.pbm`, `thin s.pbm - 1<> s.pbm` and
   `thin - s.pbm <> s.pbm` each changed the scan and exited with 0. By rule 5 they should be refused.
4. **Warnings that can't be written are dropped.** With a scan of one 2 by 2 dot,
   `thin dot.pbm lines.pbm 2> /dev/full` wrote a blank image and exited with 0. A log on a full disk
   does the same. By rule 4, something has to tell the user.
5. **Two scans can be engraved as one,** as NOTES.md admitted. A scan was rewritten during a run, with
   the same size and its time put back. The lines had the top of one and the bottom of the other, and the
   exit code was 0. By rule 5 it should be refused.

### For the owner to decide
The owner has since accepted all of these as they stand.

- **Smaller losses get no warning.** Of 45,000 shapes, 82 still had ink 13 or more pixels beyond what
  their lines account for, with no warning, down from 336. They're corners, blunt points, and ball ends
  that lose fewer than 8 diagonal steps. README.md gives the limits for both kinds.
- **`cat scan | centerline thin - scan` replaces the scan.** The alternative is to refuse any output
  that already exists when the scan is piped in.
- **`trial --sheet x --lines x` is refused only after x has been replaced** by the sheet.
- **Ctrl-C can leave a hidden draft** beside the output. The next run with that output removes it.
- **A raw header that ends in CR LF** has its LF read as pixels, as the format says. The file is then a
  byte too long and is refused, unless its last byte looks like whitespace, when it's engraved 8 pixels
  out of place. Refusing every such header would refuse a few valid files too.
