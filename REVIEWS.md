# Reviews

## 2027-01-06, of commit c25a59e

### What was tried
- 3,000 random scans, up to 2,200 square and 120,000 long, against a C version written from the paper.
  The lines and the erased marks agreed from a file, from standard input and with `--plain`, and a
  second run changed nothing.
- 45,000 drawn shapes, clean and ragged: round and broad brushes, tapers, arms and ball ends. Each was
  searched for ink that's far from any line and has no warning.
- Solid ink, hatching, noise, 1.9 million dots, and scans 1 pixel high or 2 wide. None took over 1.2 s.
- Links, pipes, redirections, full and closed streams, odd names, signals, eight runs with one output,
  and a scan that's rewritten during a run.

### Bugs, worst first
All five have since been fixed.

1. **A stroke's ball end is lost with no warning.** On a sheet 120 square, let u = 60 - x and
   v = y - 60. Ink a ball where u(u + 1) + v² < 400, a neck where -2 ≤ u - v < 2 and 0 ≤ v ≤ 22, and a
   hairline where 21 ≤ v ≤ 23 and 22 ≤ u < 55. The ball and its neck get no line, which is 21 diagonal
   steps lost. Rule 4 in NOTES.md calls for a warning, and there was none.
2. **An arm of a thick stroke is lost with no warning.** On a sheet 170 square, let u = x - 85 and
   v = 85 - y. Ink a stroke where |u + v| ≤ 35, and an arm where -2 ≤ u - v < 2 and 0 ≤ u + v ≤ 67. The
   arm sticks out 22 pixels and gets no line. Rule 4 calls for a warning, and there was none.
3. **The scan can be overwritten.** `thin s.pbm - >> s.pbm`, `thin s.pbm - 1<> s.pbm` and
   `thin - s.pbm <> s.pbm` each changed the scan and exited with 0. By rule 5 they should be refused.
4. **Warnings that can't be written are dropped.** With a scan of one 2 by 2 dot,
   `thin dot.pbm lines.pbm 2> /dev/full` wrote a blank image and exited with 0. A log on a full disk
   does the same. By rule 4, something has to tell the user.
5. **Two scans can be engraved as one,** as NOTES.md admitted. A scan was rewritten during a run, with
   the same size and its time put back. The lines had the top of one and the bottom of the other, and the
   exit code was 0. By rule 5 it should be refused.

### For the owner to decide
The owner has since accepted all of these as they stand.

- **Smaller losses get no warning.** Of 45,000 shapes, 82 still had ink 13 or more pixels beyond what
  their lines account for, with no warning, down from 336. They're corners, blunt points, and ball ends
  that lose fewer than 8 diagonal steps. README.md gives the limits for both kinds.
- **`cat scan | centerline thin - scan` replaces the scan.** The alternative is to refuse any output
  that already exists when the scan is piped in.
- **`trial --sheet x --lines x` is refused only after x has been replaced** by the sheet.
- **Ctrl-C can leave a hidden draft** beside the output. The next run with that output removes it.
- **A raw header that ends in CR LF** has its LF read as pixels, as the format says. The file is then a
  byte too long and is refused, unless its last byte looks like whitespace, when it's engraved 8 pixels
  out of place. Refusing every such header would refuse a few valid files too.
