# Notes

## Open questions
None.

## Rules that must always hold
1. Thinning never puts ink where my scan had none.
2. Running the result through again changes nothing.
3. The result is, pixel for pixel, what a plain version gives that tests each pixel separately.
4. No dot, and no noticeable length of a diagonal stroke, is lost without my being told where it was.
5. My scan is never overwritten: no run that's given it changes a byte of it. And a damaged file is
   refused instead of being engraved in part.
6. A sheet about four thousand pixels square is thinned in seconds. It's traced in seconds too, even
   with 100,000 specks of dust or 100,000 pinholes.
7. The tool never cuts where my scan had no ink, at any tolerance, not even across a pinhole.
8. Nothing is left out of a drawing: every patch of ink gets a cut, and every pixel of the center lines
   is within the tolerance of a cut. But a center line's pixel in a pinhole may be left uncut.
9. At tolerance 0, every link is cut exactly once.
10. Without `--pinholes`, or with 0, nothing is filled, so no drawing or warning changes.
11. A hole of more than P pixels, such as the eye of an e, is never filled.

## Other rules that a user would notice
- Every patch of ink that vanishes gets a warning of its own, even a speck of dust. A dot that shrinks
  to a single pixel gets none, since that pixel is its center.
- A diagonal gets a warning when its line loses 8 diagonal steps from one end. For a thin stroke it
  takes fewer: 2 more than its depth, which is the distance from its middle to paper, or a little over
  half its thickness. That's at least 3. Smaller losses aren't reported, so a hairline only a few pixels
  long can shrink to a point with no warning.
- A square corner loses a diagonal too, from its edge to the stroke's middle, and needs no warning. So
  the depth that a lost line gains is taken off its length. But a loss of 8 steps is always reported if
  it gains less than 2 pixels of depth in 3 steps, as a tapered stroke does.
- A lost line is judged at each step from its shallower end, so an arm is reported however thick the
  stroke is that it's joined to.
- A loss of 8 steps is also reported if the line is left only at its shallower end, as when a ball end
  wears away through its neck.
- A short, thick arm may get no line at all, as where two diagonals cross. Its loss is counted from the
  center of its end, and judged by its length and depth as above. Each such arm has its own warning.
- A stroke that wears away and then vanishes can get both warnings. Erased patches are listed first.
- A file with anything but whitespace after its image, such as a second page, is refused. A plain PBM
  may also end with comments. A width or a height of 0 is refused.
- A scan that's cut short or rewritten while it's being read is refused as busy, with exit code 2,
  whether it's named or is redirected to standard input. So is one that's moved, or given a new mode,
  just then. That goes by its size and its times, so a rewrite within one tick of the disk's clock, which
  is 2 seconds on FAT, can be missed.
- If a write or a sync fails while a scan streams through, it's tried once more with both images in
  memory. Only a second failure is reported.
- If a warning can't be written, as to a log on a full disk, the lines aren't written either. They still
  are if a pipe's reader has just stopped, as `head` does.
- Naming the scan as the output is refused with exit code 2, even through a link, `< scan` or
  `>> scan`. So is giving the trial one file for both images, once the sheet has been saved there. Any
  other output file is replaced, whole or not at all. That includes a scan that comes through a pipe,
  as in `cat scan | centerline thin - scan`, since a pipe doesn't say where it's from.
- For the same reason, `cat scan | centerline thin - lines 2>> scan` does add its warnings to the scan.
- Ctrl-C can leave a hidden draft beside the output. The next run with that output removes it.
- A raw header that ends in CR LF has its LF read as pixels, as the format says. The file is then a byte
  too long and is refused, unless its last byte looks like whitespace, when it comes out 8 pixels out of
  place.
- `trace` can't tell dust from lettering, so every speck is cut.
- A pinhole still counts as paper for rule 7, and a speck of ink inside one is still a patch for rule 8.
  The drawing is exactly that of the filled scan, unless that would break one of those rules. Then the
  center lines leave out every pixel that's in a pinhole, and are traced over the scan as it was. That's
  decided for the whole sheet, and not line by line.
- The warnings for the gaps that this leaves come after all the others.
- Above tolerance 0, both sides of a narrow loop can straighten to the same piece, which is then cut twice.
- The trial draws the same sheet every time, and reports on standard error.
