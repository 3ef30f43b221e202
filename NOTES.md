# Notes

## Rules that must always hold
1. Thinning never puts ink where my scan had none.
2. Running the result through again changes nothing.
3. The result is, pixel for pixel, what a plain version gives that tests each pixel separately.
4. No dot, and no noticeable length of a diagonal stroke, is lost without my being told where it was.
5. My scan is never overwritten: no run that's given it changes a byte of it. But a scan that comes
   through a pipe can't be protected, since a pipe doesn't say where it's from. So
   `cat scan | centerline thin - scan` replaces it, and `2>> scan` on such a run adds the warnings to it.
   And a damaged file is refused instead of being engraved in part.
6. A sheet about four thousand pixels square is thinned in seconds. It's traced in seconds too, even
   with 100,000 specks of dust or 100,000 pinholes.
7. The tool never cuts where my scan had no ink, at any tolerance, not even across a pinhole.
8. Nothing is left out of a drawing: every mark gets a cut, and every pixel of the center lines is within
   the tolerance of a cut. A mark is ink whose pixels touch, by their sides or their corners, even if it's
   only a speck inside a pinhole. But a center line's pixel in a pinhole may be left uncut.
9. At tolerance 0, every link is cut exactly once.
10. A hole of more than P pixels, such as the eye of an e, is never filled.

## Other rules that a user would notice

### Warnings
- Every mark that vanishes gets a warning of its own, even a speck of dust. A dot that shrinks to a
  single pixel gets none, since that pixel is its center.
- A diagonal gets a warning if its line loses 8 diagonal steps from one end. A thin stroke takes fewer: 2
  more than its depth, which makes at least 3. Depth is the distance from a stroke's middle to paper, or a
  little over half its thickness. Smaller losses aren't reported, so a hairline only a few pixels long can
  shrink to a point with no warning. A loss is measured like this:
  - It's judged at each step from its shallower end, so an arm is reported however thick the stroke is
    that it's joined to. A short, thick arm that gets no line at all, as where two diagonals cross, is
    counted from the center of its end, and has a warning of its own.
  - The depth that it gains is taken off its length, since a square corner loses a diagonal too, from its
    edge to the stroke's middle, and needs no warning.
  - But 8 steps are always enough if they gain less than 2 pixels of depth in 3 steps, as a tapered stroke
    does, or if the line is left only at their shallower end, as when a ball end wears away through its neck.
- Erased marks are listed first, then worn diagonals, and then gaps. A stroke that wears away and then
  vanishes can get both of the first two warnings.

### Drawings
- With pinholes filled, the drawing is exactly that of the filled scan, unless that would break rule 7 or
  rule 8. Then the center lines leave out every pixel that's in a pinhole, and are traced over the scan as
  it was.
- Above tolerance 0, both sides of a narrow loop can straighten to the same piece, which is then cut twice.

### Files
- A file with anything but whitespace after its image, such as a second page, is refused. A plain PBM
  may also end with comments. A width or a height of 0 is refused.
- A raw header that ends in CR LF has its LF read as pixels, as the format says. The file is then a byte
  too long and is refused, unless its last byte looks like whitespace, when it comes out 8 pixels out of
  place.
- A scan counts as rewritten if its size or its times change while it's being read, whether it's named or
  is redirected to standard input. So one that's cut short, moved or given a new mode just then is refused
  as busy too. A rewrite within one tick of the disk's clock, which is 2 seconds on FAT, can be missed.
- If a write or a sync fails while a scan streams through, it's tried once more with both images in
  memory. Only a second failure is reported.
- Ctrl-C can leave a hidden draft beside the output. The next run with that output removes it.
- The trial draws the same sheet every time, and reports on standard error. Giving it one file for both
  images is refused with exit code 2, once the sheet has been saved there.
