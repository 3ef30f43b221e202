# centerline

Thins a scan of thick lettering down to center lines that an engraver can follow. It uses Zhang-Suen
thinning on rows packed into bits, and settles hundreds of pixels at a time with AVX-512 or AVX2. It
can also trace those lines as paths for an engraving machine.

    stet build -o tmp/centerline
    tmp/centerline trial --sheet tmp/sheet.pbm --lines tmp/lines.pbm
    tmp/centerline thin tmp/sheet.pbm tmp/lines.pbm
    tmp/centerline thin --plain - - < tmp/sheet.pbm | cmp - tmp/lines.pbm
    tmp/centerline trace --dpi 300 tmp/sheet.pbm tmp/drawing.svg
    tmp/centerline trace --dpi 300 --pinholes 9 tmp/sheet.pbm tmp/drawing.svg

`trial` draws a sheet of brush lettering, 4,096 pixels square, and times its thinning. It saves only
what you ask for. `thin SCAN LINES` thins your own scan, and either name may be `-` for standard input
or output. `--plain` tests each pixel separately, and gives the same result.

## Tracing
`trace --dpi N [--tolerance T] [--pinholes P] SCAN DRAWING` thins a scan, and writes an SVG drawing at
true size. N is the scan's pixels per inch, from 1 to 9600. T is in whole pixels, from 0 to 100, and
defaults to 1.
Reading, `-`, warnings, refusals, exit codes and replacing the output are as for `thin`. In these rules,
a tie goes to the *first* pixel, which is the topmost and then the leftmost.

- **Paths** (src/paths.stet). Two line pixels are linked by a side, or by a corner if neither pixel
  beside both is on a line. A path runs between stops, which are pixels that haven't exactly two links.
  A ring with no stop starts at its first pixel, and a pixel with no links is a dot.
- **Erased marks** (src/dots.stet) each come back as a dot, on their ink pixel nearest the middle of
  their bounding box. They still get their warnings.
- **Straightening** (src/straightening.stet). A path becomes one straight piece if its ends differ, all
  its pixels are within T of the piece, and the piece passes through no paper. Touching a corner is
  allowed. Otherwise it's split at its farthest pixel, and both parts are treated alike.
- **Order** (src/ordering.stet). The tool starts at 0,0, and always goes to the nearest end of an uncut
  path. Of several there, it takes the one whose second pixel is first.
- **The drawing** (src/svg.stet) has a polyline for each cut that's made without lifting the tool, in
  cutting order. Its points are in the pixels that warnings use, and a dot gives its point twice.

### Pinholes
A dry brush or rough paper leaves white specks in a stroke, and each gets a loop. `--pinholes P` fills
every hole of at most P pixels before thinning (src/pinholes.stet), so the stroke gets the line that it
would have had without them. P is from 0 to 1000, and defaults to 0, which fills nothing. A hole is
paper whose pixels are joined by their sides, with none in the scan's outermost rows or columns.
The warnings for diagonals are for thinning the filled scan. But each mark of your own scan that's left
with no line gets a dot, and one warning that it was erased completely. That includes a thin o whose eye
was filled, and a speck inside a pinhole.

**To choose P,** count the pixels in your largest speck, and stay well below the smallest hole that you
want to keep, such as the eye of an e. P is an area, so a speck 3 pixels across has up to 9, and twice the
dpi needs four times the P. At 300 dpi, 9 covers specks up to a quarter of a millimeter across. Start
there, and double it while stray loops remain. If a letter loses its eye, it's too large.

**The tool still never cuts where the scan had no ink.** So where a line runs right through a pinhole,
it keeps its course but has a gap, and the tool lifts over it. NOTES.md has the exact rule.

Two gaps are in one group if a pixel of one is at most 8 from a pixel of the other, both across and down,
and so on in a chain. A group with 8 or more pixels in all gets one warning, with its bounding box, and
**a smaller group gets none.** Groups are listed by their first pixels.

    centerline: warning: a line has a gap where the scan has no ink, at x 8 to 15, y 4 to 4

## Speed
On four cores of a Xeon, from file to file, with the warnings and the sync to disk:

| Scan | Time | Memory |
|-|-|-|
| Lettering, 4,000 pixels square | 6 ms | 4 MB |
| Lettering, 10,000 by 14,000 | 25 ms | 8 MB |
| Solid ink, 4,096 square | 40 ms | 12 MB |
| An x whose four short arms are 1,600 pixels thick, 4,000 square | 0.3 s | 7 MB |
| The trial's sheet with `--plain` | 3 s | 11 MB |

`STET_CORES=1` keeps it to one core, which takes about twice as long. bench/time.py says how to draw
and time a day's batch of scans.

The scan streams through in tiles of 28 by 28 pixels (src/tile.stet). Tiles that share ink form a
cluster, which is usually a letter. Each is thinned by itself on whichever core is free
(src/workbench.stet), and rows are written as soon as they're finished (src/agenda.stet). Ink that's all
connected, as on ruled paper, is one cluster, so it gets one core and more memory. Both images are held
whole if the scan is plain PBM, if either is a standard stream or a pipe, or if the output is a link.

`trace` holds both images and every path in memory, and uses one core once the scan is thinned:

| Scan | Time | Memory |
|-|-|-|
| The trial's sheet | 0.1 s | 13 MB |
| The same, with 100,000 specks of dust | 0.6 s | 35 MB |
| The trial's sheet, with 100,000 pinholes and `--pinholes 4` | 0.2 s | 17 MB |
| Pure noise, 4,000 square | 17 s | 1.1 GB |
| A checkerboard of single pixels, 4,000 square, which has 16 million paths | 30 s | 4.3 GB |

## Images and borders
It reads PBM, raw (P4) or plain (P1), and writes raw PBM of the same size. Black is ink. Everything
outside the image counts as paper, so a stroke that touches the border is thinned like any other.

**Scan without dithering.** A dithered scan isn't refused, but each of its specks is traced, so the
drawing is of no use, and `trace` says nothing while it works. It can cost more than anything in the table
above: up to 52 s and 6.8 GB in tries at 4,000 square, and 92 s and 12 GB at 10,000 by 14,000.

**Don't rewrite a scan during a run.** That's usually refused as busy, with exit code 2 and no output. But
a rewrite through a memory map, or by a write that's under way as the run starts, can be missed. The result
may then be part of one scan and part of the other.

## Warnings
Zhang-Suen thinning can erase a dot of any size, and can eat a stroke that runs at close to 45 degrees
from its end. Where thick diagonals cross or join, it can also give a short arm no line. The lines are
written all the same, and standard error says where to touch them up, in pixels from 0 at the top left:

    centerline: warning: a dot or stroke was erased completely, at x 1 to 2, y 0 to 1
    centerline: warning: the line of a diagonal stroke wore away, at x 0 to 3, y 0 to 3

`thin` puts nothing back. Two kinds of loss are below the limits for a warning:
- **Blunt points.** A point whose edges meet at more than about 50 degrees counts as a corner, so its
  line can stop well short of the tip: by 36 pixels, in a flick 40 long that swells from 2 to 38 thick.
- **Small ball ends.** A warning takes 8 diagonal steps, so a ball about 20 pixels across can lose nearly
  all of its line.

The exit code is 0 even with warnings, 1 for a damaged image, 2 for a wrong command line or a scan
that can't be read, and 3 if an image or a warning can't be written.

If standard error is the scan's own file, as with `2>> scan`, `thin` and `trace` exit with 2 and write
nothing anywhere, not even a message. A command line that can't be understood is still reported there.

## What's proved and what's tested
The proofs call a pixel part of the *center lines* if no pass of Zhang-Suen's rule ever removes it
(src/model.stet). They take that rule from `plain.is_removed`, which is tested on examples that were
worked by hand. They cover every scan, in runs that finish. That a run does finish, without a panic
and in good time, is only tested.

### Proved
- The center lines have no ink where the scan had none, and thinning them again changes nothing.
- The plain version gives exactly the center lines.
- So does the fast one, on one core. It writes the header and every byte of the center lines, each in
  its place, and nothing else (`thinning.stream`). So the two versions agree.
- The same holds for several workers that take turns at the jobs, in any order (src/turns.stet).
- A raw file is refused unless it has all the pixels that its header calls for, and only whitespace
  after them.
- When `thin` streams a raw file to another file, the result only replaces the output once it's complete.
- If a warning fails to print, the output isn't written, unless the warning went to a pipe whose reader
  had stopped. That's proved for `trace`, and for `thin` when it streams. For other runs it's only tested.
- No cut that `trace` works out passes through paper, even in a pinhole, at any tolerance
  (`tracing.sparing_pinholes`). For a dot, or a step to the next pixel, that's checked on every call.
- Every pixel of the lines that it traces is within the tolerance of one of those cuts, unless that
  pixel is in a pinhole.
- Filling pinholes removes no ink, and never fills a hole of more than P pixels, or paper that reaches
  the scan's edge. With a P of 0, it changes nothing (`pinholes.fill`).

### Where those proofs stop
- **Several cores,** which a scan of about 1,300 pixels square or more gets by default. They share their
  work through a lock, which a proof can't see through. That this comes to taking turns is only tested,
  in simulated orders and on real cores.
- **The files.** Parsing and wording a header, plain PBM, accepting a sound file, and passing the reads
  and writes on to the files are only tested.
- **The safety checks.** `thin` and `trace` are proved to check that standard error isn't the scan before
  they open it, and that the output isn't before they write that. When `thin` streams, it's also proved to
  check that the scan hasn't changed. That those checks catch what they should is only tested, and the
  other proofs suppose that the scan doesn't change.
- **An image in memory,** as in `trace`, the trial, a pipe or plain PBM, is thinned by the same proved
  code, but collecting the result's rows is only tested. That the result has the scan's size and no new
  ink is checked on every call.
- **Clusters.** That each has all the ink that touches it, with its tiles linked to their neighbors, is
  checked on every call. So is that every band was written. A slip there would stop the program, and
  leave the output as it was.
- **The steps of `trace`.** Filling, thinning and tracing are each proved by themselves. That each step
  is given your P and T, and the result of the step before, is only tested.
- **Tracing.** That every mark gets a cut, and that each link is cut exactly once at tolerance 0,
  are only tested: on random scans, on every picture of 4 by 3, and on a full sheet with its dust
  (test/traced_sheet.py). The exact paths, dots, splits and order are tested against a slow version
  (src/slow_tracing.tests). Writing the cuts as SVG is only tested too.
- **Pinholes.** That every pinhole does get filled is only tested, against a slow version and on a full
  sheet with 100,000 of them. Where the gaps go is only tested too. They're decided for the whole sheet:
  if one line needs a gap, every line that runs through a pinhole gets one.

### The warnings
That a loss or a group of gaps gets its warning is only tested, from finding it to printing it. The
losses are compared with a plain search of the whole image, and the groups with a slow version.
- A cluster is only searched for erased marks if its Euler number, its marks less its holes, has
  changed. So the warnings rest on that number. It's proved that a sheet's number falls whenever a mark
  is erased, whatever else thinning does, and that the bit logic gives each pixel its share of it.
  Adding those up over a cluster's tiles is only tested, as with a dot at every position in a tile.
- Those for diagonals are an estimate. In tests on straight, curved and tapered strokes, arms and ball
  ends, each line that came out 12 or more pixels short got one. Points blunter than 50 degrees and small
  ball ends can lose more with no warning, as above. Each threshold is tested from both sides.
- A short, thick arm is found by its shape (src/plain_arms.stet). It's tested on crossings and joins at 45
  degrees, from 24 to 120 pixels thick, against measurements of what each arm lost. An arm that's 7
  or 8 steps short can go either way. In a survey of crossings that were skewed by up to 17 degrees, about
  1 in 25 of the arms that were due a warning got none.

### Also only tested
- Refusing other damage.
- Replacing the output whole or not at all. That includes a scan that's cut short or rewritten, and
  syncs that fail, while several cores are at work.
- Refusing a scan that's rewritten, for each way to give one (test/rewritten.py).
- The machine code. test/vectors.sh runs an AVX-512 build and an AVX2 build against the plain version,
  and says that it was skipped if the processor can't run both.
