# centerline

An engraver who works from a customer's brush lettering needs a single line down the middle of each
stroke. centerline finds those lines in a black-and-white scan. It writes them as a drawing at true size
for an engraving machine, or as an image to follow by hand. It never cuts where the scan had no ink, and
it warns you of the places that may need touching up.

## From a scan to a drawing
Build the program in this folder, with Stet's toolchain:

    stet build -o tmp/centerline

Scan the lettering in black and white, without dithering, and save it as a PBM file. Black is ink. Note
the resolution, since the drawing's size comes from it. To try the program without a scanner, write this
tiny scan of a thick T with a dot beside it:

    cat > tmp/scan.pbm <<END
    P1 18 10
    000000000000000000
    011111111111000110
    011111111111000110
    011111111111000000
    000001110000000000
    000001110000000000
    000001110000000000
    000001110000000000
    000001110000000000
    000000000000000000
    END

Then trace it, as a scan of 300 pixels per inch:

    tmp/centerline trace --dpi 300 tmp/scan.pbm tmp/drawing.svg

It warns that the dot got no line, which the next section explains:

    centerline: warning: a dot or stroke was erased completely, at x 15 to 16, y 1 to 2

The drawing is written all the same. It has a polyline for each cut that's made without lifting the tool,
in cutting order. Here those are the bar of the T, its stem, and the dot, which gives its point twice:

    <svg xmlns="http://www.w3.org/2000/svg" width="1.524mm" height="0.847mm" viewBox="-0.5 -0.5 18 10" fill="none" stroke="black" stroke-linecap="round">
    <polyline points="2,2 6,2 9,2"/>
    <polyline points="6,2 6,6"/>
    <polyline points="15,1 15,1"/>
    </svg>

To get the center lines as an image instead, use `thin`:

    tmp/centerline thin tmp/scan.pbm tmp/lines.pbm

For something larger, `trial` draws a whole sheet of brush lettering, which you can trace in the same way:

    tmp/centerline trial --sheet tmp/sheet.pbm
    tmp/centerline trace --dpi 300 tmp/sheet.pbm tmp/sheet.svg

## What to do about each warning
The lines are found by *thinning*, which peels pixels from the edges of the ink until no more can go. The
method is Zhang and Suen's, and it sometimes takes too much. Warnings go to standard error, and don't stop
the output. Each gives a place in pixels, counted from 0 at the top left, as the drawing's points are.

**"A dot or stroke was erased completely."** A whole *mark*, which is any ink whose pixels touch, was left
with no line. That can happen to a dot of any size. `trace` cuts a single dot there, and `thin` puts
nothing back. Look at that place in the scan:
- If it's a period or the dot of an i, the drawing needs nothing more. In an image, add the dot by hand.
- If it's a stroke, draw its line by hand.
- If it's dust, clean it off the scan and run the command again. `trace` can't tell dust from lettering,
  so it cuts every speck, with or without a warning.
- If it's a thin o whose eye was filled, lower `--pinholes`. A speck inside a filled pinhole can get this
  warning too.

**"The line of a diagonal stroke wore away."** Thinning can eat a stroke that runs at close to 45 degrees
from its end. Where thick diagonals cross or join, it can also give a short arm no line. Neither command
puts the line back, so compare the result with the scan at that place, and draw what's missing by hand.
This warning can be needless, as at the sharp corner of a thick z whose line stops only a little short.

**"A line has a gap where the scan has no ink."** This only comes with `--pinholes`. A line runs right
through a white speck, and the tool lifts over it. If you want the line unbroken, paint that speck black in
the scan, and trace it again.

### Losses that get no warning
- A point whose edges meet at more than about 50 degrees counts as a corner, so its line can stop well
  short of the tip. A flick 40 pixels long that swells from 2 to 38 thick lost 36 pixels.
- A warning usually takes a loss of 8 diagonal steps, so a ball end about 20 pixels across can lose nearly
  all of its line. A short, thick arm that loses 7 or 8 steps can go either way.
- In a survey of crossings that were skewed by up to 17 degrees, about 1 in 25 of the arms that were due a
  warning got none.
- Gaps are reported in groups, and a group of fewer than 8 pixels in all gets no warning. Two gaps are in
  one group if a pixel of one is at most 8 from a pixel of the other, both across and down, and so on in a
  chain. A larger group gets one warning, with its bounding box.

NOTES.md has the exact rules for the warnings.

## The commands
    centerline trace --dpi N [--tolerance T] [--pinholes P] SCAN DRAWING
    centerline thin [--plain] SCAN LINES
    centerline trial [--sheet FILE] [--lines FILE]

`trace` thins a scan, and writes an SVG drawing. N is the scan's pixels per inch, from 1 to 9600. T is how
many whole pixels a cut may stray from the center lines, so a larger T gives fewer, longer cuts. It's from
0 to 100, and defaults to 1.

`thin` writes the center lines as a raw PBM image of the scan's size. With `--plain`, it tests each pixel
separately, which gives the same result slowly.

`trial` draws a sheet of lettering, 4,096 pixels square, and times its thinning. It saves only what you
ask for.

SCAN, DRAWING and LINES may be `-`, for standard input or output. A scan may be raw (P4) or plain (P1) PBM.
Everything outside it counts as paper, so a stroke that touches the border is thinned like any other.

The exit code is 0 even with warnings. It's 1 for a damaged image, 2 for a wrong command line or a scan
that can't be read, and 3 if the output or a warning can't be written.

### Filling pinholes
A dry brush or rough paper leaves white specks in a stroke, and each gets a loop. `--pinholes P` fills
every hole of at most P pixels before thinning, so the stroke gets the line that it would have had without
them. P is from 0 to 1000, and defaults to 0, which fills nothing. A hole is paper whose pixels are joined
by their sides, with none in the scan's outermost rows or columns.

To choose P, count the pixels in your largest speck, and stay well below the smallest hole that you want
to keep, such as the eye of an e. P is an area, so a speck 3 pixels across has up to 9, and twice the dpi
needs four times the P. At 300 dpi, 9 covers specks up to a quarter of a millimeter across. Start there,
and double it while stray loops remain. If a letter loses its eye, it's too large.

The tool still never cuts where the scan had no ink. So where a line runs right through a pinhole, it keeps
its course but has a gap. That's decided for the whole sheet: if one line needs a gap, every line that
runs through a pinhole gets one. The warnings for diagonals are for thinning the filled scan. But each mark
of your own scan that's left with no line gets a dot, and one warning that it was erased.

### How the cuts are chosen
In these rules, a tie goes to the *first* pixel, which is the topmost and then the leftmost. Groups of gaps
are listed by their first pixels too.
- The lines are divided into paths. Two of their pixels are *linked* by a side, or by a corner if neither
  pixel beside both is on a line. A path runs between stops, which are pixels that haven't exactly two
  links. A ring with no stop starts at its first pixel, and a pixel with no links is a dot.
- Each erased mark comes back as a dot, on its ink pixel nearest the middle of its bounding box.
- A path becomes one straight piece if its ends differ, all its pixels are within T of the piece, and the
  piece passes through no paper. Touching a corner is allowed. Otherwise it's split at its farthest pixel,
  and both parts are treated alike.
- The tool starts at 0,0, and always goes to the nearest end of an uncut path. Of several there, it takes
  the one whose second pixel is first.

### Keeping your scan safe
Naming the scan as the output is refused with exit code 2, even through a link, `< scan` or `>> scan`. Any
other output file is replaced, whole or not at all. But a scan that comes through a pipe can't be
protected, so `cat scan | centerline thin - scan` does replace it.

If standard error is the scan's own file, as with `2>> scan`, `thin` and `trace` exit with 2 and write
nothing anywhere, not even a message. A command line that can't be understood is still reported there.

Don't rewrite a scan during a run. That's usually refused as busy, with exit code 2 and no output. But a
rewrite through a memory map, or by a write that's under way as the run starts, can be missed. The result
may then be part of one scan and part of the other.

### Time and memory
These figures are for `thin` on four cores of a Xeon, from file to file, with the warnings and the sync to
disk:

| Scan | Time | Memory |
|-|-|-|
| Lettering, 4,000 pixels square | 8 ms | 4 MB |
| Lettering, 10,000 by 14,000 | 32 ms | 8 MB |
| Solid ink, 4,096 square | 50 ms | 12 MB |
| An x whose four short arms are 1,600 pixels thick, 4,000 square | 0.2 s | 7 MB |
| The trial's sheet with `--plain` | 3 s | 11 MB |

`STET_CORES=1` keeps it to one core, on which lettering takes about twice as long. Ink that's all
connected, as on ruled paper, gets only one core anyway, and takes more memory. Both images are held in
memory if the scan is plain PBM, if either is a standard stream or a pipe, or if the output is a link.

`trace` holds both images and every path in memory, and uses one core once the scan is thinned:

| Scan | Time | Memory |
|-|-|-|
| The trial's sheet | 0.1 s | 13 MB |
| The same, with 100,000 specks of dust | 0.6 s | 35 MB |
| The trial's sheet, with 100,000 pinholes and `--pinholes 4` | 0.2 s | 17 MB |
| Pure noise, 4,000 square | 17 s | 1.1 GB |
| A checkerboard of single pixels, 4,000 square, which has 16 million paths | 30 s | 4.3 GB |

A dithered scan isn't refused, but each of its specks is traced, so the drawing is of no use, and `trace`
says nothing while it works. It can cost more than anything in the table above: up to 52 s and 6.8 GB in
tries at 4,000 square, and 92 s and 12 GB at 10,000 by 14,000.

## What's proved and what's tested
What's proved holds for every scan, in runs that finish. What's tested holds for the cases that were
tried. That a run does finish, without crashing and in good time, is only tested.

The proofs call a pixel part of the *center lines* if no pass of Zhang and Suen's rule ever removes it.
They take that rule from the plain version, where it's tested on examples that were worked by hand.

### Proved
- The center lines have no ink where the scan had none, and thinning them again changes nothing.
- The plain version gives exactly the center lines.
- So does the fast one, on one core. It writes the header and every byte of the center lines, each in its
  place, and nothing else. So the two versions agree.
- The same holds for several workers that take turns at the jobs, in any order.
- A raw file is refused unless it has all the pixels that its header calls for, and only whitespace after
  them.
- When `thin` *streams*, which is when it goes from a raw file to another file without holding either
  image, the result only replaces the output once it's complete.
- If a warning fails to print, the output isn't written, unless the warning went to a pipe whose reader
  had stopped, as `head` does. That's proved for `trace`, and for `thin` when it streams. For other runs
  it's only tested.
- No cut that `trace` works out passes through paper, even in a pinhole, at any tolerance. For a dot, or a
  step to the next pixel, that's checked on every call.
- Every pixel of the lines that it traces is within the tolerance of one of those cuts, unless that pixel
  is in a pinhole.
- Filling pinholes removes no ink, and never fills a hole of more than P pixels, or paper that reaches the
  scan's edge. With a P of 0, it changes nothing.

### Where those proofs stop
- A scan of about 1,300 pixels square or more is thinned on several cores. That sharing the work among them
  comes to taking turns is only tested, in simulated orders and on real cores.
- Reading and wording a header, reading plain PBM, accepting a sound file, and passing the reads and writes
  on to the files are only tested.
- `thin` and `trace` are proved to check that standard error isn't the scan before they open it, and that
  the output isn't before they write that. When `thin` streams, it's also proved to check that the scan
  hasn't changed. That those checks catch what they should is only tested, and the other proofs suppose
  that the scan doesn't change.
- An image in memory, as in `trace`, the trial, a pipe or plain PBM, is thinned by the same proved code,
  but collecting the result's rows is only tested. That the result has the scan's size and no new ink is
  checked on every call.
- The fast version thins each letter or so by itself. That each such part has all the ink that touches it,
  and that every row was written, is checked on every call. A slip there would stop the program, and leave
  the output as it was.
- Filling, thinning and tracing are each proved by themselves. That `trace` gives each step your P and T,
  and the result of the step before, is only tested.

### Only tested
- That every mark gets a cut, and that each link is cut exactly once at tolerance 0, are tested on random
  scans, on every picture of 4 by 3, and on a full sheet with its dust. The exact paths, dots, splits and
  order are tested against a slow version. Writing the cuts as SVG is only tested too.
- That every pinhole does get filled is tested against a slow version, and on a full sheet with 100,000 of
  them. Where the gaps go is only tested too.
- That a loss or a group of gaps gets its warning is tested from finding it to printing it. The losses are
  compared with a plain search of the whole image, and the groups with a slow version.
- The warnings for diagonals are an estimate. In tests on straight, curved and tapered strokes, arms and
  ball ends, each line that came out 12 or more pixels short got one, and each threshold is tested from
  both sides. Short, thick arms are tested on crossings and joins at 45 degrees, from 24 to 120 pixels
  thick, against measurements of what each arm lost. The losses that get no warning are listed above.
- The tests check that other damage is refused, and so is a rewritten scan, for each way to give one.
- They check that the output is replaced whole or not at all. That includes a scan that's cut short or
  rewritten, and syncs that fail, while several cores are at work.
- The machine code is tested by running an AVX-512 build and an AVX2 build against the plain version. That
  test says that it was skipped if the processor can't run both.

## For programmers
src/main.stet has the command line and the steps of each command. src/safety.stet refuses a run that would
write into its scan, src/input.stet reads the scan, and src/output.stet and src/streaming.stet write the
results.

Thinning works on rows packed into bits, and settles hundreds of pixels at a time with AVX-512 or AVX2.
The scan streams through in *tiles* of 28 by 28 pixels (src/tile.stet). Tiles that share ink form a
*cluster*, which is usually a letter. A free core lays a cluster's tiles out as a *patch*, checks that
they're linked to their true neighbors, and thins it by itself (src/workbench.stet). Rows are written as
soon as they're finished (src/agenda.stet). The cores share that agenda through a lock, which a proof
can't see through, so the proof is about taking turns at it.

src/inspection.stet finds what each patch lost. It only searches for erased marks if the patch's Euler
number, its marks less its holes, has changed (src/topology.stet). So those warnings rest on that number.
It's proved that a sheet's number falls whenever a mark is erased, whatever else thinning does, and that
the bit logic gives each pixel its share of it. Adding those up over the tiles is only tested, as with a
dot at every position in a tile.

Tracing starts in src/tracing.stet, where `Traced.losses` also lists what `trace` warns of.

| The code | What checks it |
|-|-|
| Thinning | src/plain.stet, and the claims of `thinning.stream` and src/turns.stet, in the terms of src/model.stet |
| Finding losses | src/plain_losses.stet and src/plain_arms.stet, which also give the reasons for the rules |
| Tracing and pinholes | src/slow_tracing.tests, test/traced_sheet.py, and the claims of `tracing.sparing_pinholes` and `pinholes.fill` |
| The commands | src/main.tests and src/commands/ on a simulated machine, and the scripts in test/ on a real one |

Keep each of those checks apart from the code that it checks, even in its constants. .ci/run runs them
all, and bench/time.py says how to draw and time a day's batch of scans.
