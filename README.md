# centerline

Thins a scan of thick lettering down to center lines that an engraver can follow. It uses Zhang-Suen
thinning on rows packed into bits, and settles hundreds of pixels at a time with AVX-512 or AVX2.

    stet build -o tmp/centerline
    tmp/centerline trial --sheet tmp/sheet.pbm --lines tmp/lines.pbm
    tmp/centerline thin tmp/sheet.pbm tmp/lines.pbm
    tmp/centerline thin --plain - - < tmp/sheet.pbm | cmp - tmp/lines.pbm

`trial` draws a sheet of brush lettering, 4,096 pixels square, and times its thinning. It saves only
what you ask for. `thin SCAN LINES` thins your own scan, and either name may be `-` for standard input
or output. `--plain` tests each pixel separately, and gives the same result.

## Speed
On four cores of a Xeon, from file to file, with the warnings and the sync to disk:

| Scan | Time | Memory |
|-|-|-|
| Lettering, 4,000 pixels square | 6 ms | 4 MB |
| Lettering, 10,000 by 14,000 | 25 ms | 8 MB |
| Solid ink, 4,096 square | 40 ms | 12 MB |
| The trial's sheet with `--plain` | 3 s | 11 MB |

`STET_CORES=1` keeps it to one core, which takes about twice as long. bench/time.py says how to draw
and time a day's batch of scans.

The scan streams through in tiles of 28 by 28 pixels (src/tile.stet). Tiles that share ink form a
cluster, which is usually a letter. Each is thinned by itself on whichever core is free
(src/workbench.stet), and rows are written as soon as they're finished (src/agenda.stet). Ink that's all
connected, as on ruled paper, is one cluster, so it gets one core and more memory. Both images are held
whole if the scan is plain PBM, if either is a standard stream or a pipe, or if the output is a link.

## Images and borders
It reads PBM, raw (P4) or plain (P1), and writes raw PBM of the same size. Black is ink. Everything
outside the image counts as paper, so a stroke that touches the border is thinned like any other.

## Warnings
Zhang-Suen thinning can erase a dot of any size, and can eat a stroke that runs at close to 45 degrees
from its end. The lines are written all the same, and standard error says where to touch them up, in
pixels from 0 at the top left:

    centerline: warning: a dot or stroke was erased completely, at x 1 to 2, y 0 to 1
    centerline: warning: the line of a diagonal stroke wore away, at x 0 to 3, y 0 to 3

The exit code is 0 even with warnings, 1 for a damaged image, 2 for a wrong command line or a scan
that can't be read, and 3 if an image can't be written.

## What's proved and what's tested
Proved, for every input:
- The thinned image in memory has the scan's width and height.
- Given a pixel's eight neighbors, the bit logic makes the same decision as the plain rule.
- One pass over one tile only removes ink.

Only tested:
- The whole result has no ink where the scan had none. Cutting the scan into tiles, copying between
  neighboring tiles and putting them back together aren't proved.
- The whole result agrees with the plain version, pixel for pixel, on any number of cores. That covers
  fetching the neighbors and skipping finished areas. It's tried on generated images and on the trial's
  whole sheet.
- Running the result through again changes nothing, on the same images.
- Reading and writing PBM, refusing damaged files, never overwriting the scan, and replacing the
  output whole or not at all.
- The warnings, which agree with a plain search of the whole image. Those for diagonals are an
  estimate. In tests on straight strokes, each line that came out 12 or more pixels short got one.
