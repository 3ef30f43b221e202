# centerline

Thins a scan of thick lettering down to center lines that an engraver can follow. It uses Zhang-Suen
thinning on rows packed into bits, and settles 256 pixels at a time with AVX2.

    stet build -o tmp/centerline
    tmp/centerline trial --sheet tmp/sheet.pbm --lines tmp/lines.pbm
    tmp/centerline thin tmp/sheet.pbm tmp/lines.pbm
    tmp/centerline thin --plain - - < tmp/sheet.pbm | cmp - tmp/lines.pbm

`trial` draws a sheet of brush lettering, 4,096 pixels square, and times its thinning. It saves only
what you ask for. `thin SCAN LINES` thins your own scan, and either name may be `-` for standard input
or output. `--plain` tests each pixel separately, and gives the same result.

On one core of a Xeon, `thin` takes 0.1 s on the trial's sheet, or 3 s with `--plain`. A sheet of
solid ink takes 1.3 s.

## Images and borders
It reads PBM, raw (P4) or plain (P1), and writes raw PBM of the same size. Black is ink. Everything
outside the image counts as paper, so a stroke that touches the border is thinned like any other.

## Warnings
Zhang-Suen thinning can erase a dot of any size, and can eat a stroke that runs at close to 45 degrees
from its end. The lines are written all the same, and standard error says where to touch them up, in
pixels from 0 at the top left:

    centerline: warning: a dot or stroke was erased completely, at x 1 to 2, y 0 to 1
    centerline: warning: the line of a diagonal stroke wore away, at x 0 to 3, y 0 to 3

The exit code is 0 even with warnings, 1 for a damaged image, 2 for a wrong command line or a scan
that can't be read, and 3 if an image can't be written.

## What's proved and what's tested
Proved, for every input:
- The thinned image in memory is the size of the scan, and has no ink where the scan had none.
- Given a pixel's eight neighbors, the bit logic makes the same decision as the plain rule.

Only tested:
- The whole result agrees with the plain version, pixel for pixel. That covers fetching the neighbors
  and skipping finished areas. It's tried on generated images and on the trial's whole sheet.
- Running the result through again changes nothing, on the same images.
- Reading and writing PBM, refusing damaged files, and never overwriting the scan.
- The warnings. Those for diagonals are an estimate. In tests on straight strokes, each line that came
  out 12 or more pixels short got one.
