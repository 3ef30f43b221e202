// The command line, the steps of each command, and the exit codes.
import cli
import io
import ./bitmap { Bitmap }
import ./draft
import ./input { Scan }
import ./lettering
import ./output { WarningsLost, WriteFailed, warn_of }
import ./pbm
import ./piece { Tolerance }
import ./pinholes { PinholeSize }
import ./plain
import ./plain_losses
import ./safety { SafeFiles, WouldLogToScan, WouldOverwrite }
import ./streaming
import ./svg { Dpi }
import ./thinning { Outcome }
import ./tracing
import ./transfers

// The claims about what `thinning.stream` writes only see `send`, so no write may go round that.
claim before io.File.write_at(_, _, _) inside transfers.send { true }

// Thins thick lettering down to center lines for engraving. Images are PBM files.
type Command =
  | thin(scan: cli.FileOrDash, lines: cli.FileOrDash, ThinOptions)  // thin SCAN, and write LINES
  | trace(scan: cli.FileOrDash, drawing: cli.FileOrDash, TraceOptions)  // write cuts as SVG
  | trial(TrialOptions)  // draw a sheet of lettering, and time its thinning

data ThinOptions {
  plain: Bool,  // test each pixel separately, which gives the same lines slowly
}

data TraceOptions {
  dpi: Dpi,                   // the scan's pixels per inch
  tolerance: Tolerance = 1,   // how many pixels a cut may stray from the center lines
  pinholes: PinholeSize = 0,  // fill each hole of at most P pixels before thinning
}

data TrialOptions {
  sheet: cli.File?,  // save the lettering here
  lines: cli.File?,  // save its center lines here
}

Command is cli.Cli

TraceOptions is cli.Cli {
  dpi as "--dpi N", tolerance as "--tolerance T", pinholes as "--pinholes P"
}

fn thin_plainly(scan: Bitmap) -> Outcome {
  thinned = plain.thin(scan)
  Outcome { losses: plain_losses.find(scan, thinned), lines: thinned.lines }
}

fn thin_file(take checked: SafeFiles, options: ThinOptions) {
  // Nothing is written until the scan has been opened, and then only to the path that it was
  // compared with.
  claim before draft.begin(path) {
    input.Source.open returned _ and (old checked).output == path
  }

  claim before output.save_image(path, _) {
    input.Source.open returned _ and (old checked).output == path
  }

  claim never uses files except [files.read, streaming.try_to_thin, output.save_image]

  output_path = checked.output
  scan = checked.open_scan()
  if not options.plain and scan is :on_disk(raw) and output_path is some(path) {
    if streaming.try_to_thin(raw, path) { return }
  }

  image = scan.into_image()
  thinned = if options.plain { thin_plainly(image) } else { thinning.thin(image) }
  warn_of(thinned.losses)
  output.save_image(output_path, thinned.lines)
}

fn trace_file(take checked: SafeFiles, options: TraceOptions) {
  // Nothing is written until the scan has been opened, and then only to the path that it was
  // compared with.
  claim before output.save(path, _) {
    input.Source.open returned _ and (old checked).output == path
  }

  // The losses have been reported by then.
  claim before output.save(_, _) {
    any thinning.thin returned outcome {
      any tracing.sparing_pinholes returned found {
        warn_of(found.losses(outcome.losses)) returned _
      }
    }
  }

  // The cuts are kept to the ink of the scan as it was read, with its pinholes.
  claim before tracing.sparing_pinholes(original, _, _, _) { Scan.into_image returned original }

  claim never uses files except [files.read, output.save]

  output_path = checked.output
  scan = checked.open_scan().into_image()
  filled = pinholes.fill(scan, options.pinholes)
  thinned = thinning.thin(filled)
  traced = tracing.sparing_pinholes(scan, filled, thinned.lines, options.tolerance)
  warn_of(traced.losses(thinned.losses))
  drawing = svg.drawing(traced.cuts, scan.width, scan.height, options.dpi)
  output.save(output_path, [drawing.bytes])
}

fn run_trial(sheet_path: Path?, lines_path: Path?) {
  sheet = lettering.sheet()
  if sheet_path is some(path) {
    output.save_image(path, sheet)
    if lines_path is not none { safety.refuse_to_overwrite(io.stat(path), lines_path) }
  }

  start = Clock.monotonic()
  thinned = thinning.thin(sheet)
  elapsed = Clock.monotonic() - start
  warn_of(thinned.losses)
  if lines_path is some(path) { output.save_image(path, thinned.lines) }

  (before, after) = (sheet.ink_count().with_commas(), thinned.lines.ink_count().with_commas())
  io.print_error("Drew a sheet of {sheet.width} by {sheet.height} pixels, with {before} of ink.")
  io.print_error("Thinned it to {after} in {elapsed.ms()} ms.")
}

fn run(command: Command) {
  match command {
    :thin(scan, lines, options) => thin_file(safety.check(scan.path(), lines.path()), options)
    :trace(scan, drawing, options) => trace_file(safety.check(scan.path(), drawing.path()), options)
    :trial(options) => run_trial(options.sheet?.path(), options.lines?.path())
  }
}

fn main() -> u8 {
  command = cli.read<Command>("centerline") catch e { return cli.report(e) }
  run(command) catch failure {
    return match failure {
      pbm.Problem(problem) => io.report(1, "centerline: {problem.message}")
      WouldOverwrite(_) => io.report(2, "centerline: the lines would overwrite the original")
      WouldLogToScan(_) => 2  // A message would land in the scan.
      io.Error(cause) => io.report(2, "centerline: {cause}")
      WriteFailed(write) => io.report(3, "centerline: couldn't write the image: {write.cause}")
      WarningsLost(_) => io.report(3, "centerline: couldn't write the warnings")
    }
  }

  0
}
