// The command line. This is the only module that reads or writes anything.
import cli
import io
import ./bitmap { Bitmap }
import ./lettering
import ./losses { Loss }
import ./pbm
import ./plain
import ./plain_losses
import ./thinning { Outcome }

// Thins thick lettering down to center lines for engraving. Images are PBM files.
type Command =
  | thin(scan: cli.FileOrDash, lines: cli.FileOrDash, ThinOptions)  // thin SCAN, and write LINES
  | trial(TrialOptions)  // draw a sheet of lettering, and time its thinning

data ThinOptions {
  plain: Bool,  // test each pixel separately, which gives the same lines slowly
}

data TrialOptions {
  sheet: cli.File?,  // save the lettering here
  lines: cli.File?,  // save its center lines here
}

Command is cli.Cli

type WouldOverwrite {}
type WriteFailed { cause: io.Error }

fn refuse_to_overwrite(scan: io.Stat?, lines_path: Path?) {
  (some(original), some(path)) = (scan, lines_path) else return
  if io.stat(path) is some(target) and target.is_same_file(original) { fail WouldOverwrite {} }
}

// With no path, this reads standard input, which may also be redirected from the output's file.
fn read_scan(scan_path: Path?, lines_path: Path?) -> List<u8> {
  if scan_path is some(path) {
    refuse_to_overwrite(io.stat(path), lines_path)
    return io.reader(path).read_all()
  }

  redirected = io.open_stdin() else return io.read_stdin()
  refuse_to_overwrite(redirected.stat(), lines_path)
  redirected.read_all()
}

// With no path, this writes to standard output. A file is replaced whole or not at all.
fn write_image(path: Path?, image: Bitmap) {
  io.save_or_print(path, add => add(pbm.encode(image))) catch cause { fail WriteFailed { cause } }
}

fn warn_of(losses: [Loss]) {
  for some_losses in losses.chunks(256) {
    io.print_error(some_losses.map(loss => "centerline: warning: {loss.message()}").join("\n"))
  }
}

fn thin_plainly(scan: Bitmap) -> Outcome {
  thinned = plain.thin(scan)
  Outcome { losses: plain_losses.find(scan, thinned), lines: thinned.lines }
}

fn thin_file(scan_path: Path?, lines_path: Path?, options: ThinOptions) {
  scan = pbm.decode(read_scan(scan_path, lines_path))
  thinned = if options.plain { thin_plainly(scan) } else { thinning.thin(scan) }
  warn_of(thinned.losses)
  write_image(lines_path, thinned.lines)
}

fn run_trial(sheet_path: Path?, lines_path: Path?) {
  sheet = lettering.sheet()
  if sheet_path is some(path) {
    write_image(path, sheet)
    refuse_to_overwrite(io.stat(path), lines_path)
  }

  start = Clock.monotonic()
  thinned = thinning.thin(sheet)
  elapsed = Clock.monotonic() - start
  warn_of(thinned.losses)
  if lines_path is some(path) { write_image(path, thinned.lines) }

  (before, after) = (sheet.ink_count().with_commas(), thinned.lines.ink_count().with_commas())
  io.print_error("Drew a sheet of {sheet.width} by {sheet.height} pixels, with {before} of ink.")
  io.print_error("Thinned it to {after} in {elapsed.ms()} ms.")
}

fn run(command: Command) {
  match command {
    :thin(scan, lines, options) => thin_file(scan.path(), lines.path(), options)
    :trial(options) => run_trial(options.sheet?.path(), options.lines?.path())
  }
}

fn main() -> u8 {
  command = cli.read<Command>("centerline") catch e { return cli.report(e) }
  run(command) catch failure {
    return match failure {
      pbm.Problem(problem) => io.report(1, "centerline: {problem.message}")
      WouldOverwrite(_) => io.report(2, "centerline: the lines would overwrite the original")
      io.Error(cause) => io.report(2, "centerline: {cause}")
      WriteFailed(write) => io.report(3, "centerline: couldn't write the image: {write.cause}")
    }
  }

  0
}
