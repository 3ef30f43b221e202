// The command line. This is the only module that reads or writes anything.
import cli
import io
import system
import ./bitmap { Bitmap }
import ./pbm
import ./plain
import ./thinning

// Thins thick lettering down to center lines for engraving. Images are PBM files.
type Command =
  | thin(scan: cli.FileOrDash, lines: cli.FileOrDash, ThinOptions)  // thin SCAN, and write LINES

data ThinOptions {
  plain: Bool,  // test each pixel separately, which gives the same lines slowly
}

Command is cli.Cli

type Failure { exit_code: u8, message: Text }

const bad_image: u8 = 1
const cannot_start: u8 = 2
const cannot_write: u8 = 3

fn refuse_to_overwrite(scan: io.Stat?, lines_path: Path?) {
  (some(original), some(path)) = (scan, lines_path) else return
  if io.stat(path) is some(target) and target.is_same_file(original) {
    fail Failure { exit_code: cannot_start, message: "the lines would overwrite the original" }
  }
}

// With no path, this reads standard input, which may also be redirected from the output's file.
fn read_scan(scan_path: Path?, lines_path: Path?) -> List<u8> {
  if scan_path is some(path) {
    refuse_to_overwrite(io.stat(path), lines_path)
    return io.reader(path).read_all()
  }

  redirected = io.open_stdin() else return io.read_stdin()
  refuse_to_overwrite(redirected.stat(), lines_path)
  redirected.read_all()
}

// With no path, this writes to standard output. A file is replaced whole or not at all.
fn write_image(path: Path?, image: Bitmap) {
  io.save_or_print(path, add => add(pbm.encode(image))) catch e {
    fail Failure { exit_code: cannot_write, message: "couldn't write the image: {e}" }
  }
}

fn thin_file(scan_path: Path?, lines_path: Path?, options: ThinOptions) {
  file = read_scan(scan_path, lines_path) catch io.Error(e) {
    fail Failure { exit_code: cannot_start, message: "{e}" }
  }

  scan = pbm.decode(file) catch problem {
    fail Failure { exit_code: bad_image, message: problem.message }
  }

  lines = if options.plain { plain.thin(scan) } else { thinning.thin(scan) }
  write_image(lines_path, lines)
}

fn run(command: Command) {
  match command {
    :thin(scan, lines, options) => thin_file(scan.path(), lines.path(), options)
  }
}

fn main() -> u8 {
  command = cli.read<Command>("centerline") catch e { return cli.report(e) }
  run(command) catch failure {
    return io.report(failure.exit_code, "centerline: {system.unquoted_line(failure.message)}")
  }

  0
}
