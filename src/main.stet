// The command line. Only this module and draft.stet read or write anything.
import cli
import file_details
import io
import system { Disk, FileTime }
import unix { Metadata, Stderr }
import ./bitmap { Bitmap }
import ./draft
import ./lettering
import ./losses { Loss }
import ./pbm
import ./piece { Tolerance }
import ./pinholes { PinholeSize }
import ./plain
import ./plain_losses
import ./svg { Dpi }
import ./thinning { Outcome }
import ./tracing
import ./transfers

// The claims about what `thinning.stream` writes only see `send`, so no write may go round that.
claim before io.File.write_at(_, _, _) inside transfers.send { true }

// Thins thick lettering down to center lines for engraving. Images are PBM files.
type Command =
  | thin(scan: cli.FileOrDash, lines: cli.FileOrDash, ThinOptions)  // thin SCAN, and write LINES
  | trace(scan: cli.FileOrDash, drawing: cli.FileOrDash, TraceOptions)  // write cuts as SVG
  | trial(TrialOptions)  // draw a sheet of lettering, and time its thinning

data ThinOptions {
  plain: Bool,  // test each pixel separately, which gives the same lines slowly
}

data TraceOptions {
  dpi: Dpi,                   // the scan's pixels per inch
  tolerance: Tolerance = 1,   // how many pixels a cut may stray from the center lines
  pinholes: PinholeSize = 0,  // fill each hole of at most P pixels before thinning
}

data TrialOptions {
  sheet: cli.File?,  // save the lettering here
  lines: cli.File?,  // save its center lines here
}

Command is cli.Cli

TraceOptions is cli.Cli {
  dpi as "--dpi N", tolerance as "--tolerance T", pinholes as "--pinholes P"
}

type WouldOverwrite {}
type WouldLogToScan {}
type WriteFailed { cause: io.Error }
type WarningsLost {}

// What a path leads to, or with no path, the file that a standard stream is redirected to. A
// terminal or a socket doesn't count, since it can be both streams without any harm.
fn stat_of(path: Path?, stream: Path) -> io.Stat? {
  stat = try io.stat(path else stream)
  if path is not none or stat.kind == :file { stat } else { none }
}

fn refuse_to_overwrite(scan: io.Stat?, lines_path: Path?) {
  (some(original), some(target)) = (scan, stat_of(lines_path, "/dev/stdout")) else return
  if target.is_same_file(original) { fail WouldOverwrite {} }
}

fn refuse_to_log_to(scan_path: Path?) {
  log = stat_of(none, "/dev/stderr") else return
  scan = stat_of(scan_path, "/dev/stdin") else return
  if log.is_same_file(scan) { fail WouldLogToScan {} }
}

// A raw file is read as it's needed. Any other scan is read whole.
type Scan = on_disk(RawFile) | in_memory(Bitmap)
type RawFile { file: io.File, header: pbm.Header, as_opened: Version }

// A writer can put `modified` back, as `cp -p` does, but only the system sets `changed`.
data Version { size: Int, modified: FileTime, changed: FileTime }

fn Version.given_by(details: Metadata) -> Version {
  Version { size: details.size, modified: details.modified, changed: details.changed }
}

fn Version.of(file: io.File) -> Version { Version.given_by(file_details.metadata_of(file)) }

// None unless it's redirected from a file.
fn Version.of_stdin() -> Version? {
  details = try file_details.metadata("/dev/stdin", follow: true)
  if details.kind == :file { Version.given_by(details) } else { none }
}

// What's read from a file as it's being rewritten may be parts of two scans.
fn refuse_if_changed(file: io.File, as_opened: Version) {
  if Version.of(file) != as_opened { fail file.error(:busy) }
}

fn read_whole(file: io.File) -> Bitmap {
  as_opened = Version.of(file)
  bytes = file.read_all()
  refuse_if_changed(file, as_opened)
  pbm.decode(bytes)
}

// This may still be a file: one that's open for writing too, or that has been partly read.
fn read_stdin_as_stream() -> Bitmap {
  as_opened = Version.of_stdin()
  bytes = io.read_stdin()
  if Version.of_stdin() != as_opened { fail io.Error { path: "standard input", reason: :busy } }
  pbm.decode(bytes)
}

// A file with a longer header than this, or more after its pixels, is read whole.
const peek_bytes = 4096

fn read_exactly(file: io.File, at: Size, edit into: [u8]) {
  // Unlike `file.read_at`, this doesn't pass a read that misses the cache to another thread.
  var filled: Size = 0
  while filled < into.size {
    match Disk.read_at(file.handle, at + filled, edit into[filled..]) {
      :ok(0) => fail file.error(:busy)  // The file has just been cut short.
      :ok(count) => filled += count
      :failed(reason) => fail file.error(reason)
    }
  }
}

fn read_part(file: io.File, from: Size, to: Size) -> List<u8> {
  var bytes = List.filled(to - from, u8(0))
  read_exactly(file, from, edit bytes)
  bytes
}

// Returns the header of a raw file that's sure to be sound, without reading its pixels.
fn sound_raw_header(file: io.File) -> pbm.Header? {
  // The file has all of its pixels, and what follows those was read to the end and is whitespace.
  claim if succeeds and result is some(sound) {
    any read_part(_, from, to) returned ending {
      from == sound.full_size() <= to and pbm.is_blank(ending) and io.File.size(file) returned to
    }
  }

  size = file.size()
  header = pbm.header(read_part(file, 0, min(size, peek_bytes))) catch pbm.Problem(_) {
    return none
  }

  if not header.is_raw { return none }
  end = header.raw_end(size)
  if size - end > peek_bytes { return none }
  pbm.check_ending(read_part(file, end, size))
  header
}

// With no path, this reads standard input, which may also be redirected from the output's file.
fn open_scan(scan_path: Path?, lines_path: Path?) -> Scan {
  claim if succeeds { refuse_to_overwrite(_, lines_path) returned _ }

  stat = stat_of(scan_path, "/dev/stdin")
  refuse_to_overwrite(stat, lines_path)
  if scan_path is some(path) {
    if stat?.kind == :file {
      file = io.open(path)
      as_opened = Version.of(file)
      if sound_raw_header(file) is some(header) {
        return :on_disk(RawFile { file, header, as_opened })
      }

      return :in_memory(read_whole(file))
    }

    return :in_memory(pbm.decode(io.reader(path).read_all()))
  }

  redirected = io.open_stdin() else return :in_memory(read_stdin_as_stream())
  refuse_to_overwrite(redirected.stat(), lines_path)  // A system may have no /dev/stdin.
  :in_memory(read_whole(redirected))
}

fn Scan.into_image(take self) -> Bitmap {
  match take self {
    :on_disk(raw) => {
      header = raw.header
      end = header.size + header.height * bitmap.row_bytes(header.width)
      rows = read_part(raw.file, header.size, end)
      refuse_if_changed(raw.file, raw.as_opened)
      Bitmap.of_rows(header.width, header.height, rows)
    }
    :in_memory(image) => image
  }
}

// With no path, this writes to standard output. A file is replaced whole or not at all.
fn write_image(path: Path?, image: Bitmap) {
  io.save_or_print(path, add => {
    add(pbm.raw_header(image.width, image.height))
    add(image.rows)
  }) catch cause {
    fail WriteFailed { cause }
  }
}

fn write_drawing(path: Path?, drawing: Str) {
  io.save_or_print(path, add => add(drawing)) catch cause { fail WriteFailed { cause } }
}

fn warn_of(losses: [Loss]) {
  // No warning is dropped, unless its reader has had enough, as `head` does.
  claim if succeeds {
    every Stderr.write(_) returned outcome { outcome is :done | :failed(:closed) }
  }

  for some_losses in losses.chunks(256) {
    text = some_losses.map(loss => "centerline: warning: {loss.message()}\n").join("")
    if Stderr.write(text) is :failed(reason) and reason != :closed { fail WarningsLost {} }
  }
}

fn thin_plainly(scan: Bitmap) -> Outcome {
  thinned = plain.thin(scan)
  Outcome { losses: plain_losses.find(scan, thinned), lines: thinned.lines }
}

// Thins from file to file, without holding either image. Returns false if that can't be done,
// having changed and said nothing. The general way then copes with whatever it was, or reports it.
fn try_streaming(scan: RawFile, path: Path) -> Bool {
  // Only a finished draft replaces the output, and only once its losses have been reported.
  claim before draft.Draft.commit(_) {
    any thinning.stream returned losses { warn_of(losses) returned _ }
  }

  claim before draft.Draft.commit(_) { refuse_if_changed(_, scan.as_opened) returned _ }
  claim if succeeds and result { draft.Draft.commit returned _ }

  lines = draft.begin(path) else return false
  header = scan.header
  losses = {
    found = thinning.stream(
      header.width,
      header.height,
      thinning.pace_for(header.width, header.height),
      pbm.raw_header(header.width, header.height),
      read: (at, edit into) => read_exactly(scan.file, header.size + at, edit into),
      write: (at, bytes) => lines.file.write_at(at, bytes),
      sync: () => lines.sync_so_far(),
    )

    refuse_if_changed(scan.file, scan.as_opened)
    found
  } catch _ {
    lines.abandon()
    return false
  }

  warn_of(losses) catch lost {
    lines.abandon()
    fail lost
  }

  lines.commit() catch cause { fail WriteFailed { cause } }
  true
}

fn thin_file(scan_path: Path?, lines_path: Path?, options: ThinOptions) {
  // Nothing is written until the scan has been checked, and then only to the path that it was
  // compared with.
  claim before draft.begin(path) {
    open_scan(scan_path, lines_path) returned _ and lines_path == path
  }

  claim before write_image(path, _) {
    open_scan(scan_path, lines_path) returned _ and lines_path == path
  }

  claim never uses files except [files.read, try_streaming, write_image]

  scan = open_scan(scan_path, lines_path)
  if not options.plain and scan is :on_disk(raw) and lines_path is some(path) {
    if try_streaming(raw, path) { return }
  }

  image = scan.into_image()
  thinned = if options.plain { thin_plainly(image) } else { thinning.thin(image) }
  warn_of(thinned.losses)
  write_image(lines_path, thinned.lines)
}

fn trace_file(scan_path: Path?, drawing_path: Path?, options: TraceOptions) {
  // Nothing is written until the scan has been checked, and then only to the path that it was
  // compared with.
  claim before write_drawing(path, _) {
    open_scan(scan_path, drawing_path) returned _ and drawing_path == path
  }

  // The losses have been reported by then. Tracing finds the erased patches, since thinning only
  // sees those of the filled scan.
  claim before write_drawing(_, _) {
    any thinning.thin returned outcome { warn_of(outcome.worn_diagonals()) returned _ }
  }

  claim before write_drawing(_, _) {
    any tracing.sparing_pinholes returned found {
      warn_of(found.erased) returned _ and warn_of(found.gaps) returned _
    }
  }

  // The cuts are kept to the ink of the scan as it was read, with its pinholes.
  claim before tracing.sparing_pinholes(original, _, _, _) { Scan.into_image returned original }

  claim never uses files except [files.read, write_drawing]

  scan = open_scan(scan_path, drawing_path).into_image()
  filled = pinholes.fill(scan, options.pinholes)
  thinned = thinning.thin(filled)
  traced = tracing.sparing_pinholes(scan, filled, thinned.lines, options.tolerance)
  warn_of(traced.erased)
  warn_of(thinned.worn_diagonals())
  warn_of(traced.gaps)
  write_drawing(drawing_path, svg.drawing(traced.cuts, scan.width, scan.height, options.dpi))
}

fn run_trial(sheet_path: Path?, lines_path: Path?) {
  sheet = lettering.sheet()
  if sheet_path is some(path) {
    write_image(path, sheet)
    if lines_path is not none { refuse_to_overwrite(io.stat(path), lines_path) }
  }

  start = Clock.monotonic()
  thinned = thinning.thin(sheet)
  elapsed = Clock.monotonic() - start
  warn_of(thinned.losses)
  if lines_path is some(path) { write_image(path, thinned.lines) }

  (before, after) = (sheet.ink_count().with_commas(), thinned.lines.ink_count().with_commas())
  io.print_error("Drew a sheet of {sheet.width} by {sheet.height} pixels, with {before} of ink.")
  io.print_error("Thinned it to {after} in {elapsed.ms()} ms.")
}

fn run(command: Command) {
  // Anything that's done with a scan can end in a message, so this is checked before all else.
  claim before thin_file(scan, _, _) { refuse_to_log_to(scan) returned _ }
  claim before trace_file(scan, _, _) { refuse_to_log_to(scan) returned _ }

  match command {
    :thin(scan, lines, options) => {
      scan_path = scan.path()
      refuse_to_log_to(scan_path)
      thin_file(scan_path, lines.path(), options)
    }
    :trace(scan, drawing, options) => {
      scan_path = scan.path()
      refuse_to_log_to(scan_path)
      trace_file(scan_path, drawing.path(), options)
    }
    :trial(options) => run_trial(options.sheet?.path(), options.lines?.path())
  }
}

fn main() -> u8 {
  command = cli.read<Command>("centerline") catch e { return cli.report(e) }
  run(command) catch failure {
    return match failure {
      pbm.Problem(problem) => io.report(1, "centerline: {problem.message}")
      WouldOverwrite(_) => io.report(2, "centerline: the lines would overwrite the original")
      WouldLogToScan(_) => 2  // A message would land in the scan.
      io.Error(cause) => io.report(2, "centerline: {cause}")
      WriteFailed(write) => io.report(3, "centerline: couldn't write the image: {write.cause}")
      WarningsLost(_) => io.report(3, "centerline: couldn't write the warnings")
    }
  }

  0
}
