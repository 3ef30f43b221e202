// Reads a scan from a file, a pipe or standard input, and refuses one that changes meanwhile.
import file_details
import io
import system { Disk, FileTime }
import ./bitmap { Bitmap }
import ./identity
import ./pbm

// A scan that has been found, but not read. `stat` says which file it is, if that can be told.
pub type Source { pub readonly stat: io.Stat?, way: Way }

type Way =
  | named_file(Path)
  | named_stream(Path)  // a pipe, or anything else that isn't a file
  | redirected(io.File)
  | stdin_stream  // This may still be a file: one that's open for writing too, or is partly read.

// With no path, the scan is standard input.
pub fn find(scan_path: Path?) -> Source {
  stat = identity.of_scan(scan_path)
  if scan_path is some(path) {
    way: Way = if stat?.kind == :file { :named_file(path) } else { :named_stream(path) }
    return Source { stat, way }
  }

  file = io.open_stdin() else return Source { stat, way: :stdin_stream }
  Source { stat: stat else file.stat(), way: :redirected(file) }  // There may be no /dev/stdin.
}

// A raw file is read as it's needed. Any other scan is read whole.
pub type Scan = on_disk(RawFile) | in_memory(Bitmap)

pub type RawFile {
  file: io.File,
  pub readonly header: pbm.Header,
  pub readonly as_opened: Version?,
}

pub fn Source.open(take self) -> Scan {
  match take @way {
    :named_file(path) => open_file(io.open(path))
    :named_stream(path) => :in_memory(pbm.decode(io.reader(path).read_all()))
    :redirected(file) => :in_memory(read_whole(:file(file)))
    :stdin_stream => :in_memory(read_whole(:stdin))
  }
}

fn open_file(take file: io.File) -> Scan {
  as_opened = Handle.file(file).version()
  header = sound_raw_header(file) else return :in_memory(read_whole(:file(file)))
  :on_disk(RawFile { file, header, as_opened })
}

pub fn Scan.into_image(take self) -> Bitmap {
  match take self {
    :on_disk(raw) => {
      header = raw.header
      end = header.size + header.height * bitmap.row_bytes(header.width)
      rows = read_part(raw.file, header.size, end)
      raw.check_unchanged()
      Bitmap.of_rows(header.width, header.height, rows)
    }
    :in_memory(image) => image
  }
}

// Fills a buffer from this offset in the rows. Call `check_unchanged` after the last read.
pub fn RawFile.read(self, at: Size, edit into: [u8]) {
  read_exactly(@file, @header.size + at, edit into)
}

pub fn RawFile.check_unchanged(self) {
  claim if succeeds { refuse_if_changed(_, @as_opened) returned _ }

  refuse_if_changed(:file(@file), @as_opened)
}

// What a scan is being read through.
type Handle = file(read io.File) | stdin

// A writer can put `modified` back, as `cp -p` does, but only the system sets `changed`.
pub data Version { size: Int, modified: FileTime, changed: FileTime }

// Standard input has none unless it's redirected from a file.
fn Handle.version(self) -> Version? {
  details = match self {
    :file(file) => file_details.metadata_of(file)
    :stdin => {
      behind = try file_details.metadata("/dev/stdin", follow: true)
      if behind.kind != :file { return none }
      behind
    }
  }

  Version { size: details.size, modified: details.modified, changed: details.changed }
}

// What's read from a file as it's being rewritten may be parts of two scans.
fn refuse_if_changed(handle: Handle, as_opened: Version?) {
  if handle.version() == as_opened { return }
  match handle {
    :file(file) => fail file.error(:busy)
    :stdin => fail io.Error { path: "standard input", reason: :busy }
  }
}

fn read_whole(handle: Handle) -> Bitmap {
  as_opened = handle.version()
  bytes = if handle is :file(file) { file.read_all() } else { io.read_stdin() }
  refuse_if_changed(handle, as_opened)
  pbm.decode(bytes)
}

// A file with a longer header than this, or more after its pixels, is read whole.
const peek_bytes = 4096

fn read_exactly(file: io.File, at: Size, edit into: [u8]) {
  // Unlike `file.read_at`, this doesn't pass a read that misses the cache to another thread.
  var filled: Size = 0
  while filled < into.size {
    match Disk.read_at(file.handle, at + filled, edit into[filled..]) {
      :ok(0) => fail file.error(:busy)  // The file has just been cut short.
      :ok(count) => filled += count
      :failed(reason) => fail file.error(reason)
    }
  }
}

fn read_part(file: io.File, from: Size, to: Size) -> List<u8> {
  var bytes = List.filled(to - from, u8(0))
  read_exactly(file, from, edit bytes)
  bytes
}

// Returns the header of a raw file that's sure to be sound, without reading its pixels.
fn sound_raw_header(file: io.File) -> pbm.Header? {
  // The file has all of its pixels, and what follows those was read to the end and is whitespace.
  claim if succeeds and result is some(sound) {
    any read_part(_, from, to) returned ending {
      from == sound.full_size() <= to and pbm.is_blank(ending) and io.File.size(file) returned to
    }
  }

  size = file.size()
  header = pbm.header(read_part(file, 0, min(size, peek_bytes))) catch pbm.Problem(_) {
    return none
  }

  if not header.is_raw { return none }
  end = header.raw_end(size)
  if size - end > peek_bytes { return none }
  pbm.check_ending(read_part(file, end, size))
  header
}
