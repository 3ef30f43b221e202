// Thins from file to file, without holding either image.
import ./draft
import ./input { RawFile }
import ./output { WriteFailed, warn_of }
import ./pbm
import ./thinning

// Returns false if that can't be done, having changed and said nothing. The general way then copes
// with whatever it was, or reports it.
pub fn try_to_thin(scan: RawFile, path: Path) -> Bool {
  // Only a finished draft replaces the output, and only once its losses have been reported.
  claim before draft.Draft.commit(_) {
    any thinning.stream returned losses { warn_of(losses) returned _ }
  }

  claim before draft.Draft.commit(_) { input.refuse_if_changed(_, scan.as_opened) returned _ }
  claim if succeeds and result { draft.Draft.commit returned _ }

  lines = draft.begin(path) else return false
  header = scan.header
  losses = {
    found = thinning.stream(
      header.width,
      header.height,
      thinning.pace_for(header.width, header.height),
      pbm.raw_header(header.width, header.height),
      read: (at, edit into) => scan.read(at, edit into),
      write: (at, bytes) => lines.file.write_at(at, bytes),
      sync: () => lines.sync_so_far(),
    )

    scan.check_unchanged()
    found
  } catch _ {
    lines.abandon()
    return false
  }

  warn_of(losses) catch lost {
    lines.abandon()
    fail lost
  }

  lines.commit() catch cause { fail WriteFailed { cause } }
  true
}
