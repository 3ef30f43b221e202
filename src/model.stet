// What thinning means, for the proofs. The plain version and the fast one are each proved to leave
// just the pixels that survive here. None of this is built into the program.
import ./bitmap { Bitmap, bit_at }
import ./plain { Ring }

part proofs/model

// Whether a pixel is still ink after this many passes. The sheet goes on forever, as blank paper.
pub spec fn ink_after(scan: Bitmap, passes: Int, x: Int, y: Int) -> Bool {
  opaque

  decreases (max(passes, 0), 0)

  if passes <= 0 { return scan.is_inked(x, y) }
  ink_after(scan, passes - 1, x, y)
    and not is_removed(ring_after(scan, passes - 1, x, y), passes % 2 == 1)
}

pub spec fn ring_after(scan: Bitmap, passes: Int, x: Int, y: Int) -> Ring {
  decreases (max(passes, 0), 1)

  [
    ink_after(scan, passes, x, y - 1),
    ink_after(scan, passes, x + 1, y - 1),
    ink_after(scan, passes, x + 1, y),
    ink_after(scan, passes, x + 1, y + 1),
    ink_after(scan, passes, x, y + 1),
    ink_after(scan, passes, x - 1, y + 1),
    ink_after(scan, passes, x - 1, y),
    ink_after(scan, passes, x - 1, y - 1),
  ]
}

// The paper's rule, which few proofs need to look inside.
pub spec fn is_removed(ring: Ring, is_first_pass: Bool) -> Bool {
  opaque

  plain.is_removed(ring, is_first_pass)
}

pub spec data Passes { count: Int }

// A pixel is on the center lines if no pass ever removes it.
pub spec fn survives(scan: Bitmap, x: Int, y: Int) -> Bool {
  opaque

  every passes: Passes { ink_after(scan, passes.count, x, y) }
}

pub spec fn is_thinning(scan: Bitmap, lines: Bitmap) -> Bool {
  lines.width == scan.width
    and lines.height == scan.height
    and every x in 0..scan.width, y in 0..scan.height {
      lines.is_inked(x, y) == survives(scan, x, y)
    }
}

// A scan to thin, and what its lines' file has to begin with.
pub spec data Goal { scan: Bitmap, header: List<u8> }

pub spec fn Goal.is_for(self, width: Int, height: Int, header: [u8]) -> Bool {
  @scan.width == width and @scan.height == height and @header == header
}

pub spec fn Goal.row_bytes(self) -> Int { @scan.width.ceil_div(8) }

// Whether a file has the header, and then the center lines in rows as raw PBM has them, and no
// more. The bits that pad a row are blank, since nothing survives outside the scan.
pub spec fn Goal.is_met_by(self, file: [u8]) -> Bool {
  file.size == @header.size + @scan.height * @row_bytes()
    and @header.is_prefix_of(file)
    and every x in 0..8 * @row_bytes(), y in 0..@scan.height {
      bit_at(file, 8 * (@header.size + y * @row_bytes()) + x) == survives(@scan, x, y)
    }
}

// Thinning never puts ink where the scan had none.
pub proof fn adds_no_ink(scan: Bitmap, x: Int, y: Int) {
  claim if survives(scan, x, y) { scan.is_inked(x, y) }
}

// So nor does the file that's written, in a pixel or in the bits that pad a row.
pub proof fn file_has_no_new_ink(goal: Goal, file: [u8]) {
  require goal.is_met_by(file)
  claim every x in 0..8 * goal.row_bytes(), y in 0..goal.scan.height {
    if bit_at(file, 8 * (goal.header.size + y * goal.row_bytes()) + x) { goal.scan.is_inked(x, y) }
  }
}

// Running the result through again changes nothing.
pub proof fn second_run_changes_nothing(scan: Bitmap, lines: Bitmap, again: Bitmap) {
  require is_thinning(scan, lines), is_thinning(lines, again)
  claim every x in 0..scan.width, y in 0..scan.height {
    again.is_inked(x, y) == lines.is_inked(x, y)
  }

  lines_are_settled(scan, lines)
}
