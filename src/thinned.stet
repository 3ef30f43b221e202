// What both versions of thinning return.
import ./bitmap { Bitmap }

pub data Thinned {
  lines: Bitmap,
  tips: Bitmap,  // the pixels that had only two ink neighbors when they were removed
}
