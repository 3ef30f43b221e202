// Takes one cluster from ink to lines and losses. Each core has a workbench, and uses its memory
// again for every cluster, since fresh memory costs about as much as the thinning does.
import ./clusters { Cluster }
import ./inspection { Finding }
import ./patch { Patch, Start, gather, is_whole_cluster, returns_the_lines, scatter }
import ./peeling
import ./probe { Layer }
import ./tile { Tile }
import ./topology { euler_number }

pub type Workbench {
  patch: Patch = Patch(),
  lines: List<Tile> = [],
  spare: List<Tile> = [],  // first the tips, and then the scan
}

// Room that isn't used costs nothing, whereas a list that grows leaves its old memory behind.
const usual_tiles = 4096

pub fn Workbench.new() -> Workbench {
  var bench = Workbench {}
  bench.lines.reserve_exact(usual_tiles)
  bench.spare.reserve_exact(usual_tiles)
  bench
}

// A cluster lacks some ink that touches it. Bands overlap, so that happens if the scan changed
// between the reading of two of them.
pub data TornCluster {}

// Replaces the cluster's ink with its lines, and adds what it lost to `findings`.
pub fn Workbench.thin(edit self, edit cluster: Cluster, edit findings: List<Finding>) {
  claim if succeeds { cluster.is_thinning_of(old cluster) }

  @patch.lay_out(edit cluster)
  gather(cluster, edit @lines)
  if not @patch.is_whole(@lines) { fail TornCluster {} }
  spec (spans, start) = (cluster.spans, Start { shape: @patch.shape(), tiles: @lines })
  proof is_whole_cluster(spans, start)
  euler_before = euler_number(@lines)
  @spare.clear()
  @spare.grow_to(@lines.size, tile.blank)
  peeling.thin(edit @patch, edit @lines, edit @spare)

  trails = inspection.trail_runs(edit @patch, edit @spare)
  has_erased = euler_number(@lines) != euler_before
  gather(cluster, edit @spare)
  scatter(@lines, edit cluster)
  proof returns_the_lines(start.shape, @lines, spans, cluster.spans)
  (scan, lines) = (Layer.of(@patch, @spare), Layer.of(@patch, @lines))
  reported = inspection.find_worn_trails(scan, lines, trails, edit findings)
  inspection.find_lost_arms(@patch, scan, lines, reported, edit findings)
  if has_erased {
    inspection.find_erased(edit @patch, @spare, edit @lines, edit findings)
  }
}
