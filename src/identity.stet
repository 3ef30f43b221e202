// Says which file a run's scan, output or log is, whatever link or redirection leads to it.
import io

// With no path, the scan is standard input.
pub fn of_scan(scan_path: Path?) -> io.Stat? {
  if scan_path is some(path) { io.stat(path) } else { file_behind("/dev/stdin") }
}

// With no path, the output is standard output.
pub fn of_output(output_path: Path?) -> io.Stat? {
  if output_path is some(path) { io.stat(path) } else { file_behind("/dev/stdout") }
}

pub fn of_log() -> io.Stat? { file_behind("/dev/stderr") }

// The file that a standard stream is redirected to or from. A terminal or a socket doesn't count,
// since it can be both streams without any harm.
fn file_behind(stream: Path) -> io.Stat? {
  stat = try io.stat(stream)
  if stat.kind == :file { stat } else { none }
}
