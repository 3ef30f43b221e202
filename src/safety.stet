// Refuses a run that would write into its own scan.
import io
import ./identity
import ./input { Scan, Source }

pub data WouldOverwrite {}
pub data WouldLogToScan {}

// A scan that's neither this output nor standard error. Only `check` can make one.
pub type SafeFiles { scan: Source, pub readonly output: Path? }

pub fn SafeFiles.open_scan(take self) -> Scan { (take @scan).open() }

// A missing path stands for standard input or standard output.
pub fn check(scan_path: Path?, output_path: Path?) -> SafeFiles {
  // Anything that's done with a scan can end in a message, so the log is checked before all else.
  claim before input.find(path) { refuse_to_log_to(path) returned _ }
  claim before refuse_to_overwrite(_, _) { refuse_to_log_to(scan_path) returned _ }
  claim if succeeds {
    refuse_to_log_to(scan_path) returned _
      and refuse_to_overwrite(result.scan.stat, output_path) returned _
      and result.output == output_path
  }

  refuse_to_log_to(scan_path)
  scan = input.find(scan_path)
  refuse_to_overwrite(scan.stat, output_path)
  SafeFiles { scan, output: output_path }
}

pub fn refuse_to_overwrite(scan: io.Stat?, output_path: Path?) {
  (some(original), some(target)) = (scan, identity.of_output(output_path)) else return
  if target.is_same_file(original) { fail WouldOverwrite {} }
}

fn refuse_to_log_to(scan_path: Path?) {
  log = identity.of_log() else return
  scan = identity.of_scan(scan_path) else return
  if log.is_same_file(scan) { fail WouldLogToScan {} }
}
