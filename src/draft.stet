// Replaces a file whole or not at all, by the same steps as `io.save`: write a hidden draft, sync
// it, rename it and sync the folder. The difference is that every core can use the draft's file.
import io
import system { Disk, OpenFile }
import unix { FileInfo }

pub type Draft {
  pub readonly file: io.File,
  folder: OpenFile,  // has to stay open for as long as the draft does
  path: Path,
}

// Returns none unless the path is free or names a plain file that may be replaced.
// `io.save_or_print` knows what to do with anything else, or what to say about it.
pub fn begin(path: Path) -> Draft? {
  name = try path.name()
  if path.display().ends_with("/") { return none }
  stat = io.stat_no_follow(path) catch _ { return none }
  if stat is some(existing) and existing.kind != :file { return none }
  :ok(folder) = FileInfo.open_parent(path, :manage) else return none
  :ok(handle) = Disk.draft(folder, name.bytes, :writable, none) else return none
  Draft { file: io.File.of(handle, path.display()), folder, path }
}

// Unlike `file.sync()`, this never starts a thread to wait for the disk.
pub fn Draft.sync_so_far(self) {
  if Disk.sync(@file.handle, false) is :failed(reason) { fail @file.error(reason) }
}

pub fn Draft.abandon(self) { _ = Disk.unlink(@file.handle) }

// Puts the draft in the file's place, durably, or else removes it.
pub fn Draft.commit(self) {
  {
    @file.sync()
    match Disk.publish(@file.handle, false, false) {
      :done => {}
      :failed(reason) => fail @file.error(reason)
      :timed_out => fail @file.error(:busy)
      :canceled => fail @file.error(:canceled)
      else => fail @file.error(:other)
    }
  } catch e {
    @abandon()
    fail e
  }

  io.sync_parent(@path)
}
