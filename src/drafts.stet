// Saves a file whose parts several cores write, each at its own offset. As with `io.save`, it's
// written under a hidden name, and gets its own only once it's whole and on the disk.
import io
import system { FsError, OpenFile }

pub type Draft { path: Path, folder: OpenFile, file: OpenFile }

// Returns none unless `path` is a regular file or a free name, and a draft can be made beside it.
// `io.save_or_print` deals with links, pipes and devices, and says what's wrong with the rest.
pub fn begin(path: Path) -> Draft? {
  match FileInfo.stat(:path(path), false) {
    :ok(details) if details.kind is :file => {}
    :failed(:missing) => {}
    else => return none
  }

  if path.display().ends_with("/") { return none }
  name = try path.name()
  :ok(folder) = Disk.open_to_change(:path(path)) else return none
  :ok(file) = Disk.draft(folder, name.bytes, :writable, none) else return none
  Draft { path, folder, file }
}

// Says whether the file that `path` leads to has a draft's name. An open file may have none.
pub fn is_draft(path: Path) -> Bool {
  real = io.real_path(path) catch io.Error { reason: :missing, .. } { return false }
  real.ends_with(".saving~")
}

// Writes to space that's already allocated are quicker. Where none can be, they go ahead anyway,
// and fail if the disk is full.
pub fn Draft.reserve(self, size: Size) { _ = Disk.reserve(@file, 0, size) }

pub fn Draft.write_at(self, at: Size, bytes: [u8]) {
  @file.write_at(at, bytes) catch reason { fail io.error(@path, reason) }
}

pub fn Draft.sync(self) {
  @file.sync() catch reason { fail io.error(@path, reason) }
}

// Calls `fill`, and then gives the draft its name for good. If that fails, the draft is removed.
pub fn Draft.save<E>(self, fill: fn() fails E | io.Error) {
  // A draft only gets its name after it's been filled without a failure, and synced.
  claim before Disk.publish(_, _, _) { call_fill returned _ and Draft.sync returned _ }
  claim if succeeds { Disk.publish returned :done and io.sync_parent returned _ }

  // Whatever goes wrong, it tries to leave no draft behind.
  claim Disk.publish returned :done or Disk.unlink called

  {
    call_fill(fill)
    @sync()
    match Disk.publish(@file, false, false) {
      :done => {}
      :failed(reason) => fail io.error(@path, reason)
      :timed_out => fail io.error(@path, :busy)
      :canceled => fail io.error(@path, :canceled)
      else => fail io.error(@path, :other)
    }
  } catch failure {
    _ = as_cleanup(() => Disk.unlink(@file))
    fail failure
  }

  io.sync_parent(@path)
}

// A claim can't name a parameter's calls, but it can name this function's.
fn call_fill<E>(fill: fn() fails E | io.Error) { fill() }
