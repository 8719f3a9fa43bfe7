// Saves a file whose parts several cores write, each at its own offset. As with `io.save`, it's
// written under a hidden name, and gets its own only once it's whole and on the disk.
import io
import system { OpenFile }
import unix

pub type Draft { path: Path, folder: OpenFile, file: OpenFile }

// Returns none unless `out` leads to a regular file or a free name, and a draft can be made there.
// `io.save_or_print` deals with pipes and devices, and says what's wrong with the rest.
pub fn begin(out: Path) -> Draft? {
  path = if Disk.save_target(out) is :other(target) { system.any_path(target) } else { out }
  match FileInfo.stat(:path(path), false) {
    :ok(details) if details.kind is :file => {}
    :failed(:missing) => {}
    else => return none
  }

  if path.display().ends_with("/") { return none }
  name = try path.name()
  :ok(folder) = Disk.open_to_change(:path(path)) else return none
  :ok(file) = Disk.draft(folder, name.bytes, :writable, none) else return none
  Draft { path, folder, file }
}

// Says whether the file that `path` leads to has a draft's name. An open file may have none.
pub fn is_draft(path: Path) -> Bool {
  real = io.real_path(path) catch io.Error { reason: :missing, .. } { return false }
  real.ends_with(".saving~")
}

// Writes to space that's already allocated are quicker. Where none can be, they go ahead anyway,
// and fail if the disk is full.
pub fn Draft.reserve(self, size: Size) { _ = Disk.reserve(@file, 0, size) }

pub fn Draft.write_at(self, at: Size, bytes: [u8]) {
  @file.write_at(at, bytes) catch reason { fail io.error(@path, reason) }
}

// A signal ends the wait, however slow the disk is.
pub fn Draft.sync(self) {
  match Disk.sync_yielding(@file, false) {
    :done => {}
    :failed(reason) => fail io.error(@path, reason)
    :canceled => fail io.error(@path, :canceled)
    else => fail io.error(@path, :other)
  }
}

// Calls `fill`, and then gives the draft its name for good. If that fails, the draft is removed.
// It sets `is_replaced` as soon as the draft has its name, since a failure may still follow.
pub fn Draft.save<E>(self, edit is_replaced: Bool, fill: fn() fails E | io.Error) {
  // A draft only gets its name after it's been filled without a failure, and synced.
  claim before Disk.publish(_, _, _) { call_fill returned _ and Draft.sync returned _ }
  claim if succeeds { Disk.publish returned :done and io.sync_parent returned _ }

  // Whatever goes wrong, it tries to leave no draft behind.
  claim Disk.publish returned :done or Disk.unlink called

  // However the save ends, its caller knows if the rename was made.
  claim if Disk.publish returned :done { is_replaced }
  claim Disk.publish called or is_replaced == old is_replaced

  {
    call_fill(fill)
    @sync()
    own = FileInfo.stat_of(@file)
    outcome = Disk.publish(@file, false, false)

    // A rename that reports a failure may still have been made, as on a network's disk.
    is_replaced = outcome is :done or (own is :ok(draft) and is_at(draft, @path))
    match outcome {
      :done => {}
      :failed(reason) => fail io.error(@path, reason)
      :timed_out => fail io.error(@path, :busy)
      :canceled => fail io.error(@path, :canceled)
      else => fail io.error(@path, :other)
    }
  } catch failure {
    _ = as_cleanup(() => Disk.unlink(@file))
    _ = Disk.close(@file)  // If it were just dropped, a failed sync would be reported twice.
    fail failure
  }

  io.sync_parent(@path)
}

fn is_at(file: unix.Metadata, path: Path) -> Bool {
  FileInfo.stat(:path(path), false) is :ok(named) and named.is_same_file(file)
}

// A claim can't name a parameter's calls, but it can name this function's.
fn call_fill<E>(fill: fn() fails E | io.Error) { fill() }
