// Saves a file whose parts several cores write, each at its own offset. As with `io.save`, it's
// written under a hidden name, and gets its own only once it's whole and on the disk.
import io
import system { OpenFile }
import unix

const suffix = ".saving~"

// A draft's owner holds a lock on this byte, as for any of std's temporary files.
const in_use_byte = 1 << 62

pub type Draft { path: Path, folder: OpenFile, file: OpenFile }

// The file that saving to `out` would replace or create.
pub fn follow_links(out: Path) -> Path {
  if Disk.save_target(out) is :other(target) { system.any_path(target) } else { out }
}

// `path` has to be a regular file or a free name, and not a link. Returns none if no draft can be
// made there.
//
// It removes the drafts that dead runs have left for the same file, so that their room is free.
pub fn begin(path: Path) -> Draft? {
  if path.display().ends_with("/") { return none }
  name = try path.name()
  :ok(folder) = Disk.open_to_change(:path(path)) else return none
  :ok(file) = Disk.draft(folder, name.bytes, :writable, none) else return none
  draft = Draft { path, folder, file }
  draft.remove_abandoned()
  draft
}

// `Disk.draft` only removes one whose name it takes. The run goes on if the folder can't be listed.
fn Draft.remove_abandoned(self) {
  :ok(real) = FileInfo.real_path_of(@file) else return
  (above, some(own_name)) = real.cut_last('/') else return
  own = system.raw_name_bytes(own_name)
  stem = stem_of(own) else return
  :ok(listing) = Disk.open(:path(system.any_path("{above}/")), :read, :default) else return

  // The folder may have a file for each frame of a film, so it's read a batch at a time.
  var is_first = true
  while FileInfo.read_names(listing, is_first) is :ok(entries) and not entries.is_empty() {
    is_first = false
    for entry in entries {
      if entry.name != own and stem_of(entry.name) == stem {
        remove_unless_in_use(@folder, entry.name)
      }
    }
  }
}

// One file's drafts are named .NAME.HASH.saving~, .NAME.HASH-2.saving~ and so on. This returns what
// they have in common, or none for another kind of name.
fn stem_of(name: [u8]) -> [u8]? {
  numbered = try name.strip_suffix(suffix)
  (stem, last) = numbered.cut_last('-')
  if last is some(number) and number.parse_digits(10) is not none { stem } else { numbered }
}

expect stem_of(".a-1.9f.saving~") == ".a-1.9f".bytes
expect stem_of(".a-1.9f-12.saving~") == ".a-1.9f".bytes
expect stem_of(".a-1.9f.saving") is none

// While this holds its lock, no run can take the file over, or remove it and reuse its name. The
// lock is shared, since a colleague's draft may only be readable.
fn remove_unless_in_use(folder: OpenFile, name: [u8]) {
  // A file is only removed once it's been locked, and then found to have no other run's lock.
  claim before Disk.is_locked(_, _, _) { Disk.lock(at: in_use_byte, mode: :shared) returned :done }
  claim before FileControl.remove_in(_, _) { Disk.is_locked(at: in_use_byte) returned :unlocked }

  :ok(file) = Disk.open(folder.entry(name), :read, :default) else return
  if Disk.lock(file, in_use_byte, 1, :shared) is :done
      and Disk.is_locked(file, in_use_byte, 1) is :unlocked
      and FileInfo.stat_of(file) is :ok(details)
      and details.kind is :file
      and is_named(details, folder.entry(name)) {
    _ = FileControl.remove_in(folder, name)
  }
}

// Says whether the file that `path` leads to has a draft's name. An open file may have none.
pub fn is_draft(path: Path) -> Bool {
  real = io.real_path(path) catch io.Error { reason: :missing, .. } { return false }
  real.ends_with(suffix)
}

// Writes to space that's already allocated are quicker. Where none can be, they go ahead anyway,
// and fail if the disk is full.
pub fn Draft.reserve(self, size: Size) { _ = Disk.reserve(@file, 0, size) }

pub fn Draft.write_at(self, at: Size, bytes: [u8]) {
  @file.write_at(at, bytes) catch reason { fail io.error(@path, reason) }
}

// A signal ends the wait, however slow the disk is.
pub fn Draft.sync(self) {
  match Disk.sync_yielding(@file, false) {
    :done => {}
    :failed(reason) => fail io.error(@path, reason)
    :canceled => fail io.error(@path, :canceled)
    else => fail io.error(@path, :other)
  }
}

// Calls `fill`, and then gives the draft its name for good. If that fails, the draft is removed.
// It sets `is_replaced` as soon as the draft has its name, since a failure may still follow.
pub fn Draft.save<R, E>(self, edit is_replaced: Bool, fill: fn() -> R fails E | io.Error) -> R {
  // A draft only gets its name after it's been filled without a failure, and synced.
  claim before Disk.publish(_, _, _) { call_fill returned _ and Draft.sync returned _ }
  claim if succeeds { Disk.publish returned :done and io.sync_parent returned _ }

  // Whatever goes wrong, it tries to leave no draft behind.
  claim Disk.publish returned :done or Disk.unlink called

  // However the save ends, its caller knows if the rename was made.
  claim if Disk.publish returned :done { is_replaced }
  claim Disk.publish called or is_replaced == old is_replaced

  filled = {
    value = call_fill(fill)
    @sync()
    own = FileInfo.stat_of(@file)
    outcome = Disk.publish(@file, false, false)

    // A rename that reports a failure may still have been made, as on a network's disk.
    is_replaced = outcome is :done or (own is :ok(draft) and is_named(draft, :path(@path)))
    match outcome {
      :done => {}
      :failed(reason) => fail io.error(@path, reason)
      :timed_out => fail io.error(@path, :busy)
      :canceled => fail io.error(@path, :canceled)
      else => fail io.error(@path, :other)
    }

    value
  } catch failure {
    _ = as_cleanup(() => Disk.unlink(@file))
    _ = Disk.close(@file)  // If it were just dropped, a failed sync would be reported twice.
    fail failure
  }

  io.sync_parent(@path)
  filled
}

// Says whether the name leads to this file, and not by a link.
fn is_named(file: unix.Metadata, name: system.At) -> Bool {
  FileInfo.stat(name, false) is :ok(named) and named.is_same_file(file)
}

// A claim can't name a parameter's calls, but it can name this function's.
fn call_fill<R, E>(fill: fn() -> R fails E | io.Error) -> R { fill() }
