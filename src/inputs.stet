// Keeps a run from writing to, or removing, a file that it reads.
import cli
import io
import ./drafts
import ./options { Options }
import ./refusals { Input, Refusal }

fn files_of(options: Options, input: Input) -> List<cli.File> {
  match input {
    :scan => [options.scan]
    :cuts => options.cuts
  }
}

// Only a regular file can be harmed, so a device or a pipe is passed over.
fn find_input<E>(options: Options, matches: fn(Path) -> Bool fails E) -> Input? {
  Input.all.first_where(input => files_of(options, input).any(file => {
    // An input that can't be looked at is refused when it's read.
    stat = (io.stat(file.path()) catch _ { none }) else return false
    stat.kind is :file and matches(file.path())
  }))
}

fn input_at(options: Options, path: Path) -> Input? {
  find_input(options, input => io.is_same_file(input, path))
}

// A stream leads to an input after `>> SCAN` or `2>> SCAN`.
pub fn refuse_to_overwrite(options: Options) {
  // This comes first, since any other refusal would be printed there.
  if input_at(options, "/dev/stderr") is not none { fail Refusal.reports_to_input }
  if input_at(options, "/dev/stdout") is some(input) { fail Refusal.prints_to(input) }

  out = options.out.path() else return
  if input_at(options, out) is some(input) { fail Refusal.overwrites(input) }

  // Saving clears away the drafts that earlier runs have left.
  if find_input(options, drafts.is_draft) is some(input) { fail Refusal.removes(input) }
}
