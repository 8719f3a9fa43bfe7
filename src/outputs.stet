// Works out what kind of thing OUT is, and where the report can go.
import io
import ./drafts

pub type Kind =
  | replaceable(Path)  // A regular file or a free name, at this path once links are followed.
  | in_place           // A file that a draft can't replace, as when OUT is /dev/fd/3.
  | stream             // Anything else, such as `-`, a pipe or a device.

pub type ReportPlace = stdout | stderr | nowhere

// `path` is OUT as it was given, or none for `-`.
pub data Output { path: Path?, kind: Kind, report_place: ReportPlace }

// This has to be asked before OUT is replaced, since standard output may lead to the old file.
pub fn examine(out: Path?) -> Output {
  report_place = place_for_report(out)
  Output { path: out, kind: kind_of(out), report_place }
}

fn kind_of(out: Path?) -> Kind {
  path = out else return :stream
  if io.stat(path) is some(stat) and stat.kind is not :file { return :stream }

  target = drafts.follow_links(path)
  match FileInfo.stat(:path(target), false) {
    :ok(details) if details.kind is :file => :replaceable(target)
    :failed(:missing) => :replaceable(target)
    else => :in_place
  }
}

// The report mustn't end up among the frames, except on a terminal, which keeps no film.
fn place_for_report(out: Path?) -> ReportPlace {
  if out is some(path) and not io.is_same_file(path, "/dev/stdout") { return :stdout }
  are_joined = io.is_same_file("/dev/stdout", "/dev/stderr")
  if are_joined and not Terminal.is_terminal(:error) { :nowhere } else { :stderr }
}
