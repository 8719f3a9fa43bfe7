import file_details
import system { FakeDisk }

// Each OUT, and the file that it saves. The long ones differ only where a hidden name is cut off.
const long = "x".repeat(250)

const outs: List<(Text, Text)> = [
  ("out", "out"),
  ("link", "out"),
  ("out-2", "out-2"),
  ("out.raw", "out.raw"),
  ("{long}a", "{long}a"),
  ("{long}b", "{long}b"),
]

const bystanders: List<Text> = [".out.saving~", ".out.mine.saving~", ".out.mine-2.saving~", "out~"]

type Step = begins(u8) | is_killed(u8) | finishes(u8)
data Leftover { target: Text, name: Text }
type Run { draft: Draft, leftover: Leftover }

fn name_of(draft: Draft) -> Text {
  :ok(path) = FileInfo.real_path_of(draft.file) else panic("a draft has been removed")
  path.cut_last('/').1 else panic("a real path has a slash")
}

test "a new draft removes all that dead runs to its OUT have left, and no other file" (
  steps: List<Step>,
) with Fs, Disk, FileInfo, FileControl = FakeDisk.new() {
  file_details.make_symlink("out", "link")
  var kept = Set.of(bystanders + ["link"]), going = List<Run>(), dead = List<Leftover>()
  for name in bystanders { io.save("./{name}", "mine") }

  // Several runs overlap from the start, so that some have later hidden names.
  overlapping: List<Step> = [:begins(0), :begins(1), :begins(0), :begins(4), :begins(4)]
  for step in overlapping + steps.first_items(30) {
    match step {
      :begins(choice) => {
        (out, target) = outs[choice % outs.size]
        draft = begin(follow_links(system.any_path(out))) else panic("the name can be saved")
        dead.retain(leftover => leftover.target != target)
        leftover = Leftover { target, name: name_of(draft) }
        going.push(Run { draft, leftover })
      }
      _ if going.is_empty() => {}
      :is_killed(choice) => dead.push(going.remove(choice % going.size).leftover)
      :finishes(choice) => {
        run = going.remove(choice % going.size)
        var is_replaced = false
        run.draft.save(edit is_replaced, () => run.draft.write_at(0, "film"))
        kept.add(run.leftover.target)
      }
    }

    hidden = going.map(run => run.leftover.name) + dead.map(leftover => leftover.name)
    expect io.list_names(".") == (kept.keys() + hidden).sorted()
  }
}
