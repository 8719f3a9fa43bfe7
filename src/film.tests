import random
import sim
import system { FakeDisk }
import ./drafts
import ./frames { Depth, Format }
import ./model
import ./samples
import ./scans

type Few = Int where 1 <= it <= 4

const plain_settings = Settings { radius: 1, marks: samples.marks_of(), cut_threshold: 100, top: 0 }
const pair = Format { width: 2, height: 1, depth: 8 }

// The film that's in the file "in", for one worker.
fn film_of(format: Format, take settings: Settings = plain_settings) -> Film {
  Film {
    scan: scans.open("in", format),
    settings,
    worker_count: 1,
    sizes: sizes.for_format(format),
  }
}

fn Film.save(self, edit is_replaced: Bool) {
  draft = drafts.begin("out") else fail Unfinished {}
  _ = draft.save(edit is_replaced, () => @steady_to_draft(draft))
}

// Bands of rows, of which some are clipped to black or white.
fn banded_picture(edit rng: random.Rng, format: Format) -> List<Int> {
  var levels = List<Int>()
  while levels.size < format.pixel_count() {
    size = format.width * (1 + rng.below(8))
    match rng.below(4) {
      0 => levels.grow_by(size, 0)
      1 => levels.grow_by(size, format.level_count() - 1)
      else => levels.extend(samples.random_levels(edit rng, format.depth, size))
    }
  }

  copy levels[..format.pixel_count()]
}

test "however the work is divided, each frame keeps its order and meets its target" (
  seed: Int,
  depth: Depth,
  length: Few,
  worker_count: Few,
  is_drafted: Bool,
  has_black: Bool,
) with Fs, Disk, FileInfo, FileControl = FakeDisk.new() {
  set_time_limit(120s)
  var rng = random.new(seed), pictures = List<List<Int>>()
  format = Format { width: 1 + rng.below(70), height: 1 + rng.below(24), depth }
  for _ in 0..length { pictures.push(banded_picture(edit rng, format)) }
  io.save("in", samples.encode(depth, pictures.join([])))

  (radius, cut) = ([1, 2, 65_535][rng.below(3)], rng.below(length))
  marked = if rng.below(2) == 0 { model.Marks {} } else { samples.random_marks(edit rng, length) }
  black = if has_black { samples.random_black(edit rng, depth, pictures[0]) } else { none }
  settings = Settings {
    radius,
    black,
    marks: samples.marks_of([cut], marked),
    cut_threshold: 100,
    top: 0,
  }

  var film = film_of(format, settings), is_replaced = false
  (film.worker_count, film.sizes) = (worker_count, samples.random_sizes(edit rng, format))
  if is_drafted { film.save(edit is_replaced) } else { _ = film.steady_in_order("out") }

  out = samples.decode(depth, io.read("out"))
  expect out.size == length * format.pixel_count()
  for number, before in pictures {
    after = out[number * before.size..][..before.size]
    blend = model.target(pictures, number, radius, [cut], marked)
    target = model.restore_blacks(before.sorted(), blend, black)
    expect model.keeps_order(before, after)
    expect after.sorted() == target
    expect after == before or not marked.held.has(number)
    expect after == model.deal(before, format.width, target)
    expect after == model.restore_blacks(before, model.deal(before, format.width, blend), black)
  }
}

test "a scan that changes after its survey is noticed, whether or not its tally was kept"
    with Fs, Disk, FileInfo, FileControl = FakeDisk.new(), Tables = Spares {} {
  io.save("in", [1, 2, 3, 4])
  film = film_of(pair)
  :surveyed(histogram, _, kept) = film.survey_ahead(1) else panic("the scan is sound")
  var plan_input = copy kept
  if each(false, true) { plan_input.tally = none }
  neighbors: List<window.Neighbor> = [window.Neighbor { histogram, follows_cut: false }]

  writer = io.open_to_write("in")
  if each(false, true) { writer.resize(3) } else { writer.write_at(3, [9]) }
  expect correct(film, Turn { number: 1, plan_input, neighbors, center: 0 }) fails Problem.changed(
    1
  )
}

test "a frame that's cut short, or has changed when it's counted again, is refused at once"
    with Fs, Disk, FileInfo, FileControl = FakeDisk.new(), Tables = Spares {} {
  io.save("in", [1, 2, 3, 4])
  film = film_of(pair)
  reading = copy film.survey(0).reading
  writer = io.open_to_write("in")
  writer.write_at(0, [9])
  writer.resize(3)
  expect film.count_again(0, reading) fails Problem.changed(0)
  expect film.survey(1) fails Problem.changed(1)
}

test "a film isn't whole until its last frame is written" {
  with Work = Schedule.new(plain_settings, 2, 1) {
    for frame in [1, 0] {
      expect fail_unless_whole() fails Unfinished {}
      Work.add_written(corrections.Correction { frame, total: 0, net: 0, peak: 0 })
    }

    expect fail_unless_whole() succeeds
  }
}

fn correct(film: Film, take turn: Turn) {
  planned = film.plan(turn)
  with Work = film.schedule() {
    film.carry_out(planned, (_, _) => panic("nothing of a changed strip is written"))
  }
}

test "a tally is only kept if the radius leaves room for its carries as well as its table"
    with Fs, Disk, FileInfo, FileControl = FakeDisk.new(), Tables = Spares {} {
  io.save("in", List.filled(64 * 48, u8(0)))
  var film = film_of(Format { width: 64, height: 48, depth: 8 })
  film.sizes.bucket_bits = 0

  // The table has a byte for each level. The count of black pixels wraps around 12 times, and the
  // list of those carries has room for 16.
  widest = (16 << 20) / (256 + 16 * 4)
  radius = each(0, widest, widest + 1)
  film.settings.radius = radius
  :surveyed(_, _, kept) = film.survey_ahead(0) else panic("the scan is sound")
  expect (kept.tally is not none) == (radius <= widest)
}

fn save_with_syncs(edit is_replaced: Bool) {
  var film = film_of(pair)
  (film.worker_count, film.sizes.frames_per_sync) = (3, 1)
  film.save(edit is_replaced)
}

test "with several workers and a sync after each frame, a save that succeeds lasts"
    with Fs, Disk, FileInfo, FileControl = FakeDisk.new() {
  io.save("in", [10, 50, 30, 70, 10, 50, 30, 70])
  io.save("out", "old")
  var is_saved = false, is_replaced = false
  simulate(() => {
    save_with_syncs(edit is_replaced) catch _ { return }
    is_saved = true
  })

  expect is_replaced == (io.read("out") != "old".bytes)
  Disk.restart(Sim.below(9))
  out = io.read("out")
  expect out == [17, 57, 20, 60, 20, 60, 23, 63] or (out == "old".bytes and not is_saved)
}
