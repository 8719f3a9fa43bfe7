import random
import ./frames { Format }
import ./samples
import ./sizes
import ./surveys

const format = Format { width: 1, height: 1, depth: 8 }

// Each frame is one pixel. Its level is the frame's number, and 128 more in every other shot.
fn level_of(number: Int, leaps: [Int]) -> Int {
  number + 128 * (leaps.count(leap => leap <= number) % 2)
}

fn survey_of(level: Int) -> Outcome {
  frame = [u8(level)]
  survey = surveys.survey(
    format,
    sizes.for_format(format),
    [],
    (at, edit into) => samples.fetch(frame, at, edit into),
  )

  notes = Notes { reading: survey.reading, tally: none }
  :surveyed(Surveyed {
    histogram: Frozen.of(survey.tally.histogram()),
    layout: survey.layout,
    notes,
  })
}

type Few = Int where 1 <= it <= 5
type Length = Int where 1 <= it <= 20

test "in whatever order jobs end, a turn gets its own neighbors and cuts, and the first problem wins" (
  seed: Int,
  frame_count: Length,
  worker_count: Few,
  reach: Few,
) {
  var rng = random.new(seed), running = List<Job>(), turns = List<Int>(), is_stopped = false
  (radius, first_bad) = (reach - 1, rng.below(2 * frame_count))
  var marks = List<Size>(), leaps = List<Int>(), cuts = List<Cut>()
  for frame in 0..frame_count {
    (is_marked, has_leap) = (rng.below(5) == 0, rng.below(5) == 0)
    if is_marked { marks.push(frame) }
    if has_leap { leaps.push(frame) }
    if 0 < frame < first_bad and (is_marked or has_leap) {
      cuts.push(Cut { frame, kind: if is_marked { :marked } else { :detected } })
    }
  }

  settings = Settings { radius, marked_cuts: Set.of(marks), cut_threshold: 25, top: frame_count }
  var schedule = Schedule.new(settings, frame_count, worker_count)
  while not is_stopped or not running.is_empty() {
    while not is_stopped and running.size < worker_count and schedule.next_job() is some(job) {
      if job is :stop { is_stopped = true } else { running.push(job) }
    }

    expect schedule.summaries.size <= 2 * radius + worker_count + 1
    expect is_stopped or not running.is_empty()
    if running.is_empty() { break }
    match running.remove(rng.below(running.size)) {
      :survey(number) => schedule.add_survey(
        number,
        if number < first_bad {
          survey_of(level_of(number, leaps))
        } else {
          :failed(:changed(number))
        },
      )
      :correct(turn) => {
        scene_start = cuts.last_where(cut => cut.frame <= turn.number)?.frame else 0
        scene_end = cuts.first_where(cut => cut.frame > turn.number)?.frame else frame_count
        first = max(turn.number - radius, scene_start)
        end = min(turn.number + radius + 1, scene_end)
        expect turn.summaries.map(summary => samples.levels_of(summary.histogram.value)[0])
          == List.filled_by(end - first, at => level_of(first + at, leaps))
        expect turn.summaries.map(summary => summary.follows_cut)
          == List.filled_by(end - first, at => cuts.any(cut => cut.frame == first + at))
        expect turn.center == turn.number - first
        turns.push(turn.number)
        schedule.add_written(Correction { frame: turn.number, total: 1, net: 1, peak: 1 })
      }
      :stop => panic("that isn't run")
    }
  }

  is_sound = first_bad >= frame_count
  expected =
    List.filled_by(if is_sound { frame_count } else { max(first_bad - radius, 0) }, at => at)
  expect turns.sorted() == expected and schedule.is_over()
  expect schedule.results().cuts == cuts
  expect schedule.largest.list().map(correction => correction.frame) == expected
  expect if is_sound {
    schedule.problem is none
  } else {
    schedule.problem is some(:changed(frame)) and frame == first_bad
  }
}
