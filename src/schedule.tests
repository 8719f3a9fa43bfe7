import random
import ./frames { Format }
import ./model
import ./samples
import ./sizes
import ./surveys

const format = Format { width: 1, height: 1, depth: 8 }

// Each frame is one pixel. Its level is the frame's number, and 128 more in every other shot.
fn level_of(number: Int, leaps: [Int]) -> Int {
  number + 128 * (leaps.count(leap => leap <= number) % 2)
}

fn survey_of(level: Int) -> SurveyOutcome {
  survey = surveys.survey(format, sizes.for_format(format), [], samples.fetcher([u8(level)]))
  plan_input = PlanInput { reading: survey.reading, tally: none }
  :surveyed(Frozen.of(survey.tally.histogram()), survey.layout, plan_input)
}

// Acts as the workers, whose jobs end in a random order, until they've been told to stop.
fn Schedule.run_jobs(
  edit self,
  edit rng: random.Rng,
  survey: fn(Size) -> SurveyOutcome,
  correct: fn(Turn) -> Correction,
) {
  var running = List<Job>(), is_stopped = false
  loop {
    while not is_stopped and running.size < @worker_count and @next_job() is some(job) {
      if job is :stop { is_stopped = true } else { running.push(job) }
    }

    expect @neighbors.size <= 2 * @settings.radius + @worker_count + 1
    if running.is_empty() { break }
    match running.remove(rng.below(running.size)) {
      :survey(number) => @add_survey(number, survey(number))
      :correct(turn) => {
        expect not @is_over()
        @add_written(correct(turn))
      }
      :stop => panic("that isn't run")
    }
  }

  expect is_stopped and @is_over()
}

type Few = Int where 1 <= it <= 5
type Length = Int where 1 <= it <= 20

test "in whatever order jobs end, a turn gets its own neighbors and cuts, and the first problem wins" (
  seed: Int,
  frame_count: Length,
  worker_count: Few,
  reach: Few,
) {
  var rng = random.new(seed), turns = List<Int>()
  (radius, first_failed) = (reach - 1, rng.below(2 * frame_count))
  var marked_cuts = List<Int>(), leaps = List<Int>(), cuts = List<Cut>()
  for frame in 0..frame_count {
    (is_marked, has_leap) = (rng.below(5) == 0, rng.below(5) == 0)
    if is_marked { marked_cuts.push(frame) }
    if has_leap { leaps.push(frame) }
    if 0 < frame < first_failed and (is_marked or has_leap) {
      cuts.push(Cut { frame, kind: if is_marked { :marked } else { :detected } })
    }
  }

  settings = Settings {
    radius,
    marks: samples.marks_of(marked_cuts),
    cut_threshold: 25,
    top: frame_count,
  }

  var schedule = Schedule.new(settings, frame_count, worker_count)
  schedule.run_jobs(
    edit rng,
    number => if number < first_failed {
      survey_of(level_of(number, leaps))
    } else {
      :failed(:changed(number))
    },
    turn => {
      scene_start = cuts.last_where(cut => cut.frame <= turn.number)?.frame else 0
      scene_end = cuts.first_where(cut => cut.frame > turn.number)?.frame else frame_count
      first = max(turn.number - radius, scene_start)
      end = min(turn.number + radius + 1, scene_end)
      expect turn.neighbors.map(neighbor => samples.levels_of(neighbor.histogram.value)[0])
        == List.filled_by(end - first, at => level_of(first + at, leaps))
      expect turn.neighbors.map(neighbor => neighbor.follows_cut)
        == List.filled_by(end - first, at => cuts.any(cut => cut.frame == first + at))
      expect turn.center == turn.number - first
      turns.push(turn.number)
      Correction { frame: turn.number, total: 1, net: 1, peak: 1 }
    },
  )

  is_sound = first_failed >= frame_count
  expected =
    List.filled_by(if is_sound { frame_count } else { max(first_failed - radius, 0) }, at => at)
  expect turns.sorted() == expected
  report = schedule.take_report(1)
  expect report.cuts == cuts
  expect report.largest.list().map(correction => correction.frame) == expected
  expect if is_sound {
    schedule.problem is none
  } else {
    schedule.problem is some(:changed(frame)) and frame == first_failed
  }
}

test "in whatever order jobs end, marks give the model's cuts, targets and unrepaired frames" (
  seed: Int,
  frame_count: Length,
  worker_count: Few,
  reach: Few,
) {
  var rng = random.new(seed), levels = List<Int>()
  for _ in 0..frame_count { levels.push(rng.below(110)) }
  (radius, marked) = (reach - 1, samples.random_marks(edit rng, frame_count))
  marked_cuts = [rng.below(frame_count), rng.below(frame_count)]
  settings = Settings {
    radius,
    marks: samples.marks_of(marked_cuts, marked),
    cut_threshold: [0, 25, 25, 100][rng.below(4)],
    top: 0,
  }

  cuts = model.find_cuts(levels, settings.cut_threshold, marked_cuts, marked)
  pictures: List<List<Int>> = levels.map(level => List.filled(1, level))
  var schedule = Schedule.new(settings, frame_count, worker_count)
  schedule.run_jobs(
    edit rng,
    number => survey_of(levels[number]),
    turn => {
      expect samples.levels_of(window.target(turn.neighbors, turn.center, radius))
        == model.target(pictures, turn.number, radius, cuts, marked)
      Correction { frame: turn.number, total: 0, net: 0, peak: 0 }
    },
  )

  report = schedule.take_report(1)
  expect report.cuts == cuts.map(frame => Cut {
    frame,
    kind: if marked_cuts.has(frame) { :marked } else { :detected },
  })

  expect report.unrepaired.runs.map(run => (Int(run.first), Int(run.last)))
    == model.unrepaired(frame_count, radius, cuts, marked)
}
