// Corrects a whole film, on several cores. Each frame is read in strips, up to three times: for its
// survey, to divide its tied groups, and to deal out its new levels.
import cores
import io
import ./corrections
import ./dealing { Plan }
import ./frames { Format }
import ./problems { Problem }
import ./report { Report }
import ./schedule { Notes, Outcome, Planned, Schedule, Settings, Surveyed, Turn, Work }
import ./sizes { Sizes }
import ./splitting
import ./strips
import ./surveys { Survey }
import ./tallies
import ./window

pub type Film { file: io.File, format: Format, frame_count: Size }

pub fn open(path: Path, format: Format) -> Film {
  file = io.open(path) catch e { fail Problem.unreadable(e) }
  stat = file.stat() catch e { fail Problem.unreadable(e) }
  if stat.kind is not :file { fail Problem.not_a_file }
  if stat.size == 0 { fail Problem.empty }
  if stat.size % format.frame_bytes() != 0 {
    fail Problem.partial_frame(stat.size, format.frame_bytes())
  }

  Film { file, format, frame_count: stat.size / format.frame_bytes() }
}

// Saves the corrected frames to `out`, or prints them if it's none.
pub fn Film.steady(self, settings: Settings, out: Path?) -> Report {
  worker_count = sizes.worker_count(cores.count(), @frame_count)
  chosen = sizes.for_format(@format, worker_count)
  with Work = Schedule.new(settings, @frame_count, worker_count) {
    cores.each(worker_count + 1, core => {
      if core > 0 {
        @work(settings.radius, chosen)
      } else {
        io.save_or_print(out, write => {
          @check_marks(settings)
          @write_in_order(write)
        })
      }
    })

    results = Work.results()
    Report {
      frame_count: @frame_count,
      pixel_count: @format.pixel_count(),
      cuts: results.cuts,
      largest: results.largest,
    }
  }
}

fn Film.check_marks(self, settings: Settings) {
  for cut in settings.marked_cuts {
    if cut >= @frame_count { fail Problem.cut_past_end(cut, @frame_count) }
  }
}

// Does jobs until there are none left, or another core has failed.
fn Film.work(self, radius: window.Radius, chosen: Sizes) {
  loop {
    :ok(job) = schedule.changed.wait_for_item(() => Work.next_job()) else return
    match take job {
      :survey(number) => Work.add_survey(number, @survey_ahead(number, radius, chosen))
      :correct(turn) => Work.add_plan(@plan(turn, radius, chosen))
      :stop => return
    }
  }
}

fn Film.write_in_order(self, write: fn([u8]) fails io.Error) {
  loop {
    :ok(delivery) = schedule.changed.wait_for_item(() => Work.next_plan()) else fail Stopped {}
    :planned(planned) = take delivery else break
    Planned { correction, plan } = take planned
    @carry_out(correction.frame, plan, (_, bytes) => write(bytes))
    Work.add_written(correction)
  }

  if Work.results().problem is some(problem) { fail problem }
}

// Another core has failed, so the output has to be dropped.
pub data Stopped {}

fn Film.survey_ahead(self, number: Size, radius: window.Radius, chosen: Sizes) -> Outcome {
  Survey { reading, tally, layout } = @survey(number, chosen) catch problem {
    return :failed(problem)
  }

  histogram = Frozen.of(tally.histogram())
  is_kept = sizes.can_keep_tallies(radius, tally.buckets.cell_count())
  notes = Notes { reading, tally: if is_kept { tally } else { none } }
  :surveyed(Surveyed { histogram, layout, notes })
}

fn Film.survey(self, number: Size, chosen: Sizes) -> Survey {
  surveys.survey(
    @format,
    chosen,
    (at, edit into) => @fetch(number, at, edit into),
  ) catch surveys.TooBright(e) {
    fail Problem.too_bright(number, e.level)
  }
}

fn Film.plan(self, take turn: Turn, radius: window.Radius, chosen: Sizes) -> Planned {
  Turn { number, notes, summaries, center } = take turn
  Notes { reading, tally: kept } = take notes
  tally = take kept else @count_again(number, reading, chosen)
  histogram = summaries[center].histogram.value
  target = window.target(summaries, center, radius)
  correction = corrections.measure(number, histogram, target)
  splits = splitting.find(
    reading,
    tally,
    histogram,
    target,
    chosen,
    (at, edit into) => @fetch(number, at, edit into),
  ) catch strips.Changed(_) {
    fail Problem.changed(number)
  }

  Planned { correction, plan: Plan.new(reading, splits, target) }
}

fn Film.count_again(self, number: Size, first: strips.Reading, chosen: Sizes) -> tallies.Tally {
  again = @survey(number, chosen)
  if again.reading != first { fail Problem.changed(number) }
  take again.tally
}

fn Film.carry_out(self, number: Size, take plan: Plan, write: fn(Size, [u8]) fails io.Error) {
  plan.carry_out((at, edit into) => @fetch(number, at, edit into), write) catch strips.Changed(_) {
    fail Problem.changed(number)
  }
}

fn Film.fetch(self, number: Size, at: Size, edit into: [u8]) {
  start = number * @format.frame_bytes() + at
  size = @file.read_at(start, edit into) catch e { fail Problem.unreadable(e) }
  if size < into.size { fail Problem.changed(number) }
}
