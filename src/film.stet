// Corrects a whole film, on several cores. Each frame is read in strips: for its survey, usually
// again to divide its tied groups, and then to deal out its new levels.
import cores
import io
import ./blacks
import ./corrections
import ./dealing { Plan }
import ./drafts { Draft }
import ./marks
import ./problems { Problem }
import ./report { Report }
import ./scans { Scan }
import ./schedule { PlanInput, Planned, Schedule, Settings, SurveyOutcome, Turn, Work }
import ./sizes { Sizes }
import ./splitting
import ./strips
import ./surveys { Survey }
import ./tallies
import ./window

// The tables of tallies that have been used. One core fills a tally and another uses it, and if
// they were just freed, each core would keep spares of its own.
type Spares { tables: List<List<u8>> = [] }

locked port Tables = Spares { borrow, give_back }

fn Spares.borrow(edit self) -> List<u8> { @tables.pop() else [] }
fn Spares.give_back(edit self, take table: List<u8>) { @tables.push(table) }

// A scan, what's asked for it, and how that work is divided.
pub type Film { scan: Scan, settings: Settings, worker_count: Size, sizes: Sizes }

// The work was canceled before its last frame was written. This doesn't say why: `cores.each`
// passes on the failure of any core that caused it, and src/ending.stet knows of any signal.
pub data Unfinished {}

pub fn Film.new(take scan: Scan, take settings: Settings) -> Film {
  worker_count = sizes.worker_count(cores.count(), scan.frame_count)
  Film { sizes: sizes.for_format(scan.format, worker_count), scan, settings, worker_count }
}

// Each worker writes its own frames, and one more core sends them to the disk meanwhile.
pub fn Film.steady_to_draft(self, draft: Draft) -> Report {
  @check_marks()
  frame_bytes = @scan.format.frame_bytes()
  draft.reserve(@scan.frame_count * frame_bytes)
  with Work = @schedule(), Tables = Spares {} {
    cores.each(@worker_count + 1, core => {
      if core == 0 { return sync_as_written(draft, @sizes.frames_per_sync) }

      @work((take planned) => {
        start = planned.correction.frame * frame_bytes
        @carry_out(planned, (at, bytes) => draft.write_at(start + at, bytes))
      })
    })

    fail_unless_whole()
    @scan.fail_if_changed()
    Work.take_report(@scan.format.pixel_count())
  }
}

// Writes the frames to `out`, or prints them if it's none. A stream takes them in order, so the
// workers only plan them, and one more core does the rest.
pub fn Film.steady_in_order(self, out: Path?) -> Report {
  with Work = @schedule(), Tables = Spares {} {
    cores.each(@worker_count + 1, core => {
      if core > 0 { return @work((take planned) => Work.add_plan(planned)) }

      io.save_or_print(out, write => {
        @check_marks()
        loop {
          :ok(next) = schedule.changed.wait_for_item(() => Work.next_plan()) else fail Unfinished {}
          :planned(planned) = take next else break
          @carry_out(planned, (_, bytes) => write(bytes))
        }

        fail_unless_whole()
        @scan.fail_if_changed()
      })
    })

    Work.take_report(@scan.format.pixel_count())
  }
}

fn Film.schedule(self) -> Schedule { Schedule.new(@settings, @scan.frame_count, @worker_count) }

fn Film.check_marks(self) {
  for cut in @settings.marks.cuts {
    if cut >= @scan.frame_count { fail Problem.cut_past_end(cut, @scan.frame_count) }
  }

  for kind in marks.Kind.all {
    if @settings.marks.frames(kind).runs.last() is some(run) and run.last >= @scan.frame_count {
      fail Problem.mark_past_end(kind, run.last, @scan.frame_count)
    }
  }
}

fn fail_unless_whole() {
  if Work.first_problem() is some(problem) { fail problem }
  if not Work.is_over() { fail Unfinished {} }
}

fn sync_as_written(draft: Draft, frames_apart: Size) {
  var synced = 0
  while schedule.changed.wait_until(
    forever,
    () => Work.written() >= synced + frames_apart or Work.is_over(),
  ) {
    if Work.is_over() { return }
    synced = Work.written()
    draft.sync()
  }
}

// Does jobs until there are none left, or it's canceled.
fn Film.work<E>(self, deliver: fn(take Planned) fails E) {
  loop {
    :ok(job) = schedule.changed.wait_for_item(() => Work.next_job()) else return
    match take job {
      :survey(number) => Work.add_survey(number, @survey_ahead(number))
      :correct(turn) => deliver(@plan(turn))
      :stop => return
    }
  }
}

fn Film.survey_ahead(self, number: Size) -> SurveyOutcome {
  Survey { reading, tally, layout } = @survey(number) catch problem { return :failed(problem) }

  histogram = Frozen.of(tally.histogram())
  is_kept = sizes.can_keep_tally(@scan.format, @settings.radius, tally.byte_count())
  plan_input = PlanInput { reading, tally: if is_kept { tally } else { none } }
  :surveyed(histogram, layout, plan_input)
}

fn Film.survey(self, number: Size) -> Survey {
  surveys.survey(
    @scan.format,
    @sizes,
    Tables.borrow(),
    (at, edit into) => @scan.fetch(number, at, edit into),
  ) catch surveys.TooBright(e) {
    fail Problem.too_bright(number, e.level)
  }
}

fn Film.plan(self, take turn: Turn) -> Planned {
  // The plan keeps each black level that's in the frame's histogram.
  spec own = (old turn).neighbors[(old turn).center].histogram.value
  claim if succeeds and @settings.black is some(black) {
    every level in 0..=black {
      if own.count(level) > 0 { result.plan.keeps(level) }
    }
  }

  Turn { number, plan_input, neighbors, center } = take turn
  PlanInput { reading, tally: kept } = take plan_input
  tally = take kept else @count_again(number, reading)
  histogram = neighbors[center].histogram.value
  var target = window.target(neighbors, center, @settings.radius)
  if @settings.black is some(black) { target = blacks.keep(black, histogram, target) }
  splitter = splitting.begin(tally, histogram, target)
  Tables.give_back(tally.into_table())
  splits = splitter.finish(
    reading,
    target,
    @sizes,
    (at, edit into) => @scan.fetch(number, at, edit into),
  ) catch strips.Changed(_) {
    fail Problem.changed(number)
  }

  correction = corrections.measure(number, histogram, target, splits)
  Planned { correction, plan: Plan.new(reading, splits, target) }
}

fn Film.count_again(self, number: Size, first: strips.Reading) -> tallies.Tally {
  again = @survey(number)
  if again.reading != first { fail Problem.changed(number) }
  take again.tally
}

fn Film.carry_out(self, take planned: Planned, write: fn(Size, [u8]) fails io.Error) {
  Planned { correction, plan } = take planned
  plan.carry_out(
    (at, edit into) => @scan.fetch(correction.frame, at, edit into),
    write,
  ) catch strips.Changed(_) {
    fail Problem.changed(correction.frame)
  }

  Work.add_written(correction)
}
