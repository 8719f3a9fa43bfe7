// Corrects a whole film, on several cores. Each frame is read in strips: for its survey, usually
// again to divide its tied groups, and then to deal out its new levels.
import cores
import io
import ./blacks
import ./corrections
import ./dealing { Plan }
import ./drafts { Draft }
import ./frames { Format }
import ./marks
import ./problems { Problem }
import ./report { Report }
import ./schedule { Notes, Outcome, Planned, Results, Schedule, Settings, Surveyed, Turn, Work }
import ./sizes { Sizes }
import ./splitting
import ./strips
import ./surveys { Survey }
import ./tallies
import ./window

// The tables of tallies that have been used. One core fills a tally and another uses it, and if
// they were just freed, each core would keep spares of its own.
type Spares { tables: List<List<u8>> = [] }

locked port Tables = Spares { borrow, give_back }

fn Spares.borrow(edit self) -> List<u8> { @tables.pop() else [] }
fn Spares.give_back(edit self, take table: List<u8>) { @tables.push(table) }

// `opened` is how the file was when its frames were counted.
pub type Film { file: io.File, opened: io.Stat, format: Format, frame_count: Size }

pub fn open(path: Path, format: Format) -> Film {
  file = io.open(path) catch e { fail Problem.unreadable(e) }
  stat = file.stat() catch e { fail Problem.unreadable(e) }
  if stat.kind is not :file { fail Problem.not_a_file }
  if stat.size == 0 { fail Problem.empty }
  if stat.size % format.frame_bytes() != 0 {
    fail Problem.partial_frame(stat.size, format.frame_bytes())
  }

  Film { file, opened: stat, format, frame_count: stat.size / format.frame_bytes() }
}

// Saves the corrected frames to `out`, or prints them if it's none. `is_replaced` is set once
// they're in the file, even if this then fails.
pub fn Film.steady(self, settings: Settings, out: Path?, edit is_replaced: Bool) -> Report {
  worker_count = sizes.worker_count(cores.count(), @frame_count)
  chosen = sizes.for_format(@format, worker_count)
  with Work = Schedule.new(settings, @frame_count, worker_count), Tables = Spares {} {
    if out is some(path) and drafts.begin(path) is some(draft) {
      draft.save(edit is_replaced, () => @steady_to_draft(settings, worker_count, chosen, draft))
    } else {
      @steady_in_order(settings, worker_count, chosen, out)
    }

    Results { cuts, unrepaired, largest } = take Work.take_results()
    Report {
      frame_count: @frame_count,
      pixel_count: @format.pixel_count(),
      cuts,
      unrepaired,
      largest,
    }
  }
}

// Each worker writes its own frames, and one more core sends them to the disk meanwhile.
fn Film.steady_to_draft(self, settings: Settings, worker_count: Size, chosen: Sizes, draft: Draft) {
  @check_marks(settings)
  frame_bytes = @format.frame_bytes()
  draft.reserve(@frame_count * frame_bytes)
  cores.each(worker_count + 1, core => {
    if core == 0 { return sync_as_written(draft, chosen.frames_per_sync) }

    @work(settings, chosen, (take planned) => {
      start = planned.correction.frame * frame_bytes
      @carry_out(planned, (at, bytes) => draft.write_at(start + at, bytes))
    })
  })

  fail_unless_whole()
  @fail_if_changed()
}

// A stream takes frames in order, so the workers only plan them, and one more core does the rest.
fn Film.steady_in_order(self, settings: Settings, worker_count: Size, chosen: Sizes, out: Path?) {
  cores.each(worker_count + 1, core => {
    if core > 0 {
      return @work(settings, chosen, (take planned) => Work.add_plan(planned))
    }

    io.save_or_print(out, write => {
      @check_marks(settings)
      loop {
        :ok(next) = schedule.changed.wait_for_item(() => Work.next_plan()) else fail Stopped {}
        :planned(planned) = take next else break
        @carry_out(planned, (_, bytes) => write(bytes))
      }

      fail_unless_whole()
      @fail_if_changed()
    })
  })
}

fn Film.check_marks(self, settings: Settings) {
  for cut in settings.marked_cuts {
    if cut >= @frame_count { fail Problem.cut_past_end(cut, @frame_count) }
  }

  for kind in marks.Kind.all {
    if settings.marked_as(kind).runs.last() is some(run) and run.last >= @frame_count {
      fail Problem.mark_past_end(kind, run.last, @frame_count)
    }
  }
}

fn fail_unless_whole() {
  if Work.first_problem() is some(problem) { fail problem }
  if not Work.is_over() { fail Stopped {} }
}

// A frame's checksums only cover the time between its own readings, and miss frames that are added.
fn Film.fail_if_changed(self) {
  stat = @file.stat() catch e { fail Problem.unreadable(e) }
  if stat.size != @opened.size or stat.modified != @opened.modified { fail Problem.scan_changed }
}

fn sync_as_written(draft: Draft, frames_apart: Size) {
  var synced = 0
  while schedule.changed.wait_until(
    forever,
    () => Work.written() >= synced + frames_apart or Work.is_over(),
  ) {
    if Work.is_over() { return }
    synced = Work.written()
    draft.sync()
  }
}

// Does jobs until there are none left, or another core has failed.
fn Film.work<E>(self, settings: Settings, chosen: Sizes, deliver: fn(take Planned) fails E) {
  loop {
    :ok(job) = schedule.changed.wait_for_item(() => Work.next_job()) else return
    match take job {
      :survey(number) => Work.add_survey(number, @survey_ahead(number, settings.radius, chosen))
      :correct(turn) => deliver(@plan(turn, settings, chosen))
      :stop => return
    }
  }
}

// Another core has failed, or a signal has come, so the output has to be dropped.
pub data Stopped {}

fn Film.survey_ahead(self, number: Size, radius: window.Radius, chosen: Sizes) -> Outcome {
  Survey { reading, tally, layout } = @survey(number, chosen) catch problem {
    return :failed(problem)
  }

  histogram = Frozen.of(tally.histogram())
  is_kept = sizes.can_keep_tally(@format, radius, tally.byte_count())
  notes = Notes { reading, tally: if is_kept { tally } else { none } }
  :surveyed(Surveyed { histogram, layout, notes })
}

fn Film.survey(self, number: Size, chosen: Sizes) -> Survey {
  surveys.survey(
    @format,
    chosen,
    Tables.borrow(),
    (at, edit into) => @fetch(number, at, edit into),
  ) catch surveys.TooBright(e) {
    fail Problem.too_bright(number, e.level)
  }
}

fn Film.plan(self, take turn: Turn, settings: Settings, chosen: Sizes) -> Planned {
  // The plan keeps each black level that's in the frame's histogram.
  spec own = (old turn).summaries[(old turn).center].histogram.value
  claim if succeeds and settings.black is some(black) {
    every level in 0..=black {
      if own.count(level) > 0 { result.plan.keeps(level) }
    }
  }

  Turn { number, notes, summaries, center } = take turn
  Notes { reading, tally: kept } = take notes
  tally = take kept else @count_again(number, reading, chosen)
  histogram = summaries[center].histogram.value
  var target = window.target(summaries, center, settings.radius)
  if settings.black is some(black) { target = blacks.keep(black, histogram, target) }
  splitter = splitting.begin(tally, histogram, target)
  Tables.give_back(tally.into_table())
  splits = splitter.finish(
    reading,
    target,
    chosen,
    (at, edit into) => @fetch(number, at, edit into),
  ) catch strips.Changed(_) {
    fail Problem.changed(number)
  }

  correction = corrections.measure(number, histogram, target, splits)
  Planned { correction, plan: Plan.new(reading, splits, target) }
}

fn Film.count_again(self, number: Size, first: strips.Reading, chosen: Sizes) -> tallies.Tally {
  again = @survey(number, chosen)
  if again.reading != first { fail Problem.changed(number) }
  take again.tally
}

fn Film.carry_out(self, take planned: Planned, write: fn(Size, [u8]) fails io.Error) {
  Planned { correction, plan } = take planned
  plan.carry_out(
    (at, edit into) => @fetch(correction.frame, at, edit into),
    write,
  ) catch strips.Changed(_) {
    fail Problem.changed(correction.frame)
  }

  Work.add_written(correction)
}

fn Film.fetch(self, number: Size, at: Size, edit into: [u8]) {
  start = number * @format.frame_bytes() + at
  size = @file.read_at(start, edit into) catch e { fail Problem.unreadable(e) }
  if size < into.size { fail Problem.changed(number) }
}
