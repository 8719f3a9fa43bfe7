// Hands out a film's work to several cores, a frame at a time, and puts the results back in order.
// A frame is surveyed ahead of its turn, and corrected once all that it's blended with has been.
import tasks
import ./corrections { Correction, Largest }
import ./dealing { Plan }
import ./histograms { Histogram }
import ./layouts { Layout, Percent }
import ./marks { Marks }
import ./problems { Problem }
import ./ranges { FrameSet, Range, covers }
import ./report { Cut, CutKind, Report }
import ./strips { Reading }
import ./tallies { Tally }
import ./window { Neighbor, Radius }

// Pixels at or below `black` are left as they are. `top` is how many corrections to report.
pub data Settings {
  radius: Radius,
  black: Size? = none,
  marks: Marks,
  cut_threshold: Percent,
  top: Size,
}

// Says whether a scene begins at this frame, and why. `change` is none if it wasn't compared.
fn Settings.cut_at(self, frame: Size, change: Percent?) -> CutKind? {
  claim (result is not none)
    == ((frame > 0 and @marks.cuts.has(frame))
      or (change is some(percent)
        and percent >= @cut_threshold
        and not @marks.covers(:join, frame)))

  if frame > 0 and @marks.cuts.has(frame) {
    :marked
  } else if change is some(percent) and percent >= @cut_threshold and not @marks.has(:join, frame) {
    :detected
  } else {
    none
  }
}

// The frame that this one is compared with. It's the latest earlier one that isn't bad, unless a
// cut is marked in between.
spec fn Settings.baseline(self, frame: Size) -> Size? {
  claim if result is some(earlier) { earlier < frame and not @marks.covers(:bad, earlier) }

  if frame == 0 { return none }
  if not @marks.covers(:bad, frame - 1) { return frame - 1 }
  if @marks.cuts.has(frame - 1) { none } else { @baseline(frame - 1) }
}

// What a frame's own plan needs from its survey, which is kept until its turn. With no tally, the
// frame is counted again then.
pub data PlanInput { reading: Reading, tally: Tally? }

// A survey is divided by what it's for: the histogram for blends, the layout for detecting a cut,
// and the rest for the frame's own plan.
pub type SurveyOutcome =
  | surveyed(histogram: Frozen<Histogram>, layout: Layout, plan_input: PlanInput)
  | failed(Problem)

// A frame to correct, and those that it's blended with. It's among them itself, at `center`.
pub data Turn { number: Size, plan_input: PlanInput, neighbors: List<Neighbor>, center: Size }

pub type Job = survey(Size) | correct(Turn) | stop

// The frames before each of these counts have got that far, in this order.
data Progress {
  surveys_begun: Size = 0,
  surveyed: Size = 0,
  turns_begun: Size = 0,
  written: Size = 0,
}

// - `surveys`, `plans` and `finished` hold results until those of the earlier frames have come.
// - `neighbors` has consecutive frames, up to the last that's surveyed.
// - `plan_inputs` has one for each surveyed frame whose turn hasn't begun, in order.
// - `last_layout` is what the next frame will be compared with.
// - `problem` is why the survey of frame `progress.surveyed` failed, which ends the film there.
// - `history` has every frame that's been surveyed, for the claims alone.
pub type Schedule {
  settings: Settings,
  frame_count: Size,
  worker_count: Size,
  progress: Progress = Progress {},
  surveys: Map<Size, SurveyOutcome> = Map(),
  plans: Map<Size, Planned> = Map(),
  finished: Map<Size, Correction> = Map(),
  neighbors: Deque<Neighbor> = Deque(),
  plan_inputs: Deque<PlanInput> = Deque(),
  last_layout: Layout? = none,
  problem: Problem? = none,
  cuts: List<Cut> = [],
  unrepaired: FrameSet = FrameSet.new(),
  largest: Largest,
  history: ProofOnly<List<HistoryEntry>> = proof_only([]),
}
  claim @history.size == @progress.surveyed
  claim @last_layout
    == if @settings.baseline(@progress.surveyed) is some(earlier) {
      @history[earlier].layout
    } else {
      none
    }

  // Each frame has its own marks.
  claim every frame, entry in @history {
    entry.neighbor.is_bad == @settings.marks.covers(:bad, frame)
      and entry.neighbor.is_held == @settings.marks.covers(:hold, frame)
  }

  // A frame follows a cut exactly if it isn't the first, and is marked, or has changed enough from
  // its baseline and is neither bad nor joined. So a bad frame's picture decides no cut.
  claim every frame, entry in @history {
    entry.neighbor.follows_cut
      == (frame > 0
        and (@settings.marks.cuts.has(frame)
          or (@settings.baseline(frame) is not none
            and entry.change >= @settings.cut_threshold
            and not @settings.marks.covers(:bad, frame)
            and not @settings.marks.covers(:join, frame))))
  }

  claim every frame, entry in @history {
    if not @settings.marks.covers(:bad, frame) and @settings.baseline(frame) is some(earlier) {
      layouts.is_change(@history[earlier].layout, entry.layout, entry.change)
    }
  }

  // The report lists just those frames, in order.
  claim @cuts.map(cut => Int(cut.frame)) == cuts_in(@history)

  // The neighbors are those of the history, from the first within the latest turn's radius.
  claim @neighbors.size == @history.size - @first_neighbor()
  claim every at, neighbor in @neighbors.items() {
    neighbor == @history[@first_neighbor() + at].neighbor
  }
  claim @progress.turns_begun <= @turn_count()
  claim @progress.surveyed <= @progress.surveys_begun <= @frame_count
  claim every number, _ in @surveys { number < @progress.surveys_begun }

  // However long the film is, only so many frames have anything in memory.
  claim @progress.surveys_begun <= @progress.turns_begun + @settings.radius + @worker_count
  claim @neighbors.size <= 2 * @settings.radius + 1 + @worker_count
  claim @plan_inputs.size == @progress.surveyed - @progress.turns_begun
  claim @progress.turns_begun <= @progress.written + 2 * @worker_count

// What the claims remember of a frame, long after the schedule has dropped it. `change` is from the
// frame's baseline.
spec data HistoryEntry { neighbor: Neighbor, layout: Layout, change: Int }

spec fn cuts_in(history: [HistoryEntry]) -> [Int] {
  last = history.last() else return []
  cuts_in(history[..history.size - 1])
    + if last.neighbor.follows_cut { [history.size - 1] } else { [] }
}

spec fn Schedule.first_neighbor(self) -> Int {
  max(@progress.turns_begun - 1 - @settings.radius, 0)
}

// The turn has just the frames of its scene that are within the radius of its own, each with its
// histogram and its cut.
spec fn Schedule.has_neighbors(self, turn: Turn) -> Bool {
  first = turn.number - turn.center
  end = first + turn.neighbors.size
  earliest = max(turn.number - @settings.radius, 0)
  limit = min(turn.number + @settings.radius + 1, @frame_count)
  earliest <= first <= turn.number < end <= limit <= @history.size
    and (first == earliest or @history[first].neighbor.follows_cut)
    and (end == limit or @history[end].neighbor.follows_cut)
    and (every at in 1..turn.neighbors.size { not turn.neighbors[at].follows_cut })
    and every at, neighbor in turn.neighbors { neighbor == @history[first + at].neighbor }
}

pub data Planned { correction: Correction, plan: Plan }

// What there is for the core that writes frames in order.
pub type Delivery = planned(Planned) | stop

pub locked port Work = Schedule {
  next_job,
  add_survey,
  add_plan,
  next_plan,
  add_written,
  written,
  is_over,
  first_problem,
  take_report,
}

// This is woken whenever there may be something new to do.
pub const changed = tasks.Notify.new()

pub fn Schedule.new(take settings: Settings, frame_count: Size, worker_count: Size) -> Schedule {
  largest = Largest.new(settings.top)
  Schedule { settings, frame_count, worker_count, largest }
}

// Returns none if the worker has to wait. Corrections come first, as they free memory, and no work
// gets further ahead than it takes to keep the workers busy.
pub fn Schedule.next_job(edit self) -> Job? {
  claim @history == old @history

  // Turns are handed out in order, and none is skipped.
  claim if result is some(:correct(turn)) {
    @has_neighbors(turn)
      and turn.number == old @progress.turns_begun
      and @progress.turns_begun == turn.number + 1
  } else {
    @progress.turns_begun == old @progress.turns_begun
  }

  // A frame is listed as not repaired exactly if it isn't held, and its turn has only bad frames.
  claim every frame: Int {
    covers(@unrepaired.runs, frame)
      == (covers(old @unrepaired.runs, frame)
        or (result is some(:correct(turn))
          and frame == turn.number
          and not @settings.marks.covers(:hold, frame)
          and every neighbor in turn.neighbors { neighbor.is_bad }))
  }

  Progress { surveys_begun, turns_begun, written, .. } = @progress
  if turns_begun == @turn_count() and (turns_begun == @frame_count or @problem is not none) {
    return :stop
  }

  if turns_begun < min(@turn_count(), written + 2 * @worker_count) {
    return :correct(@begin_turn())
  }

  if @problem is none
      and surveys_begun < min(turns_begun + @settings.radius + @worker_count, @frame_count) {
    @progress.surveys_begun += 1
    return :survey(surveys_begun)
  }

  none
}

// How many frames have all of the surveys that they need.
fn Schedule.turn_count(self) -> Size {
  surveyed = @progress.surveyed
  if surveyed == @frame_count { surveyed } else { max(surveyed - @settings.radius, 0) }
}

fn Schedule.begin_turn(edit self) -> Turn {
  proved require @progress.turns_begun < min(@turn_count(), @progress.written + 2 * @worker_count)

  (number, radius) = (@progress.turns_begun, @settings.radius)
  if number > radius { @neighbors.pop_front() }

  // Only its scene is copied, so a radius that's wider than the scenes adds no work.
  own = min(number, radius)
  limit = min(own + radius + 1, @neighbors.size)
  var first = own, end = own + 1
  while first > 0 and not @neighbors[first].follows_cut { first -= 1 }
  while end < limit and not @neighbors[end].follows_cut { end += 1 }
  neighbors = List.filled_by(end - first, at => copy @neighbors[first + at])

  if not @neighbors[own].is_held and neighbors.all(neighbor => neighbor.is_bad) {
    @unrepaired.add(Range { first: number, last: number })
  }

  plan_input = @plan_inputs.pop_front() else panic("a frame is surveyed before its turn")
  @progress.turns_begun += 1
  changed.wake_all()
  Turn { number, plan_input, neighbors, center: own - first }
}

pub fn Schedule.add_survey(edit self, number: Size, take outcome: SurveyOutcome) {
  require number < @progress.surveys_begun

  // In whatever order surveys come, each frame joins the history with its own.
  claim (old @history).is_prefix_of(@history)
  spec arrived = SpecMap.of(old @surveys).with_entry(number, old outcome)
  claim every frame in old @history.size..@history.size { @has_entry_from(frame, arrived) }
  claim every frame, waiting in @surveys { identical(arrived.get(frame), waiting) }

  @surveys[number] = outcome
  while take @surveys.swap_remove(@progress.surveyed) is some(next) {
    invariant (old @history).is_prefix_of(@history)
    invariant every frame in old @history.size..@history.size { @has_entry_from(frame, arrived) }
    invariant every frame, waiting in @surveys { identical(arrived.get(frame), waiting) }

    match take next {
      :surveyed(histogram, layout, plan_input) => @add_in_order(histogram, layout, plan_input)
      :failed(problem) => @problem = problem
    }
  }

  changed.wake_all()
}

spec fn Schedule.has_entry_from(self, frame: Size, arrived: SpecMap<Size, SurveyOutcome>) -> Bool {
  @history.get(frame) is some(entry)
    and arrived.get(frame) is some(:surveyed(histogram, layout, _))
    and entry.neighbor.histogram == histogram
    and entry.layout == layout
}

fn Schedule.add_in_order(
  edit self,
  take histogram: Frozen<Histogram>,
  take layout: Layout,
  take plan_input: PlanInput,
) {
  proved require @progress.surveyed < @progress.surveys_begun

  frame = @progress.surveyed
  is_bad = @settings.marks.has(:bad, frame)
  change = if is_bad { none } else { @last_layout.map(last => layouts.change(last, layout)) }
  cut = @settings.cut_at(frame, change)
  neighbor = Neighbor {
    histogram,
    follows_cut: cut is not none,
    is_bad,
    is_held: @settings.marks.has(:hold, frame),
  }

  @history = proof_only(@history + [HistoryEntry { neighbor, layout, change: change else 0 }])
  if cut is some(kind) { @cuts.push(Cut { frame, kind }) }
  @neighbors.push_back(neighbor)
  @plan_inputs.push_back(plan_input)

  // A bad frame is never compared with, and nor is one from before a cut.
  if not is_bad { @last_layout = layout } else if cut is not none { @last_layout = none }
  @progress.surveyed += 1
}

pub fn Schedule.add_plan(edit self, take planned: Planned) {
  @plans[planned.correction.frame] = planned
  changed.wake_all()
}

// Returns none if the plan of the first frame that isn't written is still being made.
pub fn Schedule.next_plan(edit self) -> Delivery? {
  if @is_over() { return :stop }
  :planned(try @plans.swap_remove(@progress.written))
}

pub fn Schedule.written(self) -> Size { @progress.written }
pub fn Schedule.first_problem(self) -> Problem? { @problem }

pub fn Schedule.is_over(self) -> Bool {
  @progress.written == @frame_count or (@problem is not none and @progress.written == @turn_count())
}

pub fn Schedule.add_written(edit self, correction: Correction) {
  @finished[correction.frame] = correction
  while @finished.swap_remove(@progress.written) is some(next) {
    if next.total > 0 { @largest.offer(next) }
    @progress.written += 1
  }

  changed.wake_all()
}

// The corrections are moved out, since a copy would double their memory.
pub fn Schedule.take_report(edit self, pixel_count: Size) -> Report {
  largest = replace(edit @largest, Largest.new(0))
  Report { frame_count: @frame_count, pixel_count, cuts: @cuts, unrepaired: @unrepaired, largest }
}
