// Every moment of an experiment, and a cursor that moves among them. A job's steps are worked out
// as soon as it starts, so the future can be scrubbed through as freely as the past.
import ./controller { Progress }
import ./lab { Command, Lab }
import ./layout { Layout }
import ./rebuild_proof
import ./timeline_proof

pub type Event = begin | command(Command) | step(Progress)

// The lab as it is just after an event.
pub data Moment { lab: Lab, event: Event }

pub fn Moment.progress(self) -> Progress? {
  if @event is :step(progress) { progress } else { none }
}

// A command, and how many steps go by between the previous command and this one.
pub data Cue { steps: Int, command: Command }

// The moments are frozen so that the copies kept for Undo can share them.
pub type Timeline { pub readonly moments: List<Frozen<Moment>>, pub readonly cursor: Int }
  claim 0 <= @cursor < @moments.size
  claim @moments[0].lab.is_new() and is_unbroken(@moments)
  claim not @moments[@moments.size - 1].lab.is_busy()

// Each moment comes from the one before, by just the event that it shows.
pub spec fn is_unbroken(moments: [Frozen<Moment>]) -> Bool {
  every index in 1..moments.size {
    follows(moments[index - 1].lab, moments[index].lab, moments[index].event)
  }
}

pub spec fn follows(before: Lab, after: Lab, event: Event) -> Bool {
  opaque

  match event {
    :begin => false
    :command(command) => before.obeys_to(after, command)
    :step(shown) => before.steps_to(after, shown)
  }
}

pub fn Timeline.new(layout: Layout) -> Timeline {
  Timeline { moments: [Frozen.of(Moment { lab: Lab(layout), event: :begin })], cursor: 0 }
}

pub fn Timeline.now(self) -> Frozen<Moment> { @moments[@cursor] }

pub fn Timeline.end(self) -> Int { @moments.size - 1 }

// Rewinding changes nothing but the cursor.
pub fn Timeline.seek(edit self, index: Int) {
  claim identical(@moments, old @moments)
  claim if 0 <= index <= @end() { @cursor == index }

  @cursor = index.clamp(0, @end())
}

// A landmark is a command, or the end of a job.
fn Moment.is_landmark(self) -> Bool { @event is not :step(_) or not @lab.is_busy() }

pub fn Timeline.previous_landmark(self) -> Int {
  @moments[..@cursor].find_last_where(moment => moment.is_landmark()) else 0
}

pub fn Timeline.next_landmark(self) -> Int {
  later = @moments[@cursor + 1..].find_where(moment => moment.is_landmark()) else return @end()
  @cursor + 1 + later
}

// A fault strikes at once, but a new job waits for the running one to finish.
pub fn Timeline.accepts(self, command: Command) -> Bool {
  // These don't depend on what the running job leaves, so there's no need to run it ahead.
  if command == :start(:back_up) { return true }
  if command == :start(:restore) { return @now().lab.controller.tape is not none }

  var lab = copy @now().lab
  if command is :start(_) { lab.finish_job() }
  lab.accepts(command)
}

// Whether a command starts a rebuild, or damages the disks during one.
pub spec fn calls_for_rebuild(lab: Lab, command: Command) -> Bool {
  command == :start(:rebuild) or (command is :cause(_) and lab.is_rebuilding())
}

// Gives a command at the cursor, which replaces whatever had come after it. The cursor is left on
// the command. Returns false, and changes nothing, if the command makes no sense just now.
pub fn Timeline.give(edit self, command: Command) -> ignorable Bool {
  claim if not result { identical(self, old self) }
  claim every index in 0..=old @cursor { identical(@moments.get(index), (old @moments).get(index)) }
  claim if not (old self).now().lab.is_busy() { result == (old self).now().lab.accepts(command) }
  claim if result {
    @now().event == :command(command)
      and every index in @cursor + 1..@moments.size { @moments[index].event is :step(_) }
  }

  // The timeline ends with the rebuild done.
  claim if result and calls_for_rebuild((old self).now().lab, command) {
    rebuild_proof.is_rebuild_of(@now().lab.array(), @moments[@end()].lab.array())
  }

  // Any running job can be stopped. That waits for nothing but the rest of a column, undoes
  // nothing, and leaves the tape as it was at the cursor.
  claim if command == :stop_job { result == (old self).now().lab.is_busy() }
  claim if result and command == :stop_job {
    timeline_proof.only_finishes_a_column(@moments, old @cursor, @cursor - 1)
      and @now().lab.array() == @moments[@cursor - 1].lab.array()
      and @now().lab.controller.tape == (old self).now().lab.controller.tape
      and @cursor == @end()
      and not @now().lab.is_busy()
  }

  if not @accepts(command) { return false }

  spec given_at = @cursor
  @moments.truncate(@cursor + 1)
  if command is :start(_) { record_rest_of(:job, edit @moments) }

  // Stopping between two writes to one column would open the write hole, as a power cut does.
  if command == :stop_job { record_rest_of(:column, edit @moments) }
  var lab = @moments[@moments.size - 1].lab
  spec before = lab

  // allow(slow-guard): the check scans a few dozen bytes, once for each click.
  lab.obey(command)
  spec after = lab
  proof timeline_proof.rebuild_is_running(before, after, command)

  // These steps spare the prover a long search for why the timeline is still unbroken.
  prove follows(before, after, :command(command))
  spec earlier = @moments
  @moments.push(Frozen.of(Moment { lab, event: :command(command) }))
  proof stays_unbroken(earlier, @moments)
  @cursor = @moments.size - 1
  record_rest_of(:job, edit @moments)
  prove @moments[@cursor].lab == after
  proof timeline_proof.rebuild_runs_its_course(@moments, @cursor, @moments.size - 1)
  proof timeline_proof.a_column_leaves_the_tape(@moments, given_at, @cursor - 1)
  true
}

type Stretch = job | column

fn is_amid(stretch: Stretch, lab: Lab) -> Bool {
  match stretch {
    :job => lab.is_busy()
    :column => lab.controller.is_mid_column()
  }
}

fn record_rest_of(stretch: Stretch, edit moments: List<Frozen<Moment>>) {
  require not moments.is_empty()
  proved require is_unbroken(moments)
  claim never panics except ["deep recursion"]
  claim terminates
  claim moments.size >= (old moments).size and identical(moments[..(old moments).size], old moments)
  claim every index in (old moments).size..moments.size { moments[index].event is :step(_) }
  claim every index in (old moments).size..moments.size { is_amid(stretch, moments[index - 1].lab) }
  claim is_unbroken(moments) and not is_amid(stretch, moments[moments.size - 1].lab)

  var lab = moments[moments.size - 1].lab
  while is_amid(stretch, lab) {
    invariant lab == moments[moments.size - 1].lab and is_unbroken(moments)
    decreases (lab.controller.work_left(), lab.controller.steps_left())

    spec before = lab
    progress = lab.step()
    prove follows(before, lab, :step(progress))
    spec earlier = moments
    moments.push(Frozen.of(Moment { lab, event: :step(progress) }))
    proof stays_unbroken(earlier, moments)
  }
}

proof fn stays_unbroken(earlier: [Frozen<Moment>], moments: [Frozen<Moment>]) {
  spec last = earlier.size

  require last > 0, moments.size == last + 1, identical(moments[..last], earlier)
  require is_unbroken(earlier),
    follows(earlier[last - 1].lab, moments[last].lab, moments[last].event)

  claim is_unbroken(moments)
}

// Returns the cues that `play` needs in order to make this timeline again.
pub fn Timeline.cues(self) -> List<Cue> {
  var cues = List<Cue>(), steps = 0
  for index, moment in @moments {
    match moment.event {
      :begin => {}
      :step(_) => steps += 1
      :command(command) => {
        // A stop that comes after the job's last step was asked for before that step.
        if command == :stop_job and not @moments[index - 1].lab.is_busy() { steps -= 1 }
        cues.push(Cue { steps: replace(edit steps, 0), command })
      }
    }
  }

  cues
}

// Returns none if any of the cues can't be followed. Too many steps just means the end of the job.
pub fn play(layout: Layout, cues: [Cue]) -> Timeline? {
  var timeline = Timeline(layout)
  for cue in cues {
    timeline.seek(timeline.cursor + cue.steps.clamp(0, timeline.end()))
    if not timeline.give(cue.command) { return none }
  }

  timeline
}
