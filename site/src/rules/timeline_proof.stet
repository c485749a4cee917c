// What holds of every timeline that the page can show.
import ./controller
import ./health { health_of }
import ./lab { Command, Lab }
import ./rebuild
import ./rebuild_proof
import ./timeline { Event, Moment, Timeline, calls_for_rebuild, follows, is_unbroken }

pub proof fn rebuild_is_running(before: Lab, after: Lab, command: Command) {
  require before.obeys_to(after, command)
  claim if calls_for_rebuild(before, command) { after.is_rebuilding() }

  if command is :cause(fault) {
    controller.rebuild_outlasts_a_fault(before.controller, after.controller, fault)
  }
}

// Only its own command begins a job, and no step or fault turns it into another.
pub proof fn same_job_goes_on(before: Lab, now: Lab, event: Event) {
  require follows(before, now, event)

  spec was = before.controller
  spec next = now.controller
  claim event is :command(:start(_)) or now.latest_job == before.latest_job
  claim event is :command(:start(_)) or next.source() == was.source() or not next.is_busy()
  claim if next.is_about_to_wipe() {
    event == :command(:start(:restore)) or (was.is_about_to_wipe() and event is not :step(_))
  }

  claim if event is :step(shown) {
    was.is_about_to_wipe() == (shown.latest_change() == :wipe)
      and (was.is_about_to_wipe() or shown.work.source() == was.source())
  }

  // Only a backup's own steps change its copy or the tape.
  claim if event is :command(:cause(_)) { next.new_copy() == was.new_copy() }
  claim if event is :step(shown) and was.new_copy() is none {
    next.new_copy() is none
      and next.tape == was.tape
      and shown.latest_change() is not some(:back_up(_, _))
  }

  // Any other command starts a job or drops one, and `obeys_to` says what that leaves.
  match event {
    :step(shown) => controller.job_goes_on(was, next, shown)
    :command(:cause(fault)) => controller.job_outlasts_a_fault(was, next, fault)
    else => {}
  }
}

// From any step of a rebuild, and for as long as nobody interferes, the disks stay on course. When
// the controller stops, the rebuild is done.
pub proof fn rebuild_runs_its_course(moments: [Frozen<Moment>], from: Int, to: Int) {
  require is_unbroken(moments), 0 <= from <= to < moments.size
  require every index in from + 1..=to { moments[index].event is :step(_) }

  spec start = moments[from].lab
  spec now = moments[to].lab
  claim if start.is_rebuilding() {
    rebuild_proof.is_under_way(start.array(), now.array())
      and if now.is_busy() { now.is_rebuilding() } else { rebuild.is_over(now.array()) }
  }

  decreases to

  if from < to and start.is_rebuilding() and moments[to].event is :step(shown) {
    rebuild_runs_its_course(moments, from, to - 1)
    before = moments[to - 1].lab
    controller.rebuild_goes_on(before.controller, now.controller, shown)
    if shown.latest_change() is some(change) {
      rebuild_proof.stays_under_way(start.array(), before.array(), now.array(), change)
    }
  }
}

// Whether all that happens after `from`, up to `to`, is that a column's writes go on.
pub spec fn only_finishes_a_column(moments: [Frozen<Moment>], from: Int, to: Int) -> Bool {
  from <= to and every index in from + 1..=to {
    moments[index - 1].lab.controller.is_mid_column() and moments[index].event is :step(_)
  }
}

// The steps that a stop waits for don't touch the tape.
pub proof fn a_column_leaves_the_tape(moments: [Frozen<Moment>], from: Int, to: Int) {
  require is_unbroken(moments), 0 <= from <= to < moments.size
  claim if only_finishes_a_column(moments, from, to) {
    moments[to].lab.controller.tape == moments[from].lab.controller.tape
  }

  decreases to

  if from < to {
    a_column_leaves_the_tape(moments, from, to - 1)
    prove follows(moments[to - 1].lab, moments[to].lab, moments[to].event)
  }
}

// A scrub that nobody interrupts leaves no stripe mismatched, whatever had happened to the disks.
pub proof fn a_scrub_leaves_no_mismatch(timeline: Timeline, from: Int, to: Int) {
  require 0 < from <= to < timeline.moments.size

  spec moments = timeline.moments

  require moments[from].event == :command(:start(:scrub))
  require every index in from + 1..=to { moments[index].event is :step(_) }

  spec now = moments[to].lab
  claim now.controller.is_scrubbing()
  claim now.is_busy()
    or every stripe in 0..now.array().stripes.size { health_of(now.array(), stripe) != :mismatched }

  decreases to

  if from < to and moments[to].event is :step(shown) {
    a_scrub_leaves_no_mismatch(timeline, from, to - 1)
    controller.scrub_goes_on(moments[to - 1].lab.controller, now.controller, shown)
  }
}
