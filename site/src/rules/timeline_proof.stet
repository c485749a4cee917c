// What holds of every timeline that the page can show.
import ./controller
import ./lab { Command, Lab }
import ./rebuild
import ./rebuild_proof
import ./timeline { Moment, calls_for_rebuild, follows, is_unbroken }

pub proof fn rebuild_is_running(before: Lab, after: Lab, command: Command) {
  require before.obeys_to(after, command)
  claim if calls_for_rebuild(before, command) { after.is_rebuilding() }

  if command is :cause(fault) {
    controller.rebuild_outlasts_a_fault(before.controller, after.controller, fault)
  }
}

// From any step of a rebuild, and for as long as nobody interferes, the disks stay on course. When
// the controller stops, the rebuild is done.
pub proof fn rebuild_runs_its_course(moments: [Frozen<Moment>], from: Int, to: Int) {
  require is_unbroken(moments), 0 <= from <= to < moments.size
  require every index in from + 1..=to { moments[index].event is :step(_) }

  spec start = moments[from].lab
  spec now = moments[to].lab
  claim if start.is_rebuilding() {
    rebuild_proof.is_under_way(start.array(), now.array())
      and if now.is_busy() { now.is_rebuilding() } else { rebuild.is_over(now.array()) }
  }

  decreases to

  if from < to and start.is_rebuilding() and moments[to].event is :step(shown) {
    rebuild_runs_its_course(moments, from, to - 1)
    before = moments[to - 1].lab
    prove follows(before, now, :step(shown))
    controller.rebuild_goes_on(before.controller, now.controller, shown)
    if shown.latest_change() is some(change) {
      rebuild_proof.stays_under_way(start.array(), before.array(), now.array(), change)
    }
  }
}
