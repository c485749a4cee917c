// What a backup and a restore achieve, in every timeline that the page can show.
import ./controller
import ./layout { capacity, no_two_bytes_share_a_place }
import ./timeline { Timeline, follows }

// The bytes that the ledger judges are those that were copied.
pub proof fn the_ledger_knows_the_tape(timeline: Timeline, at: Int, position: Int) {
  require 0 <= at < timeline.moments.size, 0 <= position < capacity

  spec moments = timeline.moments
  spec now = moments[at].lab
  claim if now.controller.tape is some(bytes) { bytes[position] == now.ledger.taped[position].byte }
  claim if now.controller.new_copy() is some(copied) and position < copied.size {
    copied[position] == now.ledger.copying[position].byte
  }

  decreases at

  if at > 0 {
    the_ledger_knows_the_tape(timeline, at - 1, position)
    before = moments[at - 1].lab
    prove follows(before, now, moments[at].event)
    match moments[at].event {
      :step(shown) => {
        controller.job_goes_on(before.controller, now.controller, shown)
        if before.controller.new_copy() is some(copied) {
          controller.backup_goes_on(before.controller, now.controller, shown, copied)
          no_two_bytes_share_a_place(before.array().layout, copied.size)
        }
      }
      :command(:cause(fault)) =>
        controller.job_outlasts_a_fault(before.controller, now.controller, fault)
      else => {}
    }
  }
}
