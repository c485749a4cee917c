// What a step or a fault does to the controller's jobs.
part of controller

// A rebuild's steps are all sound, and it stops only when there's nothing left that it can do.
pub proof fn rebuild_goes_on(now: Controller, next: Controller, shown: Progress) {
  require now.is_rebuilding(), now.steps_to(next, shown)
  claim match shown.latest_change() {
    some(change) => rebuild.is_sound(now.array, change) and now.array.becomes(next.array, change)
    none => next.array == now.array
  }

  claim if next.is_busy() { next.is_rebuilding() } else { rebuild.is_over(next.array) }
}

pub proof fn rebuild_outlasts_a_fault(now: Controller, next: Controller, fault: Fault) {
  require now.is_damaged_to(next, fault)
  claim if now.is_rebuilding() { next.is_rebuilding() }
}

// A step belongs to the job that's running, and never turns it into another.
pub proof fn job_goes_on(now: Controller, next: Controller, shown: Progress) {
  require now.steps_to(next, shown)
  claim now.is_about_to_wipe() == (shown.latest_change() == :wipe) and not next.is_about_to_wipe()
  claim if now.is_about_to_wipe() {
    not next.is_mid_column() and every operand in shown.work.operands { not operand.is_new() }
  }

  claim next.source() == now.source() or not next.is_busy()
  claim if now.source() is not none { shown.latest_change() is none | some(:write(_, _) | :wipe) }
  claim now.is_about_to_wipe() or shown.work.source() == now.source()
  claim if now.new_copy() is none {
    next.new_copy() is none
      and next.tape == now.tape
      and shown.latest_change() is not some(:back_up(_, _))
  }
}

pub proof fn job_outlasts_a_fault(now: Controller, next: Controller, fault: Fault) {
  require now.is_damaged_to(next, fault)
  claim next.is_about_to_wipe() == now.is_about_to_wipe() and next.source() == now.source()
  claim next.new_copy() == now.new_copy()
  claim every task in next.tasks { now.tasks.has(task) }
}

// A backup's step leaves the disks alone. It copies just what they give for the next place, or
// else gives up, and the tape changes only once the copy is complete.
pub proof fn backup_goes_on(now: Controller, next: Controller, shown: Progress, copied: [u8]) {
  require now.steps_to(next, shown), now.new_copy() is some(so_far) and so_far == copied
  claim next.array == now.array and copied.size < capacity and not now.is_mid_column()

  spec place = now.array.layout.place_of(copied.size)
  claim shown.latest_change()
    == if shown.is_finished() { some(backup.change_at(now.array, place)) } else { none }
  claim if not shown.is_finished() {
    next.new_copy() == now.new_copy() and next.tape == now.tape
  } else if now.array.recoverable_byte(place) is some(byte) {
    if copied.size + 1 < capacity {
      next.tape == now.tape and next.new_copy() is some(longer) and longer == copied + [byte]
    } else {
      not next.is_busy() and next.tape is some(filled) and filled == copied + [byte]
    }
  } else {
    not next.is_busy() and next.tape == now.tape
  }
}

// After a wipe, a place holds zero until the write that's waiting for it.
pub proof fn wipe_protects(
  now: Controller,
  next: Controller,
  shown: Progress,
  place: Place,
  wanted: u8,
) {
  require now.steps_to(next, shown), now.is_about_to_wipe(), now.array.layout.has(place)
  require now.writes_nothing_but(place, wanted)
  claim next.array.is_blank() and next.protects(place, wanted, 0)

  job_goes_on(now, next, shown)
}

// The column as it'll be once any write that's half made has been finished.
spec fn Controller.settled_column(self, place: Place) -> [u8?] {
  bytes = @array.column_at(place)
  current = @progress else return bytes
  made = current.taken - current.work.sum_size()
  if made > 0 { after_writes(bytes, place, current.work.changes[made..]) } else { bytes }
}

// Whether a place can only ever give `wanted`, or else `held` until its write has begun.
pub spec fn Controller.protects(self, place: Place, wanted: u8, held: u8) -> Bool {
  bytes = @settled_column(place)
  is_under_way = @is_mid_column() and @tasks[0] is :write(request) and request.writes_to(place)
  @writes_nothing_but(place, wanted)
    and (column.keeps(bytes, place.disk, wanted)
      or (not is_under_way and column.keeps(bytes, place.disk, held)))
}

pub proof fn step_protects(
  now: Controller,
  next: Controller,
  shown: Progress,
  place: Place,
  wanted: u8,
  held: u8,
) {
  require now.steps_to(next, shown), now.array.layout.holds_text(place)
  require now.protects(place, wanted, held), not now.is_about_to_wipe()
  claim next.protects(place, wanted, held)
  claim if shown.is_finished() and shown.work.has_new_byte_for(place) {
    next.protects(place, wanted, wanted)
  }

  // Once the wanted byte is on its disk, the one that it replaced can't come back.
  claim if shown.latest_change() is some(:write(to, _) | :refill(to, _))
      and to == place
      and next.array.byte(place) == wanted {
    next.protects(place, wanted, wanted)
  }

  // A write puts nothing else there, and a rebuild only what the column held.
  claim if next.array.byte(place) is some(byte) {
    match shown.latest_change() {
      some(:write(to, _)) if to == place => byte == wanted
      some(:refill(to, _)) if to == place => byte == wanted or byte == held
      else => true
    }
  }

  prove every task in next.tasks { now.tasks.has(task) or task is :back_up(_) }
  prove next.writes_nothing_but(place, wanted)

  (before, after) = (now.array.column_at(place), next.array.column_at(place))
  if shown.latest_change() is some(change) {
    match now.tasks[0] {
      :write(request) => {
        write_goes_on(now, next, shown, place)
        if not now.is_mid_column() {
          writing_proof.write_is_safe(now.array, request, shown.work.changes, place, wanted)
          writing_proof.write_is_safe(now.array, request, shown.work.changes, place, held)
        }
      }
      :back_up(_) => prove not now.is_mid_column() and not next.is_mid_column() and after == before
      else => {
        prove not now.is_mid_column() and not next.is_mid_column()
        repair_keeps(now.array, next.array, change, place, wanted)
        repair_keeps(now.array, next.array, change, place, held)
      }
    }
  } else {
    prove not now.is_mid_column() and not next.is_mid_column()
  }
}

// A write is decided by its first change. The later ones only bring the disks to that end.
proof fn write_goes_on(now: Controller, next: Controller, shown: Progress, place: Place) {
  require now.steps_to(next, shown), now.array.layout.has(place)
  require shown.latest_change() is some(:write(_, _))
  claim next.settled_column(place)
    == if now.is_mid_column() {
      now.settled_column(place)
    } else {
      after_writes(now.array.column_at(place), place, shown.work.changes)
    }

  made = shown.taken - shown.work.sum_size() - 1
  left = shown.work.changes[made..]
  prove next.array.column_at(place) == after_write(now.array.column_at(place), place, left[0])
}

// Neither a rebuild nor a scrub disturbs a byte that its column keeps.
proof fn repair_keeps(now: Array, next: Array, change: Change, place: Place, value: u8) {
  require now.layout.holds_text(place),
    now.allows(change),
    now.becomes(next, change),
    change != :wipe
  require if change is :write(to, _) { column.is_mismatched(now.column_at(to)) }

  spec before = now.column_at(place)
  spec after = next.column_at(place)
  claim if column.keeps(before, place.disk, value) { column.keeps(after, place.disk, value) }

  match change {
    :refill(to, _) if to.shares_column(place) => {
      prove every disk, byte in before { disk == to.disk or byte is not none } by {
        prove now.stripes[to.stripe].is_missing(to.disk)
      }

      column.one_byte_differs(before, after, to.disk)
    }
    :write(to, _) if to.shares_column(place) => {}
    else => prove after == before
  }
}

// A fault that can be noticed may lose a byte, but never changes it, even in the middle of a write.
pub proof fn gap_protects(
  now: Controller,
  next: Controller,
  fault: Fault,
  place: Place,
  wanted: u8,
  held: u8,
) {
  require now.is_damaged_to(next, fault), fault is not :flip_bit(_), now.array.layout.has(place)
  require now.protects(place, wanted, held)
  claim next.protects(place, wanted, held)

  (before, after) = (now.array.column_at(place), next.array.column_at(place))
  if now.progress is some(current) and current.has_begun_writing() {
    gaps_stay_gaps(
      after,
      before,
      place,
      current.work.changes[current.taken - current.work.sum_size()..],
    )
  }

  column.gaps_mislead_nobody(
    next.settled_column(place),
    now.settled_column(place),
    place.disk,
    wanted,
  )
  column.gaps_mislead_nobody(
    next.settled_column(place),
    now.settled_column(place),
    place.disk,
    held,
  )
}

proof fn gaps_stay_gaps(damaged: [u8?], whole: [u8?], at: Place, changes: [Change]) {
  require column.is_part_of(damaged, whole)
  claim column.is_part_of(after_writes(damaged, at, changes), after_writes(whole, at, changes))
  decreases changes.size

  if changes.first() is some(first) {
    gaps_stay_gaps(after_write(damaged, at, first), after_write(whole, at, first), at, changes[1..])
  }
}

// A byte is waiting to be written until the step that finishes its column.
pub proof fn step_forgets_no_byte(
  now: Controller,
  next: Controller,
  shown: Progress,
  place: Place,
) {
  require now.steps_to(next, shown), now.will_write(place)
  claim next.will_write(place) or (shown.is_finished() and shown.work.has_new_byte_for(place))
}

pub proof fn fault_forgets_no_byte(now: Controller, next: Controller, fault: Fault, place: Place) {
  require now.is_damaged_to(next, fault), now.will_write(place)
  claim next.will_write(place)
}

pub proof fn scrub_goes_on(now: Controller, next: Controller, shown: Progress) {
  require now.is_scrubbing(), now.steps_to(next, shown)
  claim next.is_scrubbing()

  prove every task in next.tasks { now.tasks.has(task) }
  prove every stripe, held in next.array.stripes {
    every offset, bytes in held.columns {
      not column.is_mismatched(bytes) or next.tasks.has(:scrub(stripe, offset))
    }
  } by {
    place = Place { stripe, offset, disk: 0 }
    if shown.latest_change() is not none { write_goes_on(now, next, shown, place) }
    if now.tasks[0] == :scrub(stripe, offset) {
      scrub.leaves_consistent(shown.work.changes, now.array, place)
    } else {
      prove bytes == now.array.column_at(place)
    }
  }
}
