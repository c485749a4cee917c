// Says in words what has just happened.
import ./notation { disk_name, hex, parity_name, stripe_name }
import ./rules/array { Array, Change, Fault }
import ./rules/controller { Progress }
import ./rules/lab { Command, Job, Lab }
import ./rules/layout { Layout, Place, capacity }
import ./rules/timeline { Moment }
import ./rules/work { Operand, Work }

pub data Caption { title: Text, detail: Text }

pub fn caption(moment: Moment) -> Caption {
  array = moment.lab.array()
  match moment.event {
    :begin => Caption {
      title: "Blank disks",
      detail: "Every byte is zero, so every stripe starts out consistent.",
    }
    :command(command) => Caption {
      title: notation.command_name(command),
      detail: explain_command(moment.lab, command),
    }
    :step(progress) => Caption {
      title: work_title(array.layout, progress.work),
      detail: explain_step(array, progress),
    }
  }
}

fn explain_command(lab: Lab, command: Command) -> Text {
  array = lab.array()
  parity = parity_name(array.layout)
  match command {
    :start(:write(_)) =>
      "Each byte goes to its disk first, and its {parity} follows in a separate write."
    :start(:rebuild) =>
      "The controller has only the surviving disks to go on. It never sees your text."
    :start(:scrub) =>
      "The controller reads every whole stripe, and rewrites any {parity} that doesn't match."
    :start(:back_up) => "The controller copies what the disks hold, right or wrong. The tape changes only at the last byte."
    :start(:restore) => "The disks are wiped, and get what the tape has. Anything written since the backup will be gone."
    :cause(fault) => explain_fault(fault)
    :cut_power if lab.latest_job == :back_up =>
      "The controller has forgotten its job and its unfinished copy. The tape is as it was."
    :cut_power => if array.has_mismatch() {
      "The controller has forgotten its job, and doesn't know that a stripe no longer matches its {parity}."
    } else {
      "The controller has forgotten its job. The disks keep whatever had reached them."
    }
    :stop_job => explain_stop(lab.latest_job else panic("only a job can be stopped"), parity)
  }
}

fn explain_stop(job: Job, parity: Str) -> Text {
  match job {
    :write(_) | :restore => "Unlike a power cut, a stop waits until what was written has its {parity}. Write sends anything that's left."
    :rebuild => "The disks keep whatever had been rebuilt. Rebuild carries on from there."
    :scrub => "The disks keep whatever had been mended. The next scrub starts from the top."
    :back_up => "The unfinished copy is dropped, and the tape is as it was. The next backup starts from the top."
  }
}

fn explain_fault(fault: Fault) -> Text {
  match fault {
    :fail_disk(_) => "Everything on it is gone, which is one block from every stripe."
    :spoil_block(stripe, _) =>
      "Its block of {stripe_name(stripe)} can't be read any more, and the controller can tell."
    :flip_bit(place) => "A byte of {stripe_name(place.stripe)} has changed. The disk still reads it out without complaint."
  }
}

fn work_title(layout: Layout, current: Work) -> Text {
  action = match current.purpose {
    :replace => return "Fitting a new disk"
    :report_lost => return "Reporting a loss"
    :abandon_backup => return "Giving up the backup"
    :back_up => "Backing up"
    :wipe => return "Wiping the disks"
    :write_column => if current.source() == :tape { "Restoring" } else { "Writing" }
    :patch_parity => "Updating"
    :recalculate_parity => if layout == :mirror { "Updating" } else { "Working round a gap in" }
    :write_unprotected => "Writing without {parity_name(layout)} to"
    :rebuild => "Rebuilding"
    :check_parity => "Checking"
  }

  place = current.operands[0].place
  "{action} {stripe_name(place.stripe)}, byte {place.offset + 1}"
}

fn explain_step(array: Array, progress: Progress) -> Text {
  current = progress.work
  match progress.latest_step() {
    :read(index) => explain_read(array.layout, current.operands[index])
    :xor(index) => explain_xor(array.layout, current, index)
    :change(change) => explain_change(array, change)
  }
}

fn explain_read(layout: Layout, operand: Operand) -> Text {
  "Read {describe(layout, operand.place, operand.value)} from {disk_name(operand.place.disk)}."
}

fn explain_xor(layout: Layout, current: Work, index: Int) -> Text {
  before = work.xor_all(current.operands[..index])
  total = work.xor_all(current.operands[..index + 1])
  sum = "{hex(before)} ⊕ {hex(current.operands[index].value)} = {hex(total)}."
  is_last = index == current.operands.size - 1
  remark = match current.purpose {
    :patch_parity if not is_last => "Those are the bits that the new byte changes."
    :patch_parity => "Changing the same bits of the old parity gives the new one."
    _ if current.has_expected_parity_at(index) => "That's what the parity should be."
    _ if not is_last => "A bit is 1 wherever the two bytes differ."
    :rebuild | :back_up => "If the stripe was consistent, that's the missing byte."
    :check_parity if total == 0 => "Zero means that the {parity_name(layout)} matches."
    :check_parity => "That should be zero, so the controller blames the {parity_name(layout)}."
    else => "That's the parity."
  }

  "{sum} {remark}"
}

// The array is as the change has left it.
fn explain_change(array: Array, change: Change) -> Text {
  match change {
    :write(place, value) if array.byte(place) is none => "Skip writing {describe(array.layout, place, value)}, since its block on {disk_name(place.disk)} is missing."
    :write(place, value) | :refill(place, value) =>
      "Write {describe(array.layout, place, value)} to {disk_name(place.disk)}."
    :replace(disk) =>
      "{disk_name(disk)} is swapped for an empty one. Its blocks are missing until they're rebuilt."
    :report_lost(stripe) => "{stripe_name(stripe)} is missing {array.missing_disks(stripe).size} blocks, and can survive losing only one. It's reported lost, and nothing is guessed."
    :wipe =>
      "Any failed disk is replaced, and every byte is set to zero. Nothing is missing or lost now."
    :back_up(place, value) => explain_copy(array, place, value)
    :abandon_backup(stripe) => "{stripe_name(stripe)} is missing {array.missing_disks(stripe).size} blocks, so the backup has failed. Nothing is guessed, and the tape is as it was."
  }
}

fn explain_copy(array: Array, place: Place, value: u8) -> Text {
  position = array.layout.position_at(place) else panic("only text is backed up")
  var words = "Copy {describe(array.layout, place, value)} as byte {position + 1} of {capacity}."
  if array.byte(place) is none { words.add(" It stays missing on {disk_name(place.disk)}.") }
  if position == capacity - 1 { words.add(" The new copy now replaces the tape.") }
  words
}

fn describe(layout: Layout, place: Place, value: u8) -> Text {
  if layout.is_parity(place) { return "the {parity_name(layout)} {hex(value)}" }
  if notation.glyph(value) is some(glyph) { "“{glyph}” ({hex(value)})" } else { hex(value) }
}
