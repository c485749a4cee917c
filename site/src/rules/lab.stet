// The whole experiment at one moment: the controller with its disks, and the ledger beside it.
import ./array { Array, Change, Fault }
import ./character { Character }
import ./controller { Controller, Progress }
import ./layout { Layout, capacity }
import ./ledger { Copied, Ledger, Leftover, Message, Origin, byte_of }
import ./rebuild
import ./work { Source, Work }
import ./writing

pub type Job = write(Message) | rebuild | scrub | back_up | restore

// What an apprentice can do.
pub type Command = start(Job) | cause(Fault) | cut_power | stop_job

pub type Lab {
  pub readonly controller: Controller,
  pub readonly ledger: Ledger = Ledger(),
  pub readonly latest_job: Job? = none,
}

pub fn Lab.new(layout: Layout) -> Lab { Lab { controller: Controller(layout) } }

pub spec fn Lab.is_new(self) -> Bool {
  not @is_busy()
    and @array().is_blank()
    and @controller.tape is none
    and @ledger.text == ""
    and @ledger.earlier_texts.is_empty()
    and every position in 0..capacity {
      not @ledger.is_unfinished(position)
        and @ledger.origin(position) == :ordinary
        and @ledger.leftover(position) == Leftover {}
        and @ledger.copying[position] == Copied {}
        and @ledger.taped[position] == Copied {}
        and not @ledger.is_flipped(position)
    }
}

pub fn Lab.array(self) -> read Array { @controller.array }

pub fn Lab.characters(self) -> List<Character> {
  character.judge_all(@ledger, @array(), @is_writing())
}

pub fn Lab.is_busy(self) -> Bool { @controller.is_busy() }

pub fn Lab.running_job(self) -> Job? {
  if @is_busy() { @latest_job } else { none }
}

pub fn Lab.is_writing(self) -> Bool { @controller.is_writing() }

pub spec fn Lab.is_restoring(self) -> Bool { @controller.is_restoring() }

pub spec fn Lab.is_rebuilding(self) -> Bool { @controller.is_rebuilding() }

pub fn Lab.accepts(self, command: Command) -> Bool {
  claim if command == :start(:rebuild) {
    result == (not @is_busy() and not rebuild.is_over(@array()))
  }

  claim if command == :start(:back_up) { result == not @is_busy() }
  claim if command == :start(:restore) {
    result == (not @is_busy() and @controller.tape is not none)
  }

  // An idle lab refuses to write only the text that it has already written in full.
  claim if command is :start(:write(text)) {
    is_written = text == @ledger.text
      and every position in 0..capacity { not @ledger.is_unfinished(position) }
    result == (not @is_busy() and not is_written)
  }

  match command {
    :start(job) => not @is_busy() and @has_work_for(job)
    :cause(fault) => @array().can_suffer(fault)
    :cut_power | :stop_job => @is_busy()
  }
}

fn Lab.has_work_for(self, job: Job) -> Bool {
  match job {
    // Zeros at the end of a text look like padding, so a new text may have no byte to change.
    :write(text) => text != @ledger.text or not @ledger.positions_to_write(text).is_empty()
    :rebuild => rebuild.next_work(@array()) is not none
    :scrub => @array().stripes.any(stripe => stripe.is_whole())
    :back_up => true
    :restore => @controller.tape is not none
  }
}

// Whether `next` is this lab just after a command.
pub spec fn Lab.obeys_to(self, next: Lab, command: Command) -> Bool {
  latest_job = if command is :start(job) { some(job) } else { @latest_job }
  next.latest_job == latest_job and match command {
    :start(job) => not @is_busy()
      and next.array() == @array()
      and next.controller.tape == @controller.tape
      and not next.controller.is_mid_column()
      and (next.controller.new_copy() is not none) == (job == :back_up)
      and next.controller.is_about_to_wipe() == (job == :restore)
      and next.is_restoring() == (job == :restore)
      and (job is :write(_) or not next.is_writing())
      and @starts(next, job)
    :cause(fault) => @controller.is_damaged_to(next.controller, fault)
      and next.ledger.text == @ledger.text
      and next.ledger.earlier_texts == @ledger.earlier_texts
      and @ledger.has_same_copies(next.ledger)
      and every position in 0..capacity {
        is_flipped = fault == :flip_bit(@array().layout.place_of(position))
        next.ledger.earlier_values(position) == @ledger.earlier_values(position)
          and next.ledger.is_unfinished(position) == @ledger.is_unfinished(position)
          and next.ledger.leftover(position) == @ledger.leftover(position)
          and next.ledger.origin(position)
            == (if is_flipped { :ordinary } else { @ledger.origin(position) })
          and next.ledger.is_flipped(position) == (@ledger.is_flipped(position) != is_flipped)
      }
    :cut_power | :stop_job => next.array() == @array()
      and next.controller.tape == @controller.tape
      and next.ledger == @ledger
      and not next.is_busy()
      and if command == :stop_job { not @controller.is_mid_column() }
  }
}

spec fn Lab.starts(self, next: Lab, job: Job) -> Bool {
  match job {
    :write(text) => @ledger.begins(next.ledger, text) and every position in 0..capacity {
      place = @array().layout.place_of(position)
      next.controller.writes_nothing_but(place, byte_of(text, position))
        and (if @ledger.needs_writing(position, text) {
          next.controller.will_write(place)
        } else {
          position >= text.size or not next.controller.will_write(place)
        })
    }
    :rebuild => next.ledger == @ledger and next.is_rebuilding()
    :scrub => next.ledger == @ledger and next.controller.is_scrubbing()
    :back_up => next.ledger == @ledger and next.controller.new_copy()?.size == 0
    :restore => next.ledger == @ledger
      and @controller.tape is some(bytes)
      and every position in 0..capacity {
        place = @array().layout.place_of(position)
        next.controller.will_write(place)
          and next.controller.writes_nothing_but(place, bytes[position])
      }
  }
}

// A stop is obeyed only between columns, and the job may have ended while it waited for that.
pub fn Lab.obey(edit self, command: Command) {
  require if command == :stop_job { not @controller.is_mid_column() } else { @accepts(command) }
  claim (old self).obeys_to(self, command)

  match command {
    :start(job) => @start(job)
    :cause(fault) => {
      @controller.suffer(fault)
      if fault is :flip_bit(place) and @array().layout.position_at(place) is some(position) {
        @ledger.note_flipped(position)
      }
    }
    :cut_power | :stop_job => @controller.drop_job()
  }
}

fn Lab.start(edit self, job: Job) {
  proved require @accepts(:start(job))
  claim (old self).obeys_to(self, :start(job))

  @latest_job = job
  match job {
    :write(text) => {
      positions = @ledger.positions_to_write(text)
      requests = writing.requests(@array().layout, :text, text.bytes, positions)
      @ledger.begin_write(text)
      @controller.start_write(requests)
    }
    :rebuild => @controller.start_rebuild()
    :scrub => @controller.start_scrub()
    :back_up => @controller.start_backup()
    :restore => @controller.start_restore()
  }
}

// Whether `next` is this lab one step later.
pub spec fn Lab.steps_to(self, next: Lab, shown: Progress) -> Bool {
  @controller.steps_to(next.controller, shown)
    and next.latest_job == @latest_job
    and next.ledger.text == @ledger.text
    and next.ledger.earlier_texts == @ledger.earlier_texts
    and match shown.latest_change() {
      some(:wipe) => @ledger.wipes(next.ledger)
      some(:back_up(place, byte)) => @array().layout.has(place)
        and @array().layout.position_at(place) is some(position)
        and @ledger.copies(next.ledger, position, byte, @array().byte(place) is not none)
      else => @ledger.has_same_copies(next.ledger)
    }
    and if shown.latest_change() != :wipe {
      every position in 0..capacity { @keeps_track(next, shown, position) }
    }
}

// What a step other than a wipe does to the ledger's entry for a position.
spec fn Lab.keeps_track(self, next: Lab, shown: Progress, position: Int) -> Bool {
  (before, after, place) = (@ledger, next.ledger, @array().layout.place_of(position))
  put_by: Origin? = match shown.latest_change() {
    some(:refill(to, _)) if to == place => :rebuild
    some(:write(to, _)) if to == place => if shown.work.source() == :tape {
      :restore
    } else {
      :ordinary
    }
    else => none
  }

  put = if put_by is none { none } else { next.array().byte(place) }
  has_landed = put == byte_of(before.text, position)
  leftover = if has_landed {
    Leftover {}
  } else if before.leftover(position).is_from_tape(put) {
    Leftover { ..before.leftover(position), is_wiped: false }
  } else {
    before.leftover(position)
  }

  is_settled = shown.is_finished() and shown.work.has_new_byte_for(place)
  after.origin(position) == (put_by else before.origin(position))
    and after.is_flipped(position) == (before.is_flipped(position) and put_by is none)
    and if is_settled {
      shown.work.source() is some(source) and before.finishes(after, position, source)
    } else {
      after.leftover(position) == leftover
        and after.earlier_values(position)
          == (if has_landed { [] } else { before.earlier_values(position) })
        and after.is_unfinished(position) == before.is_unfinished(position)
    }
}

pub fn Lab.step(edit self) -> ignorable Progress {
  require @is_busy()
  claim never panics except ["deep recursion"]
  claim terminates
  claim (old self).steps_to(self, result)
  claim @controller.is_nearer_its_end(old @controller)

  progress = @controller.step()
  if progress.latest_step() is :change(change) { @note_change(change, progress.work) }
  if progress.is_finished() { @note_finished(progress.work) }

  // Stated by itself, this is much quicker to prove.
  prove if progress.latest_change() != :wipe {
    every position in 0..capacity { (old self).keeps_track(self, progress, position) }
  } by {
    cases progress.is_finished()
  }

  progress
}

pub fn Lab.finish_job(edit self) {
  claim terminates
  claim (old self).is_busy() or identical(self, old self)

  while @is_busy() {
    decreases (@controller.work_left(), @controller.steps_left())

    @step()
  }
}

fn Lab.note_change(edit self, change: Change, work: Work) {
  layout = @array().layout
  match change {
    :write(place, _) if layout.position_at(place) is some(position) => {
      origin: Origin = if work.source() == :tape { :restore } else { :ordinary }
      @ledger.note_put(position, @array().byte(place), origin)
    }
    :refill(place, _) if layout.position_at(place) is some(position) =>
      @ledger.note_put(position, @array().byte(place), :rebuild)
    :back_up(place, byte) if layout.position_at(place) is some(position) =>
      @ledger.note_copied(position, byte, @array().byte(place) is not none)
    :wipe => @ledger.note_wiped()
    else => {}
  }
}

// Whether `next` is this lab's ledger once a position's byte from `source` has been written, or
// has that position as it was if there's no source.
spec fn Lab.settles(self, next: Ledger, position: Int, source: Source?) -> Bool {
  next.origin(position) == @ledger.origin(position)
    and next.is_flipped(position) == @ledger.is_flipped(position)
    and if source is some(written) {
      @ledger.finishes(next, position, written)
    } else {
      next.earlier_values(position) == @ledger.earlier_values(position)
        and next.leftover(position) == @ledger.leftover(position)
        and next.is_unfinished(position) == @ledger.is_unfinished(position)
    }
}

fn Lab.note_finished(edit self, work: Work) {
  claim @controller == old @controller and @latest_job == old @latest_job
  claim @ledger.text == old @ledger.text and @ledger.earlier_texts == old @ledger.earlier_texts
  claim @ledger.has_same_copies(old @ledger)
  claim every position in 0..capacity {
    is_settled = work.has_new_byte_for(@array().layout.place_of(position))
    (old self).settles(@ledger, position, if is_settled { work.source() } else { none })
  }

  source = work.source() else return
  layout = @array().layout
  for done, operand in work.operands {
    invariant every position in 0..capacity {
      is_settled = any other in work.operands[..done] {
        other.is_new() and other.place == layout.place_of(position)
      }

      (old self).settles(@ledger, position, if is_settled { source } else { none })
    }

    if operand.is_new() and layout.position_at(operand.place) is some(position) {
      @ledger.note_finished(position, source)
    }
  }
}
