// The whole experiment at one moment: the controller with its disks, and the ledger beside it.
import ./array { Array, Change, Fault }
import ./controller { Controller, Progress }
import ./layout { Layout }
import ./ledger { Character, Ledger, Message }
import ./rebuild
import ./work { Work }
import ./writing

pub type Job = write(Message) | rebuild | scrub

// What an apprentice can do.
pub type Command = start(Job) | cause(Fault) | cut_power

pub type Lab {
  pub readonly controller: Controller,
  pub readonly ledger: Ledger = Ledger(),
  latest_job: Job? = none,
}

pub fn Lab.new(layout: Layout) -> Lab { Lab { controller: Controller(layout) } }

pub fn Lab.array(self) -> read Array { @controller.array }

pub fn Lab.characters(self) -> List<Character> { @ledger.characters(@array()) }

pub fn Lab.is_busy(self) -> Bool { @controller.is_busy() }

pub fn Lab.running_job(self) -> Job? {
  if @is_busy() { @latest_job } else { none }
}

pub spec fn Lab.is_rebuilding(self) -> Bool { @controller.is_rebuilding() }

pub fn Lab.accepts(self, command: Command) -> Bool {
  claim if command == :start(:rebuild) {
    result == (not @is_busy() and not rebuild.is_over(@array()))
  }

  match command {
    :start(job) => not @is_busy() and @has_work_for(job)
    :cause(fault) => @array().can_suffer(fault)
    :cut_power => @is_busy()
  }
}

fn Lab.has_work_for(self, job: Job) -> Bool {
  match job {
    :write(text) => not @ledger.positions_to_write(text).is_empty()
    :rebuild => rebuild.next_work(@array()) is not none
    :scrub => @array().stripes.any(stripe => stripe.is_whole())
  }
}

// Whether `next` is this lab just after a command.
pub spec fn Lab.obeys_to(self, next: Lab, command: Command) -> Bool {
  match command {
    :start(job) => next.array() == @array() and if job == :rebuild { next.is_rebuilding() }
    :cause(fault) => @controller.is_damaged_to(next.controller, fault)
    :cut_power => next.array() == @array() and not next.is_busy()
  }
}

pub fn Lab.obey(edit self, command: Command) {
  require @accepts(command)
  claim (old self).obeys_to(self, command)

  match command {
    :start(job) => @start(job)
    :cause(fault) => {
      @controller.suffer(fault)
      if fault is :flip_bit(place) and @array().layout.position_at(place) is some(position) {
        @ledger.note_replaced(position)
      }
    }
    :cut_power => @controller.cut_power()
  }
}

fn Lab.start(edit self, job: Job) {
  @latest_job = job
  match job {
    :write(text) => {
      requests = writing.requests(@array().layout, text.bytes, @ledger.positions_to_write(text))
      @ledger.begin_write(text)
      @controller.start_write(requests)
    }
    :rebuild => @controller.start_rebuild()
    :scrub => @controller.start_scrub()
  }
}

// Whether `next` is this lab one step later.
pub spec fn Lab.steps_to(self, next: Lab, shown: Progress) -> Bool {
  @controller.steps_to(next.controller, shown)
}

pub fn Lab.step(edit self) -> ignorable Progress {
  require @is_busy()
  claim never panics except ["deep recursion"]
  claim terminates
  claim (old self).steps_to(self, result)
  claim @controller.is_nearer_its_end(old @controller)

  progress = @controller.step()
  if progress.latest_step() is :change(change) { @note_change(change) }
  if progress.is_finished() { @note_finished(progress.work) }
  progress
}

pub fn Lab.finish_job(edit self) {
  claim terminates
  claim (old self).is_busy() or identical(self, old self)

  while @is_busy() {
    decreases (@controller.work_left(), @controller.steps_left())

    @step()
  }
}

fn Lab.note_change(edit self, change: Change) {
  layout = @array().layout
  match change {
    :write(place, _) if layout.position_at(place) is some(position) =>
      @ledger.note_replaced(position)
    :restore(place, _) if layout.position_at(place) is some(position) =>
      @ledger.note_rebuilt(position)
    else => {}
  }
}

fn Lab.note_finished(edit self, work: Work) {
  layout = @array().layout
  for operand in work.operands {
    if operand.is_new and layout.position_at(operand.place) is some(position) {
      @ledger.note_write_finished(position)
    }
  }
}
