// The controller runs one job at a time, a step at a time. It holds the bytes of a write until
// they're on the disks, and those of a backup until it has them all. It has no other knowledge of
// the text.
import ./array { Array, Change, Fault, after_write, after_writes }
import ./backup { Tape }
import ./column
import ./layout { Layout, Place, capacity }
import ./rebuild
import ./scrub
import ./work { Source, Step, Work }
import ./writing { Request }
import ./writing_proof

part controller_proof

type Task =
  | write(Request)
  | scrub(stripe: Int, offset: Int)
  | rebuild
  | back_up(copied: List<u8>)
  | wipe

spec fn Task.fits(self, layout: Layout) -> Bool {
  match self {
    :write(request) => request.fits(layout)
    :scrub(stripe, offset) => layout.has(Place { stripe, offset, disk: 0 })
    :rebuild | :wipe => true
    :back_up(copied) => copied.size < capacity
  }
}

// A wipe is the start of a restore.
fn Task.source(self) -> Source? {
  match self {
    :write(request) => request.source()
    :wipe => :tape
    :scrub(_, _) | :rebuild | :back_up(_) => none
  }
}

// A piece of work, and how many of its steps have been taken.
pub data Progress { work: Work, taken: Int = 0 }

pub fn Progress.steps_taken(self) -> List<Step> { @work.steps()[..@taken] }

pub fn Progress.latest_step(self) -> Step {
  claim @latest_change() == if result is :change(change) { change } else { none }

  @work.steps()[@taken - 1]
}

pub spec fn Progress.latest_change(self) -> Change? {
  @work.changes.get(@taken - @work.sum_size() - 1)
}

// A byte on its way between a disk and the controller.
pub data Transfer { place: Place, is_write: Bool }

pub fn Progress.latest_transfer(self) -> Transfer? {
  match @latest_step() {
    :read(index) => Transfer { place: @work.operands[index].place, is_write: false }
    :change(:write(place, _) | :refill(place, _)) => Transfer { place, is_write: true }
    else => none
  }
}

pub fn Progress.is_finished(self) -> Bool { @steps_left() == 0 }

fn Progress.steps_left(self) -> Int { @work.sum_size() + @work.changes.size - @taken }

fn Progress.has_begun_writing(self) -> Bool { @taken > @work.sum_size() }

// `progress` belongs to the first task.
pub type Controller {
  pub readonly array: Array,
  pub readonly tape: Tape? = none,
  tasks: List<Task> = [],
  progress: Progress? = none,
}
  claim every task in @tasks { task.fits(@array.layout) }
  claim is_one_job(@tasks)
  claim is_in_hand(@progress, @tasks, @array)

// A rebuild or a backup is a single task, and only the first of a job's tasks can be a wipe. All of
// a job's new bytes have one source.
spec fn is_one_job(tasks: [Task]) -> Bool {
  tasks.size == 1 or every at, task in tasks {
    (task is :write(_) | :scrub(_, _) or (at == 0 and task == :wipe))
      and task.source() == tasks[0].source()
  }
}

// Until the first task's work begins to write, it's right for the disks as they are now, whatever
// has befallen them. Only a write has more than one change, so only a write is ever half made.
spec fn is_in_hand(progress: Progress?, tasks: [Task], array: Array) -> Bool {
  current = progress else return tasks.is_empty()
  not tasks.is_empty()
    and current.taken >= 0
    and current.taken < current.work.sum_size() + current.work.changes.size
    and if current.has_begun_writing() {
      tasks[0] is :write(request)
        and writing.is_made_of(current.work, request)
        and every change in current.work.changes {
          change is :write(place, value)
            and array.layout.has(place)
            and (array.layout.is_parity(place)
              or work.has_new_byte(request.new_bytes(), place, value))
        }
    } else {
      is_right_for(current.work, tasks[0], array)
    }
}

spec fn is_right_for(planned: Work, task: Task, array: Array) -> Bool {
  only_reads = every operand in planned.operands { not operand.is_new() }
  planned.reads_from(array) and match task {
    :write(request) =>
      writing.carries_out(planned.changes, request, array) and writing.is_made_of(planned, request)
    :scrub(stripe, offset) => only_reads and scrub.mends(planned.changes, array, stripe, offset)
    :rebuild =>
      only_reads and planned.changes.size == 1 and rebuild.is_sound(array, planned.changes[0])
    :back_up(copied) => only_reads
      and planned.changes == [backup.change_at(array, array.layout.place_of(copied.size))]
    :wipe => planned.operands.is_empty() and planned.changes == [:wipe]
  }
}

pub fn Controller.new(layout: Layout) -> Controller { Controller { array: Array(layout) } }

pub fn Controller.is_busy(self) -> Bool { @progress is not none }

// Where the running job's new bytes come from, or none if it's neither a write nor a restore.
pub fn Controller.source(self) -> Source? { @tasks.first()?.source() }

pub fn Controller.is_writing(self) -> Bool { @source() == :text }

pub spec fn Controller.is_restoring(self) -> Bool { @source() == :tape }

pub spec fn Controller.is_rebuilding(self) -> Bool { @tasks.first() == :rebuild }

pub spec fn Controller.is_about_to_wipe(self) -> Bool { @tasks.first() == :wipe }

// The bytes that a backup has copied so far, or none if no backup is running.
pub fn Controller.new_copy(self) -> read List<u8>? {
  if @tasks.first() is some(:back_up(copied)) { copied } else { none }
}

// Whether it has nothing to do but scrub, and will come to every column that's mismatched.
pub spec fn Controller.is_scrubbing(self) -> Bool {
  (every task in @tasks { task is :scrub(_, _) }) and every stripe, held in @array.stripes {
    every offset, bytes in held.columns {
      not column.is_mismatched(bytes) or @tasks.has(:scrub(stripe, offset))
    }
  }
}

pub spec fn Controller.will_write(self, place: Place) -> Bool {
  claim if result { @source() is not none }

  any task in @tasks { task is :write(request) and request.writes_to(place) }
}

pub spec fn Controller.writes_nothing_but(self, place: Place, value: u8) -> Bool {
  every task in @tasks {
    if task is :write(request) {
      every byte in request.new_bytes() { byte.place != place or byte.value == value }
    }
  }
}

pub fn Controller.start_write(edit self, requests: [Request]) {
  proved require every request in requests {
    request.fits(@array.layout) and request.source() == :text
  }

  claim @array == old @array and @tape == old @tape and not @is_mid_column()
  claim @tasks.size == requests.size
    and every at, request in requests { @tasks[at] == :write(request) }

  @start(requests.map(request => Task.write(request)))
}

pub fn Controller.start_rebuild(edit self) {
  claim @array == old @array and @tape == old @tape and not @is_mid_column()
  claim @is_rebuilding() == not rebuild.is_over(@array)

  @start([:rebuild])
}

pub fn Controller.start_scrub(edit self) {
  claim @array == old @array and @tape == old @tape and not @is_mid_column() and @is_scrubbing()

  var tasks = List<Task>()
  for stripe in 0..@array.layout.stripe_count {
    for offset in 0..@array.layout.block_size { tasks.push(:scrub(stripe, offset)) }
  }

  prove every stripe in 0..@array.layout.stripe_count {
    every offset in 0..@array.layout.block_size { tasks.has(:scrub(stripe, offset)) }
  }

  @start(tasks)

  prove every task in @tasks { task is :scrub(_, _) }

  // The only columns that are dropped have a gap, and so can't be mismatched.
  prove every stripe, held in @array.stripes {
    every offset, bytes in held.columns { bytes.has(none) or @tasks.has(:scrub(stripe, offset)) }
  }
}

pub fn Controller.start_backup(edit self) {
  claim @array == old @array and @tape == old @tape and not @is_mid_column()
  claim @new_copy() is some(copied) and copied.is_empty()

  @start([:back_up([])])
}

// A restore is a wipe, and then an ordinary write of all that's on the tape.
pub fn Controller.start_restore(edit self) {
  require @tape is not none
  claim @array == old @array and @tape == old @tape and not @is_mid_column()
  claim @is_about_to_wipe() and @tape is some(bytes) and every position in 0..capacity {
    place = @array.layout.place_of(position)
    @will_write(place) and @writes_nothing_but(place, bytes[position])
  }

  bytes = @tape else panic("there's a tape")
  requests =
    writing.requests(@array.layout, :tape, bytes, List.filled_by(capacity, position => position))
  @start([Task.wipe] + requests.map(request => Task.write(request)))
}

// Whether `next` is this controller one step later, where `shown` is what that step shows.
pub spec fn Controller.steps_to(self, next: Controller, shown: Progress) -> Bool {
  before = @progress else return false
  is_next_step = shown == Progress { ..before, taken: before.taken + 1 }

  // During a sum, the disks hold the bytes that it reads.
  is_as_shown = match shown.latest_change() {
    some(:back_up(_, _) | :abandon_backup(_)) => next.array == @array
    some(change) => @array.becomes(next.array, change)
    none => next.array == @array and shown.work.reads_from(@array)
  }

  goes_on = if shown.is_finished() {
    @moves_on_to(next, shown) and if next.progress is some(first) { first.taken == 0 }
  } else {
    next.tasks == @tasks and next.progress == shown and next.tape == @tape
  }

  is_next_step and is_as_shown and goes_on
}

// What becomes of the tasks and the tape when a piece of work is finished.
spec fn Controller.moves_on_to(self, next: Controller, shown: Progress) -> Bool {
  if @new_copy() is some(copied) and shown.latest_change() is some(:back_up(_, byte)) {
    return if copied.size + 1 < capacity {
      next.tape == @tape and next.new_copy() is some(longer) and longer == copied + [byte]
    } else {
      next.tasks.is_empty() and next.tape is some(filled) and filled == copied + [byte]
    }
  }

  waiting = if @is_rebuilding() { @tasks } else { @tasks[1..] }
  next.tape == @tape and drops_only_the_needless(waiting, next.tasks, next.array)
}

// Each step lowers `work_left`, or else `steps_left`, which is why every job ends.
pub spec fn Controller.work_left(self) -> Int {
  if @new_copy() is some(copied) { return capacity - copied.size }
  @tasks.size + if @is_rebuilding() { @array.repairs_left() } else { 0 }
}

pub spec fn Controller.steps_left(self) -> Int {
  current = @progress else return 0
  current.work.sum_size() + current.work.changes.size - current.taken
}

pub spec fn Controller.is_nearer_its_end(self, before: Controller) -> Bool {
  (@work_left(), @steps_left()) < (before.work_left(), before.steps_left())
}

// Takes one step, and returns the work that it was part of.
pub fn Controller.step(edit self) -> Progress {
  require @is_busy()
  claim never panics except ["deep recursion"]
  claim terminates
  claim (old self).steps_to(self, result)
  claim @is_nearer_its_end(old self)
  claim every operand in result.work.operands {
    not operand.is_new() or @array.layout.has(operand.place)
  }

  var progress = @progress.take() else panic("only a busy controller can take a step")
  if progress.work.steps()[progress.taken] is :change(change) { @array.apply(change) }
  progress.taken += 1

  if progress.is_finished() {
    move_on(edit @tasks, edit @tape, progress.work)
    @progress = plan(@array, edit @tasks)
  } else {
    @progress = progress
  }

  progress
}

// A rebuild stays at the head of the queue until it finds nothing more to do, and a backup until it
// fails or has its final byte.
fn move_on(edit tasks: List<Task>, edit tape: Tape?, finished: Work) {
  match tasks[0] {
    :rebuild => {}
    :back_up(copied) if finished.changes[0] is :back_up(_, byte) => {
      longer = copied + [byte]
      if longer.size < capacity {
        tasks[0] = :back_up(longer)
      } else {
        tape = longer
        tasks.clear()
      }
    }
    else => _ = tasks.remove(0)
  }
}

// Whatever was in the controller's memory is gone. The disks and the tape stay exactly as they are.
pub fn Controller.drop_job(edit self) {
  claim @array == old @array and @tape == old @tape and not @is_busy()

  @tasks = []
  @progress = none
}

// Whether `next` is this controller just after a fault.
pub spec fn Controller.is_damaged_to(self, next: Controller, fault: Fault) -> Bool {
  @array.is_damaged_to(next.array, fault)
    and next.tape == @tape
    and if @is_mid_column() {
      next.tasks == @tasks and next.progress == @progress
    } else {
      drops_only_the_needless(@tasks, next.tasks, next.array) and not next.is_mid_column()
    }
}

// Whether some of a column's writes have been made, and some haven't.
pub fn Controller.is_mid_column(self) -> Bool {
  @progress is some(current) and current.has_begun_writing()
}

// If the fault makes the current work out of date, that work starts again. Once it has begun to
// write, though, it goes on, since the parity that it holds is right for what's been written.
pub fn Controller.suffer(edit self, fault: Fault) {
  proved require @array.can_suffer(fault)
  claim (old self).is_damaged_to(self, fault)

  @array.suffer(fault)
  before = copy @progress else return
  if before.has_begun_writing() { return }

  @progress = plan(@array, edit @tasks)
  if @progress?.work == before.work { @progress = before }
}

fn Controller.start(edit self, take tasks: List<Task>) {
  require not @is_busy()
  proved require every task in tasks { task.fits(@array.layout) }
  proved require is_one_job(tasks)
  claim @array == old @array and @tape == old @tape and not @is_mid_column()
  claim drops_only_the_needless(old tasks, @tasks, @array)

  @tasks = tasks
  @progress = plan(@array, edit @tasks)
}

// Finds the next work, and drops any tasks that turn out to need none.
fn plan(array: Array, edit tasks: List<Task>) -> Progress? {
  proved require every task in tasks { task.fits(array.layout) }
  claim drops_only_the_needless(old tasks, tasks, array)
  claim is_in_hand(result, tasks, array) and if result is some(next) { next.taken == 0 }

  while tasks.first() is some(task) {
    if work_for(array, task) is some(next) { return Progress { work: next } }
    _ = tasks.remove(0)
  }

  none
}

spec fn drops_only_the_needless(before: [Task], after: [Task], array: Array) -> Bool {
  dropped = before.size - after.size
  dropped >= 0
    and after == before[dropped..]
    and every at in 0..dropped { needs_nothing(before[at], array) }
}

spec fn needs_nothing(task: Task, array: Array) -> Bool {
  match task {
    :write(_) | :back_up(_) | :wipe => false
    :scrub(stripe, offset) =>
      task.fits(array.layout) and array.stripes[stripe].columns[offset].has(none)
    :rebuild => rebuild.is_over(array)
  }
}

fn work_for(array: Array, task: Task) -> Work? {
  proved require task.fits(array.layout)
  claim (result is none) == needs_nothing(task, array)
  claim if result is some(planned) { is_right_for(planned, task, array) }

  match task {
    :write(request) => writing.work_for(array, request)
    :scrub(stripe, offset) => scrub.work_for(array, stripe, offset)
    :rebuild => rebuild.next_work(array)
    :back_up(copied) => backup.work_for(array, copied.size)
    :wipe => Work(:wipe, [], [:wipe])
  }
}
