// The controller runs one job at a time, a step at a time. It holds the bytes of a write until
// they're on the disks, and has no other knowledge of the text.
import ./array { Array, Fault }
import ./layout { Layout, Place }
import ./rebuild
import ./scrub
import ./work { Step, Work }
import ./writing { Request }

type Task = write(Request) | scrub(stripe: Int, offset: Int) | rebuild

spec fn Task.fits(self, layout: Layout) -> Bool {
  match self {
    :write(request) => request.fits(layout)
    :scrub(stripe, offset) => layout.has(Place { stripe, offset, disk: 0 })
    :rebuild => true
  }
}

// A piece of work, and how many of its steps have been taken.
pub data Progress { work: Work, taken: Int = 0 }

pub fn Progress.steps_taken(self) -> List<Step> { @work.steps()[..@taken] }

pub fn Progress.latest_step(self) -> Step { @work.steps()[@taken - 1] }

// A byte on its way between a disk and the controller.
pub data Transfer { place: Place, is_write: Bool }

pub fn Progress.latest_transfer(self) -> Transfer? {
  match @latest_step() {
    :read(index) => Transfer { place: @work.operands[index].place, is_write: false }
    :change(:write(place, _) | :restore(place, _)) => Transfer { place, is_write: true }
    else => none
  }
}

pub fn Progress.is_finished(self) -> Bool { @taken == @work.steps().size }

// `progress` belongs to the first task.
pub type Controller {
  pub readonly array: Array,
  tasks: List<Task> = [],
  progress: Progress? = none,
}
  claim every task in @tasks { task.fits(@array.layout) }

pub fn Controller.new(layout: Layout) -> Controller { Controller { array: Array(layout) } }

pub fn Controller.is_busy(self) -> Bool { @progress is not none }

pub fn Controller.start_write(edit self, requests: [Request]) {
  proved require every request in requests { request.fits(@array.layout) }

  @start(requests.map(request => Task.write(request)))
}

pub fn Controller.start_rebuild(edit self) { @start([:rebuild]) }

pub fn Controller.start_scrub(edit self) {
  var tasks = List<Task>()
  for stripe in 0..@array.layout.stripe_count {
    for offset in 0..@array.layout.block_size { tasks.push(:scrub(stripe, offset)) }
  }

  @start(tasks)
}

// Takes one step, and returns the work that it was part of.
pub fn Controller.step(edit self) -> Progress {
  var progress = @progress.take() else panic("only a busy controller can take a step")
  if progress.work.steps()[progress.taken] is :change(change) { @array.apply(change) }
  progress.taken += 1

  if progress.is_finished() {
    // A rebuild stays at the head of the queue until it finds nothing more to do.
    if @tasks[0] is not :rebuild { _ = @tasks.remove(0) }
    @plan()
  } else {
    @progress = progress
  }

  progress
}

// Whatever was in the controller's memory is gone, and the disks stay exactly as they are.
pub fn Controller.cut_power(edit self) {
  claim @array == old @array and not @is_busy()

  @tasks = []
  @progress = none
}

// If the fault makes the current work out of date, that work starts again. Once it has begun to
// write, though, it goes on, since the parity that it holds is right for what's been written.
pub fn Controller.suffer(edit self, fault: Fault) {
  proved require @array.can_suffer(fault)

  @array.suffer(fault)
  before = copy @progress else return
  if before.steps_taken().any(step => step is :change(_)) { return }

  @plan()
  if @progress?.work == before.work { @progress = before }
}

fn Controller.start(edit self, take tasks: List<Task>) {
  require not @is_busy()
  proved require every task in tasks { task.fits(@array.layout) }

  @tasks = tasks
  @plan()
}

// Finds the next work, and drops any tasks that turn out to need none.
fn Controller.plan(edit self) {
  @progress = none
  while @tasks.first() is some(task) {
    if work_for(@array, task) is some(next) {
      @progress = Progress { work: next }
      return
    }

    _ = @tasks.remove(0)
  }
}

fn work_for(array: Array, task: Task) -> Work? {
  proved require task.fits(array.layout)

  match task {
    :write(request) => writing.work_for(array, request)
    :scrub(stripe, offset) => scrub.work_for(array, stripe, offset)
    :rebuild => rebuild.next_work(array)
  }
}
