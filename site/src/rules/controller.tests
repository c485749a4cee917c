import ./layout { Place }
import ./rebuild_proof
import ./work { Operand }

const every_position = List.filled_by(24, position => position)

// Returns how many steps it took.
fn Controller.finish(edit self) -> ignorable Int {
  var steps = 0
  while @is_busy() {
    _ = @step()
    steps += 1
  }

  steps
}

fn Controller.take_steps(edit self, count: Int) {
  for _ in 0..count {
    if @is_busy() { _ = @step() }
  }
}

fn filled(layout: Layout) -> Controller {
  var controller = Controller(layout)
  controller.start_write(
    writing.requests(layout, :text, "Payroll is due on Friday".bytes, every_position)
  )
  controller.finish()
  controller
}

// Starts to change the F of "Friday" to an M, which takes two reads, two exclusive-ors and two
// writes.
fn patching() -> Controller {
  var controller = filled(:parity_4)
  controller.start_write(writing.requests(:parity_4, :text, "Payroll is due on Mriday".bytes, [18]))
  controller
}

test "a full write leaves every stripe consistent" (layout: Layout) {
  expect filled(layout).array.stripes.all(stripe => stripe.is_consistent())
}

test "a rebuild takes a replacement, and then six steps for each of eight bytes" {
  var controller = filled(:parity_4)
  controller.suffer(:fail_disk(0))
  controller.start_rebuild()
  expect controller.finish() == 1 + 6 * 8
  expect controller.array == filled(:parity_4).array
}

test "a power cut leaves the parity stale only between the two writes" {
  steps = each(0..6)
  var controller = patching()
  controller.take_steps(steps)
  controller.drop_job()
  expect controller.array.stripes[3].is_consistent() == (steps != 5)
}

test "a disk can fail at any step of a write, and the new byte still comes back" {
  var expected = patching()
  expected.finish()

  var controller = patching()
  controller.take_steps(each(0..6))
  controller.suffer(:fail_disk(each(0..4)))
  controller.finish()
  expect rebuild_proof.rebuilt(controller.array) == expected.array
}

test "a fault elsewhere doesn't make the work start again" {
  var controller = patching()
  controller.take_steps(3)
  controller.suffer(:spoil_block(0, 0))
  expect controller.finish() == 3
}

test "a second failure during a rebuild loses just the stripes that weren't finished" {
  var controller = filled(:parity_4)
  controller.suffer(:fail_disk(0))
  controller.start_rebuild()
  controller.take_steps(1 + 6 * 3 + 5)
  controller.suffer(:fail_disk(1))
  controller.finish()
  expect controller.array.stripes.map(stripe => stripe.is_lost) == [false, true, true, true]
  expect controller.array.stripes[0] == filled(:parity_4).array.stripes[0]

  // The byte that was about to be written had been worked out from the disk that failed.
  expect controller.array.byte(Place { stripe: 1, offset: 1, disk: 0 }) is none
}

test "a scrub mends stale parity, and skips a stripe that it can't check" {
  var controller = patching()
  controller.take_steps(5)
  controller.drop_job()
  controller.suffer(:spoil_block(0, 0))
  controller.start_scrub()
  expect controller.finish() == 6 * 7 + 1
  expect controller.array.stripes[3].is_consistent()
  expect controller.array.byte(Place { stripe: 3, offset: 0, disk: 1 }) == 'M'
}

type Small = Int where 0 <= it < 6
type Mishap = fail_disk(Small) | spoil_block(Small, Small) | flip_bit(Small, Small, Small)

fn Controller.befall(edit self, mishap: Mishap) {
  fault: Fault = match mishap {
    :fail_disk(disk) => :fail_disk(disk)
    :spoil_block(stripe, disk) => :spoil_block(stripe, disk)
    :flip_bit(stripe, offset, disk) => :flip_bit(Place { stripe, offset, disk })
  }

  if @array.can_suffer(fault) { @suffer(fault) }
}

test "stepping through a rebuild ends where the proved rebuild does, whatever interrupts it" (
  layout: Layout,
  mishaps: List<(Mishap, Small)>,
) {
  var controller = filled(layout)
  for (mishap, steps) in mishaps {
    controller.befall(mishap)
    if not controller.is_busy() { controller.start_rebuild() }

    var uninterrupted = copy controller
    uninterrupted.finish()
    expect uninterrupted.array == rebuild_proof.rebuilt(controller.array)
    controller.take_steps(steps * steps)
  }
}

test "a rebuild after any torn write ends where the proved rebuild does, whichever disk failed" {
  // This text has columns that are written whole, patched, and left alone.
  (text, positions) = ("P135790 is d2e on Friday", [1, 2, 3, 4, 5, 6, 12])
  layout = each(Layout.mirror, :parity_3, :parity_4, :parity_5)
  var writer = filled(layout)
  writer.start_write(writing.requests(layout, :text, text.bytes, positions))
  var tears = 0
  while writer.is_busy() {
    _ = writer.step()
    if not writer.array.has_mismatch() { continue }

    tears += 1
    for disk in 0..layout.disk_count {
      var torn = copy writer
      torn.drop_job()
      torn.suffer(:fail_disk(disk))
      expected = rebuild_proof.rebuilt(torn.array)
      torn.start_rebuild()
      torn.finish()
      expect torn.array == expected
    }
  }

  // The parity is stale after each changed byte has landed.
  expect tears == positions.size
}

fn backing_up(layout: Layout, faults: [Fault] = []) -> Controller {
  var controller = filled(layout)
  for fault in faults { controller.suffer(fault) }
  controller.start_backup()
  controller
}

fn Controller.tape_text(self) -> Text? { @tape.map(bytes => bytes.utf8_lossy()) }

test "a backup reads and copies each byte, and fills the tape only at its last step" (
  layout: Layout,
) {
  var controller = backing_up(layout)
  controller.take_steps(47)
  expect controller.tape is none and controller.new_copy()?.size == 23
  expect controller.finish() == 1 and controller.tape_text() == "Payroll is due on Friday"
  expect controller.array == filled(layout).array
}

test "a disk can fail at any step of a backup, and the tape is still right" {
  var controller = backing_up(each(Layout.mirror, :parity_4))
  controller.take_steps(each(0..48))
  controller.suffer(:fail_disk(each(0, 1)))
  damaged = copy controller.array
  controller.finish()
  expect controller.tape_text() == "Payroll is due on Friday" and controller.array == damaged
}

test "a bit that flips between a read and its copy is read again" {
  var controller = backing_up(:parity_4)
  controller.take_steps(1)
  controller.suffer(:flip_bit(Place { stripe: 0, offset: 0, disk: 0 }))
  expect controller.finish() == 48 and controller.tape_text() == "Rayroll is due on Friday"
}

test "a backup goes on until it needs a byte from a stripe that's missing two blocks" {
  var controller = backing_up(:parity_4, faults: [:spoil_block(0, 2), :spoil_block(0, 3)])
  expect controller.finish() == 4 * 2 + 1 and controller.tape is none

  controller = backing_up(:parity_4)
  controller.take_steps(6 * 2)
  for disk in 0..4 { controller.suffer(:spoil_block(0, disk)) }
  expect controller.finish() == 18 * 2 and controller.tape_text() == "Payroll is due on Friday"
}

test "a block that's half rebuilt still counts as missing for a backup" {
  var controller = filled(:parity_4)
  controller.suffer(:fail_disk(1))
  controller.start_rebuild()
  controller.take_steps(1 + 6)
  controller.drop_job()
  controller.suffer(:spoil_block(0, 0))
  controller.start_backup()
  expect controller.finish() == 1 and controller.tape is none
}

// The same step, with the tape as the source of its new bytes.
fn from_the_tape(step: Progress) -> Progress {
  operands = step.work.operands.map(it => Operand { ..it, source: it.source.map(_ => Source.tape) })
  Progress { ..step, work: Work(step.work.purpose, operands, step.work.changes) }
}

test "a restore wipes any damage, and then takes just the steps of a first write" (
  layout: Layout,
  mishaps: List<Mishap>,
) {
  var controller = backing_up(layout)
  controller.finish()
  for mishap in mishaps { controller.befall(mishap) }
  controller.start_rebuild()
  controller.finish()
  for mishap in mishaps.reversed() { controller.befall(mishap) }

  controller.start_restore()
  expect controller.step().latest_step() == :change(:wipe) and controller.array == Array(layout)

  var writer = Controller(layout)
  writer.start_write(
    writing.requests(layout, :text, "Payroll is due on Friday".bytes, every_position)
  )
  while writer.is_busy() { expect controller.step() == from_the_tape(writer.step()) }
  expect not controller.is_busy() and controller.array == filled(layout).array
}

test "a disk can fail at any step of a restore, and a rebuild brings its bytes back" {
  var controller = backing_up(:parity_4)
  controller.finish()
  controller.start_restore()
  controller.take_steps(each(0..49))
  controller.suffer(:fail_disk(each(0, 3)))
  controller.finish()
  expect rebuild_proof.rebuilt(controller.array) == filled(:parity_4).array
}
