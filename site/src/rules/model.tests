// A plain model of the disks, with no controller and no steps, and sums of its own. It says what
// comes back after torn writes and flipped bits too, where the proofs promise little. The model
// comes first in this file, then `Trial`, which runs it beside the page's own code, and then the
// tests.
import ./array { Fault }
import ./character { Cause }
import ./lab { Command, Job }
import ./layout { Layout, Place }
import ./ledger { Message }
import ./timeline { Timeline }

// `position` is which byte of the text this is, and none for parity. `put` is what a job last put
// there. `excused` is what earlier texts had there, until the new byte arrives. `stand_in` is what
// a restore brought instead of the typed byte, and `is_zeroed` lasts until the tape's byte arrives.
data Cell {
  place: Place,
  position: Int?,
  byte: u8? = 0,
  put: u8 = 0,
  is_put_by_rebuild: Bool = false,
  typed: u8 = 0,
  excused: List<u8> = [],
  is_due: Bool = false,
  is_rebuilt: Bool = false,
  is_restored: Bool = false,
  stand_in: u8? = none,
  is_bad_copy: Bool = false,
  is_zeroed: Bool = false,
}

// `history` is each text that a write began on, after the blank disks' empty one. `tape` is each
// cell as the backup found it, and `restored_from` is the tape as the latest restore found it.
data Model {
  columns: List<List<Cell>>,
  history: List<Text> = [""],
  failed: Set<Int> = Set(),
  lost: Set<Int> = Set(),
  tape: List<Cell> = [],
  restored_from: List<Cell> = [],
  power: Power = Power {},
}

// How many more changes can be made before the power is cut, or the job is stopped. That's none if
// nothing will interrupt it.
data Power { changes: Int? = none, is_stop: Bool = false }

type Interrupted {}

fn blank(layout: Layout) -> Model {
  var columns = List<List<Cell>>(), dealt = 0, parity_disk = layout.disk_count - 1
  for stripe in 0..layout.stripe_count {
    columns.grow_by(layout.block_size, [])
    for disk in 0..layout.disk_count {
      for offset in 0..layout.block_size {
        position = if disk == parity_disk { none } else { some(dealt) }
        if position is not none { dealt += 1 }
        columns[stripe * layout.block_size + offset].push(Cell {
          place: Place { stripe, offset, disk },
          position,
        })
      }
    }

    if layout != :mirror { parity_disk = (parity_disk - 1).floor_mod(layout.disk_count) }
  }

  Model { columns }
}

fn use_power(edit power: Power) {
  changes = power.changes else return
  if changes == 0 { fail Interrupted {} }
  power.changes = changes - 1
}

// Once the first of a column's writes is made, a stop waits for the rest.
fn Power.begin_column(edit self, writes: Int) {
  if @is_stop and @changes is some(changes) and changes > 0 { @changes = max(changes, writes) }
}

fn Cell.write(edit self, byte: u8, edit power: Power) {
  use_power(edit power)
  if @byte is not none {
    @byte = byte
    @arrive(byte)
  }

  @put = byte
  @is_put_by_rebuild = false
  @is_rebuilt = false
  @is_restored = false
}

fn Cell.arrive(edit self, byte: u8) {
  if byte == @typed or byte == @stand_in { @is_zeroed = false }
  if byte == @typed {
    @excused = []
    @stand_in = none
  }
}

fn Cell.finish(edit self) {
  @is_due = false
  @arrive(@typed)
}

fn sum(bytes: [u8?]) -> u8 {
  var total: u8 = 0
  for byte in bytes { total ^= byte else 0 }
  total
}

fn Model.write(edit self, text: Message) {
  @history.push(text)
  for edit cells in @columns {
    for edit cell in cells {
      byte = text.bytes.get(cell.position else continue) else 0
      if byte == cell.typed { continue }
      cell.excused.push(replace(edit cell.typed, byte))
      cell.is_due = true
    }
  }

  for edit cells in @columns {
    if cells.all(cell => not cell.is_due) { continue }
    keeps_text = cells.any(cell => not cell.is_due and (cell.position else 24) < text.size)
    if keeps_text { patch(edit cells, edit @power) } else { rewrite(edit cells, edit @power) }
  }
}

fn parity_disk_of(cells: [Cell]) -> Int {
  cells.find_where(cell => cell.position is none) else panic("every column has parity")
}

fn rewrite(edit cells: List<Cell>, edit power: Power) {
  power.begin_column(cells.size)
  for edit cell in cells {
    if cell.position is not none { cell.write(cell.typed, edit power) }
  }

  parity = sum(cells.map(cell => some(cell.typed)))
  cells[parity_disk_of(cells)].write(parity, edit power)
  for edit cell in cells { cell.finish() }
}

fn patch(edit cells: List<Cell>, edit power: Power) {
  parity_disk = parity_disk_of(cells)
  for disk in 0..cells.size {
    if not cells[disk].is_due { continue }

    // The byte that's replaced is read if it can be, and otherwise worked out.
    bytes = cells.map(cell => cell.byte)
    replaced = if bytes.count(it => it is none) == 1 and bytes[disk] is none {
      some(sum(bytes))
    } else {
      bytes[disk]
    }

    if replaced is not none and bytes[parity_disk] is not none { power.begin_column(2) }
    typed = cells[disk].typed
    cells[disk].write(typed, edit power)
    if replaced is some(byte) and bytes[parity_disk] is some(parity) {
      cells[parity_disk].write(parity ^ byte ^ typed, edit power)
    }

    cells[disk].finish()
  }
}

fn Model.gaps_in(self, stripe: Int) -> List<Cell> {
  @columns.flat_map(cells => cells.filter(it => it.place.stripe == stripe and it.byte is none))
}

fn Model.rebuild(edit self) {
  for disk in 0..5 {
    if @failed.has(disk) { use_power(edit @power) }
    _ = @failed.swap_remove(disk)
  }

  for index in 0..@columns.size {
    stripe = @columns[index][0].place.stripe
    gaps = @gaps_in(stripe)
    if gaps.any(gap => gap.place.disk != gaps[0].place.disk) and not @lost.has(stripe) {
      use_power(edit @power)
      @lost.add(stripe)
    }

    total = sum(@columns[index].map(cell => cell.byte))
    for edit cell in @columns[index] {
      if cell.byte is not none or @lost.has(stripe) { continue }
      use_power(edit @power)
      cell.byte = total
      cell.put = total
      cell.is_put_by_rebuild = true
      cell.is_rebuilt = true
      cell.is_restored = false
      cell.arrive(total)
    }
  }
}

fn Model.scrub(edit self) {
  for edit cells in @columns {
    parity = sum(cells.filter(cell => cell.position is not none).map(cell => cell.byte))
    is_whole = cells.all(cell => cell.byte is not none)
    edit stored = cells[parity_disk_of(cells)]
    if is_whole and stored.byte != parity { stored.write(parity, edit @power) }
  }
}

fn Model.back_up(edit self) {
  var tape = List<Cell>()
  for cell in @cells_of(0, 24) {
    use_power(edit @power)
    var found = copy cell
    if cell.byte is none {
      if @gaps_in(cell.place.stripe).any(gap => gap.place.disk != cell.place.disk) { return }
      cells = @columns.first_where(it => it.has(cell)) else panic("a cell is in a column")
      found.put = sum(cells.map(it => it.byte))
      found.byte = found.put
    }

    tape.push(found)
  }

  @tape = tape
}

fn Model.restore(edit self) {
  use_power(edit @power)
  @failed = Set()
  @lost = Set()
  @restored_from = @tape
  is_bad = @tape.map(cell => @fate(cell) == :wrong)
  for edit cells in @columns {
    for edit cell in cells {
      cell = Cell { place: cell.place, position: cell.position, typed: cell.typed }
      position = cell.position else continue
      byte = @tape[position].byte
      cell.stand_in = if byte == cell.typed { none } else { byte }
      cell.is_bad_copy = is_bad[position]
      cell.is_zeroed = byte != 0
      cell.is_restored = true
      cell.is_due = true
    }
  }

  for edit cells in @columns {
    @power.begin_column(cells.size)
    for edit cell in cells {
      taped = @tape[cell.position else continue]
      cell.write(taped.byte else panic("the tape has no gaps"), edit @power)
      cell.is_restored = true
    }

    parity = sum(cells.map(cell => cell.byte))
    cells[parity_disk_of(cells)].write(parity, edit @power)
    for edit cell in cells {
      taped = @tape[cell.position else continue]
      cell.is_due = taped.is_due or taped.typed != cell.typed
    }
  }
}

fn Model.suffer(edit self, fault: Fault) {
  if fault is :fail_disk(disk) { @failed.add(disk) }
  for edit cells in @columns {
    for edit cell in cells {
      (stripe, disk) = (cell.place.stripe, cell.place.disk)
      if fault == :fail_disk(disk) or fault == :spoil_block(stripe, disk) { cell.byte = none }
      if fault == :flip_bit(cell.place) {
        cell.byte = cell.byte.map(byte => byte ^ 2)
        cell.is_rebuilt = false
        cell.is_restored = false
      }
    }
  }
}

fn Model.fate(self, cell: Cell) -> ledger.Fate {
  byte = cell.byte else return if @lost.has(cell.place.stripe) { :lost } else { :missing }
  if byte == cell.typed {
    return if cell.is_rebuilt { :rebuilt } else if cell.is_restored { :restored } else { :intact }
  }

  if byte != cell.put or (byte == cell.stand_in and cell.is_bad_copy) { return :wrong }
  if byte == cell.stand_in or (byte == 0 and cell.is_zeroed) { return :unrestored }
  if cell.excused.has(byte) { :unwritten } else { :wrong }
}

// The damage report blames a wrong byte on a flipped bit, on the backup, or else on the rebuild.
fn Model.cause(self, cell: Cell) -> Cause? {
  match @fate(cell) {
    :lost => :lost_stripe
    :unrestored => if cell.byte == cell.stand_in { :not_on_tape } else { :not_reached }
    :wrong if cell.byte != cell.put => :flipped
    :wrong => if cell.byte == cell.stand_in { :miscopied } else { :misrebuilt }
    else => none
  }
}

// The cells of the character that has these positions, in the order of the text.
fn Model.cells_of(self, start: Int, size: Int) -> List<Cell> {
  @columns
    .flat_map(cells => cells.filter(it => start <= (it.position else -1) < start + size))
    .sorted_by(cell => cell.position else -1)
}

fn Model.once_had(self, cells: [Cell]) -> Bool {
  @history.any(
    text => cells.all(cell => cell.byte == (text.bytes.get(cell.position else -1) else 0))
  )
}

fn Model.is_half_written(self, cells: [Cell], worst: ledger.Fate) -> Bool {
  is_restores_doing = cells.all(
    cell => cell.byte == 0 or cell.byte == @restored_from.get(cell.position else -1)?.byte
  )
  match worst {
    :unwritten => not @once_had(cells)
    :unrestored => not is_restores_doing and not @once_had(cells)
    else => false
  }
}

fn Model.run(edit self, job: Job) {
  match job {
    :write(text) => @write(text)
    :rebuild => @rebuild()
    :scrub => @scrub()
    :back_up => @back_up()
    :restore => @restore()
  }
}

// A scrub needs a stripe with no gap, and a restore a tape. Any other job needs something to
// change.
fn Model.has_use_for(self, job: Job) -> Bool {
  if job == :restore { return not @tape.is_empty() }
  if job == :scrub {
    return @columns.any(cells => @gaps_in(cells[0].place.stripe).is_empty())
  }

  var unpowered = Model { ..self, power: Power { changes: 0 } }
  unpowered.run(job) catch Interrupted {} { return true }
  false
}

// These share bytes, so that some columns are patched and some are written whole.
const plain_texts: List<Message> = [
  "Payroll is due on Friday",
  "Payroll is due on Monday",
  "Pay day",
  "Bay 7 is due",
  "é🙂 is due",
  "P",
]

// These share first bytes and last bytes, and their characters begin at different places.
const wide_texts: List<Message> = ["é", "ж", "Щüa", "aéж€", "éé🙂🙃€", "жü🙃😎₭"]

type Small = Int where 0 <= it < 6

// A restore of four disks makes 33 changes.
type Changes = Int where 0 <= it < 34

// A job is cut or stopped if it's still going after that many changes.
type Ending = finish | cut(Changes) | stop(Changes)

// A write names its text by number, and a fault's numbers wrap round to fit the layout.
type Move =
  | write(Small, Ending)
  | rebuild(Ending)
  | scrub(Ending)
  | back_up(Ending)
  | restore(Ending)
  | fail_disk(Small)
  | spoil(Small, Small)
  | flip(Small, Small, Small)

// One experiment, made on the page's timeline and on the model.
data Trial { timeline: Timeline, model: Model, texts: List<Message> }

fn Trial.new(layout: Layout, take texts: List<Message> = plain_texts) -> Trial {
  Trial { timeline: Timeline(layout), model: blank(layout), texts }
}

// Makes a move on both, and expects that they still agree.
fn Trial.make(edit self, move: Move) {
  layout = @timeline.now().lab.array().layout
  match move {
    :write(text, ending) => @run(:write(@texts[text]), ending)
    :rebuild(ending) => @run(:rebuild, ending)
    :scrub(ending) => @run(:scrub, ending)
    :back_up(ending) => @run(:back_up, ending)
    :restore(ending) => @run(:restore, ending)
    :fail_disk(disk) => @suffer(:fail_disk(disk % layout.disk_count))
    :spoil(stripe, disk) =>
      @suffer(:spoil_block(stripe % layout.stripe_count, disk % layout.disk_count))
    :flip(stripe, offset, disk) => @suffer(:flip_bit(Place {
      stripe: stripe % layout.stripe_count,
      offset: offset % layout.block_size,
      disk: disk % layout.disk_count,
    }))
  }

  @expect_same()
}

fn Trial.make_all(edit self, moves: [Move]) {
  for move in moves { @make(move) }
}

fn Trial.suffer(edit self, fault: Fault) {
  @timeline.give(:cause(fault))
  @model.suffer(fault)
}

fn Trial.run(edit self, job: Job, ending: Ending) {
  is_accepted = @timeline.give(:start(job))
  expect is_accepted == @model.has_use_for(job)
  if not is_accepted { return }

  match ending {
    :finish => @timeline.seek(@timeline.end())
    :cut(changes) => @interrupt(changes, :cut_power)
    :stop(changes) => @interrupt(changes, :stop_job)
  }

  @model.power = match ending {
    :finish => Power {}
    :cut(changes) => Power { changes }
    :stop(changes) => Power { changes, is_stop: true }
  }

  @model.run(job) catch Interrupted {} {}
}

fn Trial.interrupt(edit self, changes: Changes, command: Command) {
  var made = 0
  while made < changes and @timeline.cursor < @timeline.end() {
    @timeline.seek(@timeline.cursor + 1)
    if @timeline.now().progress()?.latest_step() is some(:change(_)) { made += 1 }
  }

  @timeline.give(command)
}

fn Trial.expect_same(self) {
  (array, told) = (@timeline.now().lab.array(), @timeline.now().lab.ledger)
  tape: List<u8> = @timeline.now().lab.controller.tape else []
  expect tape == @model.tape.filter_map(cell => cell.byte)
  for cells in @model.columns {
    for cell in cells {
      expect array.byte(cell.place) == cell.byte
      expect array.stripes[cell.place.stripe].is_lost == @model.lost.has(cell.place.stripe)
      if cell.position is some(position) and position < told.text.size {
        expect told.fate_of(array, position) == @model.fate(cell)
      }
    }
  }

  for character in @timeline.now().lab.characters() {
    cells = @model.cells_of(character.position, character.wanted.size)
    worst = cells.min_by(cell => -Int(@model.fate(cell))) else panic("a character has a byte")
    is_half_written = @model.is_half_written(cells, @model.fate(worst))
    expect character.fate == if is_half_written { :wrong } else { @model.fate(worst) }
    expect character.place == worst.place
    expect character.cause
      == if is_half_written { some(Cause.half_written) } else { @model.cause(worst) }

    // The rebuild is blamed only for a byte that it put there.
    if character.cause == :misrebuilt { expect worst.is_put_by_rebuild }
  }
}

// Each kind of job, with the same ending. There are two writes, which share few bytes.
fn jobs(ending: Ending) -> List<Move> {
  [
    :rebuild(ending),
    :scrub(ending),
    :back_up(ending),
    :restore(ending),
    :write(1, ending),
    :write(4, ending),
  ]
}

type Moves = List<Move> where it.size <= 24

test "the model agrees on any experiment" (layout: Layout, moves: Moves) {
  var trial = Trial(layout)
  trial.make(:write(0, :finish))
  trial.make_all(moves)
  trial.make(:rebuild(:finish))
}

test "the model agrees on any experiment with characters of several bytes" (
  layout: Layout,
  moves: Moves,
) {
  var trial = Trial(layout, texts: wide_texts)
  trial.make_all(moves)
}

// A move may be followed by a backup, and then by a restore, so that these are most of the jobs.
type TapeRounds = List<(Move, Ending?, Ending?)> where it.size <= 16

test "the model agrees on any experiment that's full of backups and restores" (
  layout: Layout,
  rounds: TapeRounds,
  is_wide: Bool,
) {
  set_time_limit(120s)
  var trial = Trial(layout, texts: if is_wide { wide_texts } else { plain_texts })
  trial.make_all([:write(4, :finish), :back_up(:finish)])
  for (move, backup, restore) in rounds {
    trial.make(move)
    if backup is some(ending) { trial.make(:back_up(ending)) }
    if restore is some(ending) { trial.make(:restore(ending)) }
  }

  trial.make_all([:rebuild(:finish), :back_up(:finish), :restore(:finish)])
}

// Each move is followed by one of the jobs, which is stopped.
type StopRounds = List<(Move, Small, Changes)> where it.size <= 16

test "the model agrees on any experiment that's full of stopped jobs" (
  layout: Layout,
  rounds: StopRounds,
) {
  set_time_limit(120s)
  var trial = Trial(layout)
  trial.make_all([:write(0, :finish), :back_up(:finish)])
  for (move, job, changes) in rounds { trial.make_all([move, jobs(:stop(changes))[job]]) }
  trial.make(:rebuild(:finish))
}

test "the model agrees on each stop of each job, with or without a failed disk, and on a retry" {
  set_time_limit(120s)
  var trial = Trial(each(Layout.mirror, :parity_4))
  trial.make_all([:write(0, :finish), :back_up(:finish)])
  if each(false, true) { trial.make(:fail_disk(1)) }
  job = each(0..6)
  trial.make_all([jobs(:stop(each(0..7)))[job], :rebuild(:finish), jobs(:finish)[job]])
}

test "the model agrees on each tear of a write, a retry, a scrub or neither, and any one failure" {
  set_time_limit(120s)
  layout = each(Layout.mirror, :parity_3, :parity_4, :parity_5)
  var trial = Trial(layout)
  trial.make_all([:write(0, :finish), :write(each(1, 3), :cut(each(0..8)))])
  remedy: List<Move> = each([], [Move.write(1, :finish)], [Move.scrub(:finish)])
  trial.make_all(remedy)
  trial.make_all([:fail_disk(each(0..layout.disk_count)), :rebuild(:finish)])
}

test "the model agrees on each tear of a restore, any one failure, a new backup and a write" {
  layout = each(Layout.mirror, :parity_4)
  text = each(0, 3)
  var trial = Trial(layout)
  trial.make_all([
    :write(0, :finish),
    :back_up(:finish),
    :write(text, :finish),
    :restore(:cut(each(0..7))),
    :fail_disk(each(0..layout.disk_count)),
    :back_up(:finish),
    :rebuild(:finish),
    :restore(:finish),
    :write(text, :finish),
  ])
}

test "the model agrees on each pair of cuts among characters of several bytes" {
  var trial = Trial(each(Layout.mirror, :parity_4), texts: wide_texts)
  trial.make_all([
    :write(4, :finish),
    :write(5, :cut(each(0..12))),
    :write(each(2, 3), :cut(each(0..6))),
  ])
}

test "the model agrees on each cut of a write over a restore, among characters of several bytes" {
  set_time_limit(120s)
  var trial = Trial(each(Layout.mirror, :parity_4), texts: wide_texts)
  (taped, typed) = each((0, 1), (2, 1), (4, 5), (3, 4))
  trial.make_all([
    :write(taped, :finish),
    :back_up(:finish),
    :write(typed, :finish),
    :restore(each(Ending.cut(1), :cut(3), :cut(5), :finish)),
    :write(each(typed, 2), :cut(each(0..6))),
    :back_up(:finish),
    :restore(:cut(0)),
    :restore(:finish),
  ])
}
