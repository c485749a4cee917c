// A piece of work is what the controller does in one go: it takes the exclusive-or of some bytes,
// and then changes the disks. The page shows it as a row of small steps.
import ./array { Array, Change }
import ./column
import ./layout { Place }

// Where new bytes come from. A write's are the text's, and a restore's are the tape's.
pub type Source = text | tape

// A byte with no source isn't new, and is read from its place.
pub data Operand { place: Place, value: u8, source: Source? = none }

pub fn Operand.is_new(self) -> Bool { @source is not none }

pub spec fn has_new_byte(operands: [Operand], place: Place, value: u8) -> Bool {
  any operand in operands {
    operand.is_new() and operand.place == place and operand.value == value
  }
}

pub type Purpose =
  | write_column
  | patch_parity
  | recalculate_parity
  | write_unprotected
  | replace
  | rebuild
  | report_lost
  | check_parity
  | back_up
  | abandon_backup
  | wipe

pub type Work {
  pub readonly purpose: Purpose,
  pub readonly operands: List<Operand>,
  pub readonly changes: List<Change>,
}
  // The sum that the apprentice steps through is what gets written.
  claim every change in @changes { follows_from(change, @purpose, @operands) }
  claim not @changes.is_empty() or any operand in @operands { not operand.is_new() }

pub fn Work.new(
  purpose: Purpose,
  take operands: List<Operand>,
  take changes: List<Change>,
) -> Work {
  proved require every change in changes { follows_from(change, purpose, operands) }
  proved require not changes.is_empty() or any operand in operands { not operand.is_new() }

  Work { purpose, operands, changes }
}

// A byte that's written is either a new one going to its own place, or the result of the sum. A
// scrub goes on to compare its answer with the old parity, so there it's a total along the way.
pub spec fn follows_from(change: Change, purpose: Purpose, operands: [Operand]) -> Bool {
  match change {
    :write(_, value) if purpose == :check_parity => any count in 1..=operands.size {
      value == xor_all(operands[..count])
    }
    :write(place, value) => value == xor_all(operands) or has_new_byte(operands, place, value)
    :refill(_, value) | :back_up(_, value) => value == xor_all(operands)
    :replace(_) | :report_lost(_) | :abandon_backup(_) | :wipe => true
  }
}

// Whether each byte that's said to be read is on the disks, at the place that's given for it.
pub spec fn Work.reads_from(self, array: Array) -> Bool {
  every operand in @operands {
    operand.is_new()
      or (array.layout.has(operand.place) and array.byte(operand.place) == operand.value)
  }
}

// Where its new bytes come from, or none if it only reads.
pub fn Work.source(self) -> Source? {
  claim if result is none {
    every operand in @operands { not operand.is_new() }
  } else {
    any operand in @operands { operand.source == result }
  }

  @operands.first_where(operand => operand.is_new())?.source
}

pub spec fn Work.has_new_byte_for(self, place: Place) -> Bool {
  any operand in @operands { operand.is_new() and operand.place == place }
}

// A read or an exclusive-or names its operand by index.
pub type Step = read(Int) | xor(Int) | change(Change)

pub fn xor_all(operands: [Operand]) -> u8 {
  decreases operands.size

  last = operands.last() else return 0
  xor_all(operands[..operands.size - 1]) ^ last.value
}

// Reads what's left of a column.
pub fn read_column(bytes: [u8?], stripe: Int, offset: Int) -> List<Operand> {
  claim xor_all(result) == column.xor_of(bytes)
  claim every operand in result {
    place = operand.place
    not operand.is_new()
      and place.stripe == stripe
      and place.offset == offset
      and 0 <= place.disk < bytes.size
      and bytes[place.disk] == operand.value
  }

  claim every disk, byte in bytes {
    if byte is some(value) {
      result.has(Operand { place: Place { stripe, offset, disk }, value })
    }
  }

  var operands = List<Operand>()
  for disk, byte in bytes {
    if byte is some(value) {
      operands.push(Operand { place: Place { stripe, offset, disk }, value })
    }
  }

  operands
}

// The sum goes down the operands, and reads each one before it's used.
spec fn rank(step: Step) -> Int {
  match step {
    :read(index) => 2 * index
    :xor(index) => 2 * index + 1
    :change(_) => -1
  }
}

// Whether `steps` is the whole sum of `operands`, with nothing left out, added or repeated.
pub spec fn is_sum_of(steps: [Step], operands: [Operand]) -> Bool {
  is_complete = every index, operand in operands {
    (operand.is_new() or steps.has(:read(index))) and (index == 0 or steps.has(:xor(index)))
  }

  has_nothing_else = every step in steps {
    match step {
      :read(index) => 0 <= index < operands.size and not operands[index].is_new()
      :xor(index) => 0 < index < operands.size
      :change(_) => false
    }
  }

  is_in_order = every at in 1..steps.size { rank(steps[at - 1]) < rank(steps[at]) }
  is_complete and has_nothing_else and is_in_order
}

// Whether the total up to this operand is the one that a scrub compares with the old parity.
pub fn Work.has_expected_parity_at(self, index: Int) -> Bool {
  @purpose == :check_parity and index == @operands.size - 2
}

// How many reads and exclusive-ors there are.
pub fn Work.sum_size(self) -> Int {
  @operands.count(operand => not operand.is_new()) + max(@operands.size - 1, 0)
}

// The whole sum comes first, and then each change in turn.
pub fn Work.steps(self) -> List<Step> {
  claim result.size == @sum_size() + @changes.size and result.size > 0
  claim is_sum_of(result[..@sum_size()], @operands)
  claim every index, change in @changes { result[@sum_size() + index] == :change(change) }

  var steps = List<Step>()
  for index, operand in @operands {
    invariant steps.size == @operands[..index].count(it => not it.is_new()) + max(index - 1, 0)

    if not operand.is_new() { steps.push(:read(index)) }
    if index > 0 { steps.push(:xor(index)) }
  }

  prove is_sum_of(steps, @operands)
  steps + @changes.map(change => Step.change(change))
}
