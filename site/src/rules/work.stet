// A piece of work is what the controller does in one go: it takes the exclusive-or of some bytes,
// and then changes the disks. The page shows it as a row of small steps.
import ./array { Change }
import ./column
import ./layout { Place }

// A new byte comes from the text that's being written. Any other is read from its place.
pub data Operand { place: Place, value: u8, is_new: Bool = false }

pub type Purpose =
  | write_column
  | patch_parity
  | recalculate_parity
  | write_unprotected
  | replace
  | rebuild
  | report_lost
  | check_parity

pub data Work { purpose: Purpose, operands: List<Operand> = [], changes: List<Change> = [] }

// A read or an exclusive-or names its operand by index.
pub type Step = read(Int) | xor(Int) | change(Change)

pub fn xor_all(operands: [Operand]) -> u8 {
  decreases operands.size

  last = operands.last() else return 0
  xor_all(operands[..operands.size - 1]) ^ last.value
}

// Reads what's left of a column.
pub fn read_column(bytes: [u8?], stripe: Int, offset: Int) -> List<Operand> {
  claim xor_all(result) == column.xor_of(bytes)
  claim every operand in result {
    place = operand.place
    not operand.is_new
      and place.stripe == stripe
      and place.offset == offset
      and 0 <= place.disk < bytes.size
      and bytes[place.disk] == operand.value
  }

  var operands = List<Operand>()
  for disk, byte in bytes {
    if byte is some(value) {
      operands.push(Operand { place: Place { stripe, offset, disk }, value })
    }
  }

  operands
}

pub fn Work.steps(self) -> List<Step> {
  var steps = List<Step>()
  for index, operand in @operands {
    if not operand.is_new { steps.push(:read(index)) }
    if index > 0 { steps.push(:xor(index)) }
  }

  for change in @changes { steps.push(:change(change)) }
  steps
}
