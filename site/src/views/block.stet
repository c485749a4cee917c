// One disk's block of one stripe, and the bytes in it.
import ../notation
import ../rules/layout { Place }
import ../rules/ledger { Fate }
import ../session

pub view Block(stripe: Int, disk: Int) {
  live layout = session.array.layout

  <div class="block" class.parity={@layout.parity_disk(stripe) == disk}>
    for offset in 0..@layout.block_size { <Byte place={Place { stripe, offset, disk }}/> }
  </div>
}

view Byte(place: Place) {
  live layout = session.array.layout

  // A byte of the previous layout may be asked to draw once more before it's removed.
  if not @layout.has(place) { return }

  fate = fate_at(place)
  is_parity = @layout.position_at(place) is none

  <span class="byte" data-fate={fate?.name} data-activity={activity_at(place)?.name}>
    match session.array.byte(place) {
      none => <b>
        if fate == :lost { "×" } else { "?" }
      </b>
      some(byte) if is_parity and @layout != :mirror => {
        <b>{notation.hex(byte)}</b>
      }
      some(byte) => {
        <b>{notation.glyph(byte) else "·"}</b>
        <small>{notation.hex(byte)}</small>
      }
    }
  </span>
}

type Activity = reading | writing | in_use

fn activity_at(place: Place) -> Activity? {
  if session.transfer is some(transfer) and transfer.place == place {
    return if transfer.is_write { :writing } else { :reading }
  }

  progress = try session.moment.progress()
  anchor = (try progress.work.operands.first()).place
  if (anchor.stripe, anchor.offset) == (place.stripe, place.offset)
      and session.moment.lab.is_busy() {
    :in_use
  } else {
    none
  }
}

// Returns none for a byte that can be read, but is parity or lies past the end of the text.
fn fate_at(place: Place) -> Fate? {
  (array, ledger) = (session.array, session.moment.lab.ledger)
  if array.byte(place) is none {
    return if array.stripes[place.stripe].is_lost { :lost } else { :missing }
  }

  position = try array.layout.position_at(place)
  if position < ledger.text.size { ledger.fate_of(array, position) } else { none }
}
