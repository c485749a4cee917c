// One disk's block of one stripe, and the bytes in it.
import icons { Icon }
import widgets/menus
import ../notation
import ../rules/array { Fault }
import ../rules/layout { Place }
import ../session

// Pressing a block offers the ways to spoil it.
pub view Block(stripe: Int, disk: Int) {
  live layout = session.array.layout
  live places = List.filled_by(@layout.block_size, offset => Place { stripe, offset, disk })
  live name = "{notation.disk_name(disk)}, {notation.stripe_name(stripe)}"

  <menus.Menu
    class="plain block"
    aria-label="Spoil {@name}"
    aria-description={@places.map(place => spoken(place)).join(", ")}
    popup_label={@name}
    disabled={not session.array.can_suffer(:spoil_block(stripe, disk))}
    on.pointerdown={session.pause()}
  >
    view label() {
      for place in @places key place.offset { <Byte place={place}/> }
    }
    <Spoiler fault={:spoil_block(stripe, disk)}>"Make this block unreadable"</Spoiler>
    for place in @places key place.offset {
      <Spoiler fault={:flip_bit(place)}>"Silently flip a bit in byte {place.offset + 1}"</Spoiler>
    }
  </menus.Menu>
}

// A key that opens the menu puts the focus on one of these, and that pauses as a press does.
view Spoiler(fault: Fault, children: view()) {
  <menus.MenuItem
    disabled={not session.array.can_suffer(fault)}
    on.focus={session.pause()}
    on.click={session.give(:cause(fault))}
  >
    <Icon name={notation.command_icon(:cause(fault))}/>
    children()
  </menus.MenuItem>
}

view Byte(place: Place) {
  live layout = session.array.layout

  fate = session.moment.lab.ledger.fate_at(session.array, place)
  is_parity = @layout.is_parity(place)

  <span
    class="byte"
    class.parity={is_parity}
    data-fate={fate?.name}
    data-activity={activity_at(place)?.name}
  >
    match session.array.byte(place) {
      none => <b>
        if fate == :lost { "×" } else { "?" }
      </b>
      some(byte) if is_parity and @layout != :mirror => {
        <b class="hex">{notation.hex(byte)}</b>
        <small class="word">"parity"</small>
      }
      some(byte) => {
        <b>{notation.glyph(byte) else "·"}</b>
        <small>{notation.hex(byte)}</small>
      }
    }
  </span>
}

// The button's label hides its bytes from a screen reader, so they're given as its description.
fn spoken(place: Place) -> Text {
  byte = session.array.byte(place) else return "missing"
  if session.array.layout.is_parity(place) {
    return "{notation.parity_name(session.array.layout)} {notation.hex(byte)}"
  }

  notation.glyph(byte) else notation.hex(byte)
}

type Activity = reading | writing | in_use

fn activity_at(place: Place) -> Activity? {
  if session.transfer is some(transfer) and transfer.place == place {
    return if transfer.is_write { :writing } else { :reading }
  }

  progress = try session.moment.progress()
  anchor = (try progress.work.operands.first()).place
  is_plain_copy = progress.work.purpose == :back_up and progress.work.operands.size == 1
  is_used = if is_plain_copy { anchor == place } else { anchor.shares_column(place) }
  if is_used and session.moment.lab.is_busy() { :in_use } else { none }
}
