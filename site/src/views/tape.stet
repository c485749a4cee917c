// The tape, and the jobs that use it.
import icons { Icon }
import ../notation
import ../rules/layout { capacity }
import ../session
import ./panel { Order }

pub view TapeDrive() {
  live controller = session.moment.lab.controller

  <section class="tape" aria-label="Tape">
    <header>
      <h2><Icon name={icons.cassette_tape}/>"Tape"</h2>
      if @controller.new_copy() is some(copied) {
        <small>"Copied {copied.size} of {capacity}"</small>
      }
    </header>
    if @controller.tape is some(bytes) {
      <ol>
        for position, byte in bytes key position {
          <li><b>{notation.glyph(byte) else "·"}</b><small>{notation.hex(byte)}</small></li>
        }
      </ol>
    } else {
      <p>"The tape is empty."</p>
    }
    <div class="jobs">
      <Order command={:start(:back_up)} data-tip="Copy what the disks hold to the tape">
        "Back up"
      </Order>
      <Order command={:start(:restore)} data-tip="Wipe the disks, and write the tape back to them">
        "Restore"
      </Order>
    </div>
  </section>
}
