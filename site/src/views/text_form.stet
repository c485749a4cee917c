// The text to write, and the disks to write it on.
import icons { Icon }
import ../rules/layout { Layout, capacity }
import ../session

pub view TextForm() {
  live can_write =
    session.message is some(text) and session.experiment.accepts(:start(:write(text)))
  live size = session.draft.size

  fn write() {
    if session.message is some(text) { session.give(:start(:write(text))) }
  }

  <form on.submit={write()}>
    <div class="input text">
      <input
        aria-label="Text"
        aria-describedby="text-size"
        aria-invalid={@size > capacity}
        placeholder="Type something to store"
        autocomplete="off"
        spellcheck="false"
        value={session.draft}
        on.input={session.set_draft(value)}
      />
      <small id="text-size" class.danger={@size > capacity}>
        if @size > capacity {
          "{(@size - capacity).with_noun("byte", "bytes")} too long"
        } else {
          "{@size} of {capacity} bytes"
        }
      </small>
    </div>
    <button class="primary" disabled={not @can_write}><Icon name={icons.pen_line}/>"Write"</button>
    <select aria-label="Layout" value={session.array.layout} on.change={session.start_over(value)}>
      for layout in Layout.all {
        <option value={layout.name}>{layout.label}</option>
      }
    </select>
    <button type="button" on.click={session.start_over(session.array.layout)}>
      <Icon name={icons.hard_drive_download}/>"New disks"
    </button>
    <button type="button" disabled={not session.can_undo} on.click={session.take_back()}>
      <Icon name={icons.undo_2}/>"Undo"
    </button>
  </form>
}
