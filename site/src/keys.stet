// The keyboard shortcuts.
import page
import widgets/shortcuts { Command }
import ./session

pub type Shortcut =
  | play
  | back
  | forward
  | skip_back
  | skip_ahead
  | rebuild
  | scrub
  | back_up
  | restore
  | stop_job
  | cut_power
  | undo

pub const commands: List<Command<Shortcut>> = [
  Command { id: :play, label: "Play or pause", keys: "p" },
  Command { id: :back, label: "Step back", keys: "left" },
  Command { id: :forward, label: "Step forward", keys: "right" },
  Command { id: :skip_back, label: "Skip back", keys: "shift+left" },
  Command { id: :skip_ahead, label: "Skip ahead", keys: "shift+right" },
  Command { id: :rebuild, label: "Rebuild", keys: "r" },
  Command { id: :scrub, label: "Scrub", keys: "s" },
  Command { id: :back_up, label: "Back up", keys: "b" },
  Command { id: :restore, label: "Restore from tape", keys: "t" },
  Command { id: :stop_job, label: "Stop the job", keys: "x" },
  Command { id: :cut_power, label: "Cut the power", keys: "c" },
  Command { id: :undo, label: "Undo", keys: "mod+z" },
]

var listener = shortcuts.Listener()

// The listener leaves a drop-down list its keys, as it does a text field. Only an open one needs
// them.
pub fn press(key: KeyEvent) {
  in_text_field = key.in_text_field and not page.exists("select:focus:not(:is(:open))")
  if @listener.press(KeyEvent { ..key, in_text_field }, commands) is some(shortcut) {
    run(shortcut)
  }
}

fn run(shortcut: Shortcut) {
  match shortcut {
    :play => session.toggle_playing()
    :back => session.step_by(-1)
    :forward => session.step_by(1)
    :skip_back => session.seek(session.experiment.previous_landmark())
    :skip_ahead => session.seek(session.experiment.next_landmark())
    :rebuild => session.give(:start(:rebuild))
    :scrub => session.give(:start(:scrub))
    :back_up => session.give(:start(:back_up))
    :restore => session.give(:start(:restore))
    :stop_job => session.give(:stop_job)
    :cut_power => session.give(:cut_power)
    :undo => session.take_back()
  }
}
