// The state of the page: the timeline, how it's being played, and the text that's being typed.
import extra/undo
import ./rules/drill { Drill }
import ./rules/lab { Command }
import ./rules/layout { Layout }
import ./rules/ledger { Message }
import ./rules/timeline { Timeline }

pub table Speed | label: Str | step_time: Duration {
  slow          | "Slow"     | 1500ms
  normal        | "Normal"   | 450ms
  fast          | "Fast"     | 80ms
}

pub var experiment = Drill.lose_a_disk.setup()
pub var draft: Text = drill.sample_text
pub var is_playing = false
pub var speed = Speed.normal

// The last moment that came from a drill or a link. What follows it is the apprentice's own work.
pub var handover = 0

var history = undo.History<Timeline>.new(max_steps: 100)

pub live moment = @experiment.now()
pub live can_undo = @history.can_undo()
pub live is_at_end = @experiment.cursor == @experiment.end()
pub live array = @moment.lab.array()
pub live characters = @moment.lab.characters()

// A write to a missing byte is skipped, so nothing travels.
pub live transfer = if @moment.progress()?.latest_transfer() is some(latest)
    and @array.byte(latest.place) is not none {
  latest
} else {
  none
}

// The draft, if it's of a size that can be written.
pub live message = Message.of(@draft)

task play {
  run while @is_playing
  restart on @speed, @experiment.cursor

  // A command stays up for longer than a step, so that there's time to read about it.
  await sleep(@speed.step_time * if @moment.event is :command(_) { 3 } else { 1 })
  @experiment.seek(@experiment.cursor + 1)
  if @is_at_end { @is_playing = false }
}

pub fn set_draft(text: Str) { @draft = text }

pub fn set_speed(choice: Speed) { @speed = choice }

pub fn pause() { @is_playing = false }

// From the end, this plays the whole experiment again.
pub fn toggle_playing() {
  if not @is_playing and @is_at_end { @experiment.seek(0) }
  @is_playing = not @is_playing and not @is_at_end
}

pub fn seek(index: Int) {
  pause()
  @experiment.seek(index)
}

pub fn step_by(count: Int) { seek(@experiment.cursor + count) }

// A new job starts playing, but a fault pauses, so that its effect can be seen.
pub fn give(command: Command) {
  var next = @experiment
  if not next.give(command) { return }

  switch_to(next)
  @is_playing = command is :start(_)
  @handover = min(@handover, @experiment.cursor - 1)
}

// Starts again with blank disks, and writes the draft to them if it fits.
pub fn start_over(layout: Layout) {
  var next = Timeline(layout)
  is_writing = @message is some(text) and next.give(:start(:write(text)))
  switch_to(next)
  @is_playing = is_writing
  @handover = 0
}

// Shows a timeline that was made elsewhere, and puts its last text in the field.
pub fn load(take loaded: Timeline) {
  @draft = loaded.moments[loaded.end()].lab.ledger.text
  switch_to(loaded)
  @handover = @experiment.end()
}

// Brings back the timeline as it was before the last command, including any future it replaced.
pub fn take_back() {
  pause()
  @history.undo(edit @experiment)
  @handover = @experiment.end()
}

fn switch_to(take next: Timeline) {
  pause()
  @history.record(replace(edit @experiment, next))
}
