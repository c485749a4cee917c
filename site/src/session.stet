// The state of the page: what's on the bench, how it's being played, and the text that's being
// typed.
import extra/undo
import ./rules/drill { Drill }
import ./rules/lab { Command }
import ./rules/layout { Layout }
import ./rules/ledger { Message }
import ./rules/timeline { Timeline }

pub table Speed | label: Str | step_time: Duration {
  slow          | "Slow"     | 1500ms
  normal        | "Normal"   | 450ms
  fast          | "Fast"     | 80ms
}

// Whatever an action changes belongs here, since this is what Undo brings back.
data Bench {
  drill: Drill,
  experiment: Timeline,
  // The last moment that came from a drill or a link. What follows is the apprentice's own work.
  handover: Int = 0,
  // What the field held, if this bench took it over.
  replaced_draft: Text? = none,
}

var bench = Bench { drill: :lose_a_disk, experiment: Drill.lose_a_disk.setup() }
var history = undo.History<Bench>.new(max_steps: 100)

pub var draft: Text = drill.sample_text
pub var is_playing = false
pub var speed = Speed.normal

pub live current_drill = @bench.drill
pub live experiment = @bench.experiment
pub live is_drill_earned = @bench.drill.is_earned(@experiment, @bench.handover)
pub live moment = @experiment.now()
pub live can_undo = @history.can_undo()
pub live is_at_end = @experiment.cursor == @experiment.end()
pub live array = @moment.lab.array()
pub live characters = @moment.lab.characters()

// A write to a missing byte is skipped, so nothing travels.
pub live transfer = if @moment.progress()?.latest_transfer() is some(latest)
    and @array.byte(latest.place) is not none {
  latest
} else {
  none
}

// The draft, if it's of a size that can be written.
pub live message = Message.of(@draft)

task play {
  run while @is_playing
  restart on @speed, @experiment.cursor

  // A command stays up for longer than a step, so that there's time to read about it.
  await sleep(@speed.step_time * if @moment.event is :command(_) { 3 } else { 1 })
  @bench.experiment.seek(@experiment.cursor + 1)
  if @is_at_end { @is_playing = false }
}

pub fn set_draft(text: Str) { @draft = text }

pub fn set_speed(choice: Speed) { @speed = choice }

pub fn pause() { @is_playing = false }

// From the end, this plays the whole experiment again.
pub fn toggle_playing() {
  if not @is_playing and @is_at_end { @bench.experiment.seek(0) }
  @is_playing = not @is_playing and not @is_at_end
}

pub fn seek(index: Int) {
  pause()
  @bench.experiment.seek(index)
}

pub fn step_by(count: Int) { seek(@experiment.cursor + count) }

// A new job starts playing, but a fault pauses, so that its effect can be seen.
pub fn give(command: Command) {
  var next = @experiment
  if not next.give(command) { return }

  handover = min(@bench.handover, next.cursor - 1)
  switch_to(Bench { drill: @bench.drill, experiment: next, handover })
  @is_playing = command is :start(_)
}

// Starts again with blank disks, and writes the draft to them if it fits.
pub fn start_over(layout: Layout) {
  var next = Timeline(layout)
  is_writing = @message is some(text) and next.give(:start(:write(text)))
  switch_to(Bench { drill: @bench.drill, experiment: next })
  @is_playing = is_writing
}

// Shows a timeline that was made elsewhere, and puts its last text in the field.
pub fn load(shown_drill: Drill, take loaded: Timeline) {
  replaced_draft = replace(edit @draft, last_text(loaded))
  switch_to(Bench {
    drill: shown_drill,
    handover: loaded.end(),
    experiment: loaded,
    replaced_draft,
  })
}

// Brings back the bench as it was before the last action, including any future that was replaced.
pub fn take_back() {
  pause()
  is_draft_untouched = @draft == last_text(@experiment)
  if is_draft_untouched and @bench.replaced_draft is some(replaced) { @draft = replaced }
  @history.undo(edit @bench)
}

fn last_text(shown: Timeline) -> Text { shown.moments[shown.end()].lab.ledger.text }

fn switch_to(take next: Bench) {
  pause()
  @history.record(replace(edit @bench, next))
}
