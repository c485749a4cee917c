// Opening the drills, and remembering which ones this browser's apprentice has done.
import json { Json }
import storage
import ./rules/drill { Drill }
import ./session

// Drills are saved by name, so that one can be added or dropped later.
data Done { names: List<Text> = [] }
Done is Json

live saved = storage.slot("drills-done", Done {})

pub live is_met = session.current_drill.is_met(session.experiment)

pub fn is_done(drill: Drill) -> Bool { @saved.value.names.has(drill.name) }

pub fn open(drill: Drill) { session.load(drill, drill.setup()) }

pub fn demonstrate() {
  session.load(session.current_drill, session.current_drill.demonstration())
  session.toggle_playing()
}

// Watching a demonstration doesn't count as doing the drill.
task note_success {
  run while session.is_drill_earned

  name: Text = session.current_drill.name
  @saved.change(done => if not done.names.has(name) { done.names.push(copy name) })
}
