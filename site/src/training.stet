// Which drill is open, and which ones this browser's apprentice has done.
import json { Json }
import storage
import ./rules/drill { Drill }
import ./session

// Drills are saved by name, so that one can be added or dropped later.
data Done { names: List<Text> = [] }
Done is Json

pub var current = Drill.lose_a_disk

live saved = storage.slot("drills-done", Done {})

pub live is_met = @current.is_met(session.experiment)

pub fn is_done(drill: Drill) -> Bool { @saved.value.names.has(drill.name) }

pub fn open(drill: Drill) {
  @current = drill
  session.load(drill.setup())
}

pub fn demonstrate() {
  session.load(@current.demonstration())
  session.toggle_playing()
}

// Watching a demonstration doesn't count as doing the drill.
task note_success {
  run while @current.is_earned(session.experiment, session.handover)

  name: Text = @current.name
  @saved.change(done => if not done.names.has(name) { done.names.push(copy name) })
}
