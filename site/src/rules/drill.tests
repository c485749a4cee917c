fn solved(drill: Drill) -> Timeline {
  var shown = drill.demonstration()
  shown.seek(shown.end())
  shown
}

test "no drill is met by its setup" (drill: Drill) { expect not drill.is_met(drill.setup()) }

test "a solution meets its own drill, and no other" (drill: Drill) {
  expect Drill.all.filter(other => other.is_met(solved(drill))) == [drill]
}

test "rewinding into the last job leaves a drill unmet" (drill: Drill) {
  var shown = solved(drill)
  shown.seek(shown.end() - 1)
  expect not drill.is_met(shown)
}

test "two disks that fail together lose the race" {
  var experiment = Drill.race.setup()
  experiment.give(:cause(:fail_disk(0)))
  experiment.give(:cause(:fail_disk(1)))
  experiment.give(:start(:rebuild))
  experiment.seek(experiment.end())
  expect Drill.all.all(drill => not drill.is_met(experiment))
}

test "a power cut that tears nothing leaves no hole to close" {
  cues: List<Cue> = [
    after_job(:start(:write(sample_text))),
    Cue { steps: 6, command: :cut_power },
    after_job(:start(:scrub)),
    fail_disk(0),
    after_job(:start(:rebuild)),
  ]
  var experiment = timeline.play(:parity_4, cues) else panic("the cues are valid")
  experiment.seek(experiment.end())
  expect not Drill.close_the_hole.is_met(experiment)
}
