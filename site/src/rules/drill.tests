import ./lab { Job }
import ./layout { capacity }

fn solved(drill: Drill) -> Timeline {
  var shown = drill.demonstration()
  shown.seek(shown.end())
  shown
}

test "no drill is met by its setup" (drill: Drill) { expect not drill.is_met(drill.setup()) }

test "a solution meets its own drill, and no other" (drill: Drill) {
  expect Drill.all.filter(other => other.is_met(solved(drill))) == [drill]
}

test "rewinding into the last job leaves a drill unmet" (drill: Drill) {
  var shown = solved(drill)
  shown.seek(shown.end() - 1)
  expect not drill.is_met(shown)
}

test "two disks that fail together lose the race" {
  var experiment = Drill.race.setup()
  experiment.give(:cause(:fail_disk(0)))
  experiment.give(:cause(:fail_disk(1)))
  experiment.give(:start(:rebuild))
  experiment.seek(experiment.end())
  expect Drill.all.all(drill => not drill.is_met(experiment))
}

test "a power cut that tears nothing leaves no hole to close" {
  cues: List<Cue> = [
    after_job(:start(:write(sample_text))),
    Cue { steps: 6, command: :cut_power },
    after_job(:start(:scrub)),
    fail_disk(0),
    after_job(:start(:rebuild)),
  ]
  var experiment = timeline.play(:parity_4, cues) else panic("the cues are valid")
  experiment.seek(experiment.end())
  expect not Drill.close_the_hole.is_met(experiment)
}

// Follows the cues on blank disks, to the end of the last job.
fn follow(layout: Layout, cues: [Cue]) -> Timeline {
  var experiment = timeline.play(layout, cues) else panic("the cues are valid")
  experiment.seek(experiment.end())
  experiment
}

// The same, on disks that hold the sample.
fn attempt(cues: [Cue]) -> Timeline {
  follow(:parity_4, [after_job(:start(:write(sample_text)))] + cues)
}

const torn_write = Drill.write_hole.solution()[..2]
const rebuild = after_job(:start(:rebuild))

fn spoil(stripe: Int, disk: Int) -> Cue { after_job(:cause(:spoil_block(stripe, disk))) }

fn flip(offset: Int) -> Cue {
  after_job(:cause(:flip_bit(Place { stripe: 0, offset, disk: 0 })))
}

test "losing a stripe takes just one failed disk, and just one stripe" {
  expect not Drill.lose_a_stripe.is_met(attempt([spoil(0, 0), spoil(0, 1), rebuild]))
  expect not Drill.lose_a_stripe.is_met(attempt([spoil(0, 0), spoil(1, 0), fail_disk(1), rebuild]))
}

test "two wrong characters don't spread the rot if two bits were flipped" {
  expect not Drill.rot.is_met(attempt([flip(0), flip(1)]))
}

test "a torn write does no harm if it's the parity's disk that fails" {
  expect not Drill.write_hole.is_met(attempt(torn_write + [fail_disk(0), rebuild]))
}

test "stopping a write at any step leaves no hole to find or to close" {
  stopped = [torn_write[0], Cue { steps: each(0..18), command: :stop_job }]
  experiment = attempt(stopped + [fail_disk(3), rebuild])
  expect not Drill.write_hole.is_met(experiment) and not Drill.close_the_hole.is_met(experiment)
}

test "the hole isn't closed by a scrub that comes after the failure" {
  cues = torn_write + [fail_disk(0), rebuild, after_job(:start(:scrub))]
  expect not Drill.close_the_hole.is_met(attempt(cues))
}

test "a command that's ahead of the cursor doesn't count against a drill" {
  var experiment = solved(:rot)
  solved_at = experiment.cursor
  experiment.give(flip(1).command)
  experiment.seek(solved_at)
  expect Drill.rot.is_met(experiment)
}

type Disk = Int where 0 <= it < 5
type Ending = Text where it.size < capacity

test "losing any one disk and rebuilding it does a drill, whatever the text" (
  layout: Layout,
  ending: Ending,
  disk: Disk,
) {
  cues = [after_job(:start(:write("P{ending}"))), fail_disk(disk % layout.disk_count), rebuild]
  expect Drill.all.filter(drill => drill.is_met(follow(layout, cues)))
    == [if layout == :mirror { Drill.mirror } else { Drill.lose_a_disk }]
}

test "a drill that asks for a rebuild isn't done if it's cut or stopped before its end" {
  interruption = each(Command.cut_power, :stop_job)
  text: Message = each(sample_text, "Hi")
  faults: List<Cue> =
    each([fail_disk(0)], [fail_disk(0), fail_disk(1)], [spoil(0, 0), spoil(1, 0), fail_disk(1)])
  whole = follow(:parity_4, [after_job(:start(:write(text)))] + faults + [rebuild])
  for index in 0..whole.end() {
    var experiment = copy whole
    experiment.seek(index)
    experiment.give(interruption)
    expect Drill.all.filter(drill => drill.is_met(experiment)) == []
  }
}

test "losing a disk before there's any text does no drill" (layout: Layout) {
  cues = [fail_disk(0), rebuild, after_job(:start(:write(sample_text)))]
  expect Drill.all.all(drill => not drill.is_met(follow(layout, cues)))
}

test "the hole isn't closed by a scrub that hadn't reached it when the disk failed" {
  cues = [after_job(:start(:scrub)), Cue { steps: 0, command: fail_disk(0).command }, rebuild]
  expect not Drill.close_the_hole.is_met(attempt(torn_write + cues))
}

test "the hole is closed just when any disk could have failed and changed nothing" {
  // The first write is torn in its last column, so giving it again mends the parity too.
  torn = [after_job(:start(:write(sample_text))), Cue { steps: 47, command: :cut_power }]
  var before = follow(:parity_4, torn + [after_job(:start(each(Job.scrub, :write(sample_text))))])
  before.seek(max(before.end() - each(0, 1, 2, 99), before.previous_landmark()))
  before.give(:cut_power)

  outcomes = [0, 1, 2, 3].map(disk => follow(:parity_4, before.cues() + [fail_disk(disk), rebuild]))
  is_safe = outcomes.all(after => after.now().lab.array() == before.now().lab.array())
  for after in outcomes { expect Drill.close_the_hole.is_met(after) == is_safe }
}

test "a power cut that tears nothing doesn't stop the rot from counting" {
  cut_scrub = [after_job(:start(:scrub)), Cue { steps: 0, command: :cut_power }]
  expect Drill.rot.is_met(attempt([flip(0)] + cut_scrub + [fail_disk(1), rebuild]))
}

test "the rot has spread just when the flipped bit is what makes two characters wrong" {
  // A torn write that's been scrubbed does no harm. One that's torn while a disk is out does.
  history: List<Cue> =
    each([], torn_write + [after_job(:start(:scrub))], [fail_disk(3)] + torn_write + [rebuild])
  ending = [fail_disk(each(0..4)), rebuild]
  (flipped, spared) = (attempt(history + [flip(each(0, 1))] + ending), attempt(history + ending))
  harm = count(flipped.now().lab, :wrong) - count(spared.now().lab, :wrong)
  expect Drill.rot.is_met(flipped) == (harm == 2)
}

// The "ж" is left as "Щ", whose stale byte is the second of Disk 1, Stripe 1.
fn half_written(steps: Int) -> List<Cue> {
  [
    after_job(:start(:write("éabcd"))),
    after_job(:start(:write("жabcd"))),
    Cue { steps, command: :cut_power },
  ]
}

test "a half-written character isn't the write hole, even once it has been rebuilt" {
  experiment = follow(:parity_4, half_written(6) + each([], [fail_disk(0), rebuild]))
  expect count(experiment.now().lab, :wrong) == 1
  expect Drill.all.filter(drill => drill.is_met(experiment)) == []
}

test "a half-written character doesn't spread the rot, though it's in the flipped bit's column" {
  beside = after_job(:cause(:flip_bit(Place { stripe: 0, offset: 1, disk: 1 })))
  cues = half_written(6) + [beside]
  expect count(follow(:parity_4, cues).now().lab, :wrong) == 2
  expect not Drill.rot.is_met(follow(:parity_4, cues))
  expect Drill.rot.is_met(follow(:parity_4, cues + [fail_disk(2), rebuild]))
}

test "the hole isn't closed with nothing wrong until a half-written character is written again" {
  cues = half_written(5) + [after_job(:start(:scrub)), fail_disk(1), rebuild]
  expect not Drill.close_the_hole.is_met(follow(:parity_4, cues))
  expect Drill.close_the_hole.is_met(follow(:parity_4, cues + [after_job(:start(:write("жabcd")))]))
}

const back_up = after_job(:start(:back_up))
const restore = after_job(:start(:restore))
const lose_all: List<Cue> = [fail_disk(0), fail_disk(1), rebuild]

fn drills_met(cues: [Cue]) -> List<Drill> {
  experiment = attempt(cues)
  Drill.all.filter(drill => drill.is_met(experiment))
}

test "a backup doesn't spoil one of the first seven drills, but a restore that has begun does" {
  drill = each(Drill.all[..7])
  cues = drill.setup().cues() + [back_up] + drill.solution()
  expect drill.is_met(follow(drill.layout(), cues))

  cut = [restore, Cue { steps: 0, command: :cut_power }]
  expect not drill.is_met(follow(drill.layout(), cues + cut))
  again = drill.setup().cues() + [back_up, restore] + drill.solution()
  expect not drill.is_met(follow(drill.layout(), again))
}

test "going to the tape takes a loss that a rebuild reported" {
  expect drills_met([back_up] + lose_all + [restore]) == [:go_to_the_tape]
  expect drills_met([back_up, fail_disk(0), fail_disk(1), restore]) == []
  expect drills_met([back_up, restore] + lose_all) == []
}

test "going to the tape isn't done until every character is as typed, and no stripe is lost" {
  monday = torn_write[0]
  expect drills_met([back_up, monday] + lose_all + [restore]) == []
  expect drills_met([back_up, monday] + lose_all + [restore, monday]) == [:go_to_the_tape]
  expect drills_met([back_up] + lose_all + [restore, fail_disk(0)]) == []

  // The text is too short to reach the stripe that's lost at the end.
  short: List<Cue> = [after_job(:start(:write("Hi"))), back_up] + lose_all + [restore]
  expect drills_met(short + [spoil(3, 0), spoil(3, 1), rebuild]) == []
}

test "going to the tape with no text does no drill" {
  expect not Drill.go_to_the_tape.is_met(follow(:parity_4, [back_up] + lose_all + [restore]))
}

test "the rot is backed up only if it was the backup that copied a wrong byte" {
  expect drills_met([flip(0), back_up]) == []
  expect drills_met([back_up, flip(0), restore]) == []
  expect drills_met([back_up, restore, flip(0)]) == []
  expect drills_met(torn_write + [fail_disk(3), back_up, restore]) == [:back_up_the_rot]
}
