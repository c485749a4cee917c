// Writing "Hi" to a mirror takes four steps.
fn greeting() -> Timeline {
  var timeline = Timeline(:mirror)
  timeline.give(:start(:write("Hi")))
  timeline
}

test "a job is recorded to its end, and the cursor waits at its start" {
  expect (greeting().cursor, greeting().end()) == (1, 5)
}

test "the cursor stays within the timeline" {
  var timeline = greeting()
  timeline.seek(99)
  expect timeline.cursor == 5
  timeline.seek(-1)
  expect timeline.cursor == 0
}

test "a power cut after a rewind takes the place of the rest of the write" {
  var timeline = greeting()
  timeline.seek(2)
  expect timeline.give(:cut_power)
  expect (timeline.cursor, timeline.end()) == (3, 3)
  expect not timeline.now().lab.array().stripes[0].is_consistent()
  expect not timeline.give(:cut_power)
}

test "a stop takes the place of the rest of the write, once the byte in hand has its copy" {
  var timeline = greeting()
  timeline.seek(each(2, 3))
  expect timeline.give(:stop_job)
  expect (timeline.cursor, timeline.end()) == (4, 4)
  expect timeline.now().lab.array().stripes[0].is_consistent()
  expect timeline.now().lab.characters().map(it => it.fate) == [:intact, :unwritten]
  expect not timeline.give(:stop_job)
}

test "a stop in the last column leaves the write complete" {
  var timeline = greeting()
  timeline.seek(4)
  expect timeline.give(:stop_job)
  expect (timeline.cursor, timeline.end()) == (6, 6)
  expect timeline.now().lab == greeting().moments[5].lab
}

test "a stop waits for no sum, and for at most four writes" {
  // A column of five disks takes three exclusive-ors, and then five writes.
  (steps, waited) = each((0, 0), (3, 0), (4, 4), (7, 1), (8, 0))
  var timeline = Timeline(:parity_5)
  timeline.give(:start(:write("Payroll")))
  timeline.seek(1 + steps)
  expect timeline.give(:stop_job)
  expect timeline.cursor == 1 + steps + waited + 1
}

test "a write goes on after a disk fails, and a rebuild waits for it" {
  var timeline = greeting()
  timeline.give(:cause(:fail_disk(0)))
  expect timeline.give(:start(:rebuild))
  expect timeline.cues().map(cue => cue.steps) == [0, 0, 4]
  timeline.seek(timeline.end())
  expect timeline.now().lab.characters().map(it => it.found) == ["H", "i"]
}

type Small = Int where 0 <= it < 6

type Move =
  | seek(u8)
  | write(Small)
  | rebuild
  | scrub
  | back_up
  | restore
  | fail_disk(Small)
  | spoil(Small, Small)
  | cut_power
  | stop_job

test "any experiment can be played again from its cues" (layout: Layout, moves: List<Move>) {
  var timeline = Timeline(layout)
  for move in moves {
    match move {
      :seek(back) => timeline.seek(timeline.end() - back)
      :write(number) =>
        timeline.give(:start(:write(["a", "bay 7", "bay 9", "é", "Payroll is due", "🙂!"][number])))
      :rebuild => timeline.give(:start(:rebuild))
      :scrub => timeline.give(:start(:scrub))
      :back_up => timeline.give(:start(:back_up))
      :restore => timeline.give(:start(:restore))
      :fail_disk(disk) => timeline.give(:cause(:fail_disk(disk)))
      :spoil(stripe, disk) => timeline.give(:cause(:spoil_block(stripe, disk)))
      :cut_power => timeline.give(:cut_power)
      :stop_job => timeline.give(:stop_job)
    }
  }

  expect play(layout, timeline.cues())?.moments == timeline.moments
}
