import ./drill { Drill }

test "every drill's demonstration reads back from its link" (drill: Drill) {
  shown = drill.demonstration()
  expect decode(encode(shown) else "") == shown
}

test "any command reads back" (command: Command) {
  text = spell(command)
  expect read_command(text.split('.').list()) == command
}

test "a link that makes no sense is refused" {
  text = each(
    "",
    "mirror",
    "tape-0",
    "mirror-x",
    "mirror-0-",
    "mirror-0-0.cut",
    "mirror-0-0.stop",
    "mirror-0-0.write.4869-4.stop",
    "mirror-0-0.restore",
    "mirror-0-0.write.4869-0.melt",
    "mirror-0-0.fail.2",
    "mirror-0-0.write.",
    "mirror-0-0.write.ff",
    "mirror-0-0.flip.0.4.0",
    "mirror-0-0.spoil.6.0",
  )
  expect decode(text) is none
}

test "numbers that are too large mean the end" {
  huge = Int.max_value()
  expect decode("mirror-{huge}-0.write.4869-{huge}.fail.0")?.cursor == 6
}

test "the longest link can be made and opened, but not one command more" {
  longest = "parity_5-0" + "-999.scrub".repeat(max_cues)
  var experiment = decode(longest) else panic("it's within the limit")
  expect encode(experiment) is not none
  expect decode(longest + "-999.scrub") is none
  experiment.seek(experiment.end())
  experiment.give(:start(:scrub))
  expect encode(experiment) is none
}

test "a stop at any step reads back, even one that let the job finish" {
  stopped = decode("mirror-9-0.write.4869-{each(0..4)}.stop") else panic("the write is running")
  expect decode(encode(stopped) else "") == stopped
}
