// Stopping a job without cutting the power.
import test_tabs { css, open_tab, wait }
import ./screen {
  all_consistent, begin, begin_write, caption, count_steps, cursor, damage_report, flip_bit, friday,
  half_written, health, is_drill_met, monday, not_reached, on_tape, open_copied_link, open_drill,
  position, read_back, run, tally, verdict, write,
}

with test_tabs

test "there's no job to stop while the controller is idle" {
  tab = open_tab("/")
  tab.press("x")
  expect tab.is_disabled("Stop job")
  expect position(tab) == "Step 49 of 49" and tab.is_disabled("Undo")
}

test "a backup is called off when a disk fails, and the rebuild begins at once" {
  tab = open_tab("/")
  begin(tab, "Back up", 10)
  tab.click("Fail Disk 2")
  tab.click("Stop job")
  expect caption(tab)
    == "The job is stopped: The unfinished copy is dropped, and the tape is as it was. The next backup starts from the top."
  expect tab.texts(css(".state")) == ["Idle"] and tab.is_disabled("Stop job")
  expect tab.is_visible("The tape is empty.") and tally(tab) == ["18 intact", "6 missing"]

  expect count_steps(tab, "Rebuild") == 49
  for shown in [tab, open_copied_link(tab)] {
    expect position(shown) == "Step 112 of 112" and tally(shown) == ["18 intact", "6 rebuilt"]
    expect shown.is_visible("Go to step 62: The job is stopped")
    expect shown.is_visible("Go to step 63: Start a rebuild")
    expect shown.attribute(css(".marker.fault"), "data-tip") == "Disk 2 fails"
  }
}

test "a write that's stopped or cut is said to have been interrupted, and Write finishes it" {
  tab = open_tab("/")
  begin_write(tab, monday, 8)
  tab.click(each("Stop job", "Cut power"))
  expect position(tab) == "Step 59 of 59" and read_back(tab) == "Payroll is due on Mriday"
  expect verdict(tab) == "2 characters are not written, because the write was interrupted."
  expect count_steps(tab, "Write") == 12 and tally(tab) == ["24 intact"]
}

test "a stop between the bytes of a character leaves it half written" {
  tab = open_tab("/")
  tab.type("Text", "a🙂")
  begin(tab, "New disks", 6)
  tab.click("Stop job")
  expect damage_report(tab) == ["2", "🙂", "\u{FFFD}", "Disk 1, Stripe 1", half_written]
  run(tab, "Write")
  expect tally(tab) == ["2 intact"]
}

test "a stopped rebuild carries on from where it was" {
  tab = open_tab("/")
  tab.click("Fail Disk 2")
  begin(tab, "Rebuild", 27)
  tab.press("x")
  expect caption(tab)
    == "The job is stopped: The disks keep whatever had been rebuilt. Rebuild carries on from there."
  expect tally(tab) == ["18 intact", "4 rebuilt", "2 missing"] and not is_drill_met(tab)
  expect count_steps(tab, "Rebuild") == 24 and is_drill_met(tab)
}

test "a backup that's stopped before its last step leaves the old tape, until Undo" {
  tab = open_tab("/")
  run(tab, "Back up")
  write(tab, monday)
  begin(tab, "Back up", 47)
  tab.click("Stop job")
  expect on_tape(tab) == friday and tab.is_disabled("Step forward")
  tab.click("Undo")
  tab.click("Step forward")
  expect on_tape(tab) == monday
}

test "a stopped restore leaves the rest not restored, and Write sends it" {
  tab = open_tab("/")
  run(tab, "Back up")
  begin(tab, "Restore", 13)
  tab.click("Stop job")
  expect read_back(tab) == "Payrol" + "·".repeat(18)
  expect tally(tab) == ["6 restored", "18 not restored"]
  expect tab.texts(css("tbody td:last-child")) == List<Text>.filled(18, not_reached)
  expect count_steps(tab, "Write") == 36 and tally(tab) == ["18 intact", "6 restored"]
}

test "a stopped scrub starts from the top, and doesn't count as a power cut" {
  tab = open_tab("/")
  open_drill(tab, "Close the hole")
  flip_bit(tab, "Disk 4, Stripe 1", 1)
  begin(tab, "Scrub", 3)
  button = each("Stop job", "Cut power")
  tab.click(button)
  expect health(tab)[0] == "Mismatched"
  expect caption(tab).ends_with("The next scrub starts from the top.") == (button == "Stop job")

  // Each of the eight columns takes seven steps to check, and the first takes one to mend.
  expect count_steps(tab, "Scrub") == 57
  tab.click("Fail Disk 2")
  run(tab, "Rebuild")
  expect tally(tab) == ["18 intact", "6 rebuilt"]
  expect is_drill_met(tab) == (button == "Cut power")
}

test "a stop between a byte and its parity writes the parity first, and opens no write hole" {
  tab = open_tab("/")
  begin_write(tab, monday, 5)
  expect health(tab)[3] == "Mismatched"
  tab.click("Stop job")
  expect caption(tab)
    == "The job is stopped: Unlike a power cut, a stop waits until what was written has its parity. Write sends anything that's left."
  expect position(tab) == "Step 57 of 57" and health(tab) == all_consistent

  tab.click("Fail Disk 4")
  run(tab, "Rebuild")
  expect read_back(tab) == "Payroll is due on Mriday"
  expect tally(tab) == ["16 intact", "6 rebuilt", "2 not written"]

  for _ in 0..3 { tab.click("Undo") }
  expect position(tab) == "Step 55 of 68"
}

test "a stop in a write's last column is marked, and kept in a link" {
  tab = open_tab("/")
  tab.click("Step back")
  tab.click("Stop job")
  for shown in [tab, open_copied_link(tab)] {
    expect position(shown) == "Step 50 of 50" and tally(shown) == ["24 intact"]
    expect caption(shown).starts_with("The job is stopped")
  }
}

test "a job can be stopped while it plays" {
  tab = open_tab("/")
  tab.click("Scrub")
  wait(5s)
  shown = cursor(tab)
  tab.press("x")
  wait(1m)
  expect position(tab) == "Step {shown + 1} of {shown + 1}" and tab.is_visible("Replay")
}

test "a rebuild that's stopped does for the tape's drill once it has reported a stripe lost" {
  tab = open_tab("/")
  open_drill(tab, "Go to the tape")
  run(tab, "Back up")
  tab.click("Fail Disk 1")
  tab.click("Fail Disk 2")

  // The first two steps replace the disks.
  (steps, first_stripe) = each((2, "2+ missing"), (3, "Lost"))
  begin(tab, "Rebuild", steps)
  tab.click("Stop job")
  expect health(tab) == [first_stripe, "2+ missing", "2+ missing", "2+ missing"]
  run(tab, "Restore")
  expect tally(tab) == ["24 restored"] and is_drill_met(tab) == (first_stripe == "Lost")
}
