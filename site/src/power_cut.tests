// What the page says of a text whose write was cut short.
import test_tabs { BrowserTab, css, open_tab }
import ./screen {
  begin, begin_write, caption, damage_report, friday, half_written, health, is_drill_met, monday,
  open_drill, position, read_back, run, stale, tally,
}

with test_tabs

// Opens "Find the write hole", and writes a text to its end on new disks.
fn holding(text: Str, layout: Str = "Parity, 4 disks") -> BrowserTab {
  tab = open_tab("/")
  open_drill(tab, "Find the write hole")
  tab.type("Text", text)
  if layout == "Parity, 4 disks" { tab.click("New disks") } else { tab.type("Layout", layout) }
  tab.click("Skip ahead")
  tab
}

fn cut_write(tab: BrowserTab, text: Str, steps: Int) {
  begin_write(tab, text, steps)
  tab.click("Cut power")
}

test "a character that reached its disk, and that a rebuild undid, is silently wrong" {
  tab = holding(friday)
  cut_write(tab, monday, 5)
  tab.click("Fail Disk 2")
  run(tab, "Rebuild")
  expect read_back(tab) == friday
  expect tally(tab) == ["17 intact", "4 rebuilt", "2 not written", "1 silently wrong"]
  expect damage_report(tab) == ["19", "M", "F", "Disk 2, Stripe 4", stale]
  expect is_drill_met(tab)

  run(tab, "Write")
  expect read_back(tab) == monday and tally(tab) == ["20 intact", "4 rebuilt"]
}

test "a character that hadn't reached its disk is still not written after a rebuild" {
  tab = holding(friday)
  cut_write(tab, monday, 4)
  tab.click("Fail Disk 2")
  run(tab, "Rebuild")
  expect tally(tab) == ["17 intact", "4 rebuilt", "3 not written"]
  expect tab.count(css("table")) == 0 and not is_drill_met(tab)
}

test "a write that was skipped, since its block was missing, hasn't reached its disk" {
  tab = holding(friday)
  tab.click("Fail Disk 2")
  cut_write(tab, monday, 5)
  run(tab, "Rebuild")
  expect read_back(tab) == friday
  expect tally(tab) == ["17 intact", "4 rebuilt", "3 not written"]
}

test "a mirror's stale copy undoes a character, but losing that copy does no harm" {
  tab = holding("cat", layout: "Mirror, 2 disks")
  cut_write(tab, "bat", 1)
  disk = each(1, 2)
  tab.click("Fail Disk {disk}")
  run(tab, "Rebuild")
  if disk == 1 {
    expect read_back(tab) == "cat" and tally(tab) == ["2 rebuilt", "1 silently wrong"]
    expect damage_report(tab) == ["1", "b", "c", "Disk 1, Stripe 1", stale]
  } else {
    expect read_back(tab) == "bat" and tally(tab) == ["3 intact"]
  }
}

test "a character that a power cut left half written is silently wrong until it's written again" {
  tab = holding("é")
  begin_write(tab, "ж", 6)
  expect read_back(tab) == "Щ" and tally(tab) == ["1 not written"]

  tab.click("Cut power")
  row: List<Text> = ["1", "ж", "Щ", "Disk 1, Stripe 1", half_written]
  expect tally(tab) == ["1 silently wrong"] and damage_report(tab) == row
  expect tab.attribute(css(".characters b"), "data-tip") == "Silently wrong, on Disk 1 in Stripe 1"
  expect tab.texts(css(".verdict")) == [
    "1 character is silently wrong: the array reports no error, and only your own copy shows it.",
  ]
  expect health(tab) == List.filled(4, "Consistent") and not is_drill_met(tab)

  // The rack judges each byte alone.
  expect tab.texts(css(".byte[data-fate=intact] small")) == ["D0"]
  expect tab.texts(css(".byte[data-fate=unwritten] small")) == ["A9"]

  tab.click("Scrub")
  expect tally(tab) == ["1 silently wrong"]
  tab.click("Skip ahead")
  expect damage_report(tab) == row

  tab.click("Write")
  expect tally(tab) == ["1 not written"]
  tab.click("Skip ahead")
  expect read_back(tab) == "ж" and tally(tab) == ["1 intact"]
}

test "a character that still holds the old one is not written, even if they share a byte" {
  tab = holding("é")
  cut_write(tab, "ü", 2)
  expect read_back(tab) == "é" and tally(tab) == ["1 not written"]
  expect tab.count(css("table")) == 0
}

test "a character is judged by its places, wherever the old text's characters began" {
  tab = holding("éa")
  steps = each(3, 4)
  cut_write(tab, "aé", steps)
  if steps == 3 {
    expect tally(tab) == ["1 intact", "1 not written"] and tab.count(css("table")) == 0
  } else {
    expect tally(tab) == ["1 intact", "1 silently wrong"]
    expect damage_report(tab) == ["2", "é", "\u{FFFD}", "Disk 1, Stripe 1", half_written]
  }
}

test "a broken emoji is shown as one mark, in its tile and in the damage report" {
  tab = open_tab("/")
  tab.type("Text", "a🙂")
  tab.click("New disks")
  expect read_back(tab) == "··"
  for _ in 0..6 { tab.click("Step forward") }
  tab.click("Cut power")
  expect read_back(tab) == "a\u{FFFD}" and tally(tab) == ["1 intact", "1 silently wrong"]
  expect damage_report(tab) == ["2", "🙂", "\u{FFFD}", "Disk 1, Stripe 1", half_written]
}

test "writing a torn text again leaves its parity stale" {
  tab = open_tab("/")
  cut_write(tab, monday, 5)
  run(tab, "Write")
  expect position(tab) == "Step 75 of 75" and tally(tab) == ["24 intact"]
  expect health(tab)[3] == "Mismatched"

  tab.click("Fail Disk 4")
  run(tab, "Rebuild")
  expect read_back(tab) == "Payroll is due on Mondjy"
  expect tally(tab) == ["18 intact", "5 rebuilt", "1 silently wrong"]
}

test "a mirror's torn write, and the scrub that mends it, speak of a copy and not of parity" {
  tab = holding("cat", layout: "Mirror, 2 disks")
  cut_write(tab, "bat", 1)
  expect caption(tab)
    == "The power is cut: The controller has forgotten its job, and doesn't know that a stripe no longer matches its copy."

  begin(tab, "Scrub", 3)
  expect caption(tab)
    == "Checking Stripe 1, byte 1: 62 ⊕ 63 = 01. That should be zero, so the controller blames the copy."
  expect health(tab)[0] == "Mismatched"
  tab.click("Step forward")
  expect caption(tab) == "Checking Stripe 1, byte 1: Write the copy 62 to Disk 2."
  expect health(tab)[0] == "Consistent"
}
