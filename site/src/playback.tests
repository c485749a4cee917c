import test_tabs { css, open_tab, wait }
import ./screen { disk, monday, position, read_back, tally }

with test_tabs

test "rewinding takes the text off the disks again, a byte at a time" {
  tab = open_tab("/")
  expect position(tab) == "Step 49 of 49"
  expect tab.is_disabled("Step forward") and tab.is_disabled("Skip ahead")
  tab.click("Step back")
  expect disk(tab, 1) == "P a l ␣ u e 4E 00"
  tab.click("Step back")
  expect read_back(tab) == "Payroll is due on Frida·"
  expect tally(tab) == ["23 intact", "1 not written"]
  tab.click("Skip back")
  expect position(tab) == "Step 1 of 49" and tally(tab) == ["24 not written"]
  tab.click("Skip back")
  expect tab.is_disabled("Step back") and tally(tab) == []
}

test "the slider and the markers move to a step" {
  tab = open_tab("/")
  tab.type("Step", "7")
  expect read_back(tab).starts_with("P·y·o··")
  tab.click("Go to step 1: Write “Payroll is due on Friday”")
  expect position(tab) == "Step 1 of 49"
}

test "the track has a tick for each step" {
  tab = open_tab("/")
  counts =
    ["xor", "write", "parity", "read"].map(kind => tab.count(css(".ticks [data-kind={kind}]")))
  expect counts == [16, 24, 8, 0]
}

test "a replay runs at the chosen speed, pauses, and stops at the end" {
  tab = open_tab("/")
  tab.click("Replay")
  wait(450ms * 5 + 100ms)
  expect position(tab) == "Step 3 of 49"
  tab.click("Pause")
  wait(10s)
  expect position(tab) == "Step 3 of 49"
  tab.type("Speed", "Fast")
  tab.click("Play")
  wait(5s)
  expect position(tab) == "Step 49 of 49" and tab.is_visible("Replay")
}

test "stepping by hand stops the playback" {
  tab = open_tab("/")
  tab.click("Replay")
  tab.click("Step forward")
  wait(10s)
  expect position(tab) == "Step 1 of 49" and tab.is_visible("Play")
}

test "a write that's given in the middle of another waits for it" {
  tab = open_tab("/")
  tab.type("Step", "7")
  tab.type("Text", monday)
  tab.click("Write")
  expect position(tab) == "Step 50 of 68"
  wait(1m)
  expect read_back(tab) == monday
}

test "new disks with no text to write leave nothing to play" {
  tab = open_tab("/")
  tab.type("Text", "")
  tab.click("New disks")
  expect position(tab) == "Step 0 of 0" and tab.is_disabled("Replay")
}

test "the markers of commands that come together don't cover each other" {
  tab = open_tab("/")
  tab.resize(1366, 768)
  tab.click("Fail Disk 1")
  tab.press("r")
  fault = tab.bounding_box("Go to step 50: Disk 1 fails")
  expect fault.x + fault.width <= tab.bounding_box("Go to step 51: Start a rebuild").x
}
