import test_tabs { open_tab, wait }
import ./screen { friday, open_copied_link, position, read_back, tally }

with test_tabs

test "a link opens at the same moment, with the same future" {
  tab = open_tab("/")
  tab.click("Fail Disk 2")
  tab.click("Rebuild")
  for _ in 0..7 { tab.click("Step forward") }
  friend = open_copied_link(tab)
  expect tab.is_visible("Copied a link to this moment.")
  expect position(friend) == "Step 58 of 100"
  expect read_back(friend) == "Pay?oll ?? due on ??iday"
  friend.click("Skip ahead")
  expect read_back(friend) == friday
}

test "a damaged link says so, and leaves a page that works" {
  tab = open_tab("/?replay=parity_4-3-0.fail.9")
  expect tab.is_visible("That link is damaged, so here's a fresh start.")
  expect read_back(tab) == friday
}

test "a link that's cut short opens as a shorter experiment, unless a command is broken" {
  warning = "That link is damaged, so here's a fresh start."
  start = "/?replay=parity_4-999-0.write.636174-99.fail.0"
  tab = open_tab("{start}-0.rebuild")
  expect read_back(tab) == "cat" and position(tab) == "Step 64 of 64"
  expect tally(tab) == ["1 intact", "2 rebuilt"]

  tab.visit(start)
  expect read_back(tab) == "??t" and position(tab) == "Step 14 of 14"
  expect not tab.is_visible(warning)

  tab.visit("{start}-0.reb")
  expect tab.is_visible(warning) and read_back(tab) == friday
}

test "an experiment that's too long for a link says so, and copies nothing" {
  tab = open_tab("/?replay=mirror-999" + "-0.flip.0.0.0".repeat(60))
  tab.click("Fail Disk 1")
  tab.click("Copy link")
  expect tab.is_visible("A link can hold only 60 commands. Try it on new disks.")
  expect tab.copied() is none
}

test "a text that differs only by a zero byte at its end can be written" {
  tab = open_tab("/?replay=mirror-99-0.write.486900")
  expect read_back(tab) == "Hi·"
  tab.type("Text", "Hi")
  expect not tab.is_disabled("Write")
  tab.click("Write")
  wait(10s)
  expect read_back(tab) == "Hi" and tab.is_visible("Replay")
}
