import test_tabs { css, open_tab, wait }
import ./screen {
  caption, disk, flip_bit, friday, health, make_unreadable, position, read_back, run, tally,
  working,
}

with test_tabs

// This is the example in README.md.
test "a failed disk is rebuilt byte for byte" {
  tab = open_tab("/")
  before = disk(tab, 2)
  expect tab.is_disabled("Rebuild") and tab.is_disabled("Cut power")
  tab.click("Fail Disk 2")
  expect disk(tab, 2) == "? ? ? ? ? ? ? ?" and tab.is_disabled("Fail Disk 2")
  expect read_back(tab) == "Pa??oll ?? due on ??iday"
  expect health(tab) == ["1 missing", "1 missing", "1 missing", "1 missing"]

  tab.click("Rebuild")
  for _ in 0..7 { tab.click("Step forward") }
  expect caption(tab) == "Rebuilding Stripe 1, byte 1: Write “y” (79) to Disk 2."
  expect working(tab) == [
    "Disk 1 01010000 50",
    "Disk 3 ⊕ 01101111 6F",
    "So far = 00111111 3F",
    "Parity ⊕ 01000110 46",
    "Result = 01111001 79",
  ]
  expect disk(tab, 2) == "y ? ? ? ? ? ? ?"

  tab.click("Skip ahead")
  expect disk(tab, 2) == before and read_back(tab) == friday
  expect tally(tab) == ["18 intact", "6 rebuilt"]
}

test "an unreadable block beside a failed disk loses that stripe alone" {
  tab = open_tab("/")
  make_unreadable(tab, "Disk 1, Stripe 2")
  tab.click("Fail Disk 4")
  expect health(tab) == ["1 missing", "2+ missing", "1 missing", "1 missing"]
  tab.click("Rebuild")
  wait(1m)
  expect read_back(tab) == "Payrol××is××ue on Friday"
  expect health(tab) == ["Consistent", "Lost", "Consistent", "Consistent"]
  expect tally(tab) == ["16 intact", "4 rebuilt", "4 lost"]
  expect tab.is_disabled("Rebuild")
}

test "a flipped bit spreads to the rebuilt disk, and the stripe then looks consistent" {
  tab = open_tab("/")
  flip_bit(tab, "Disk 1, Stripe 1", 2)
  expect read_back(tab) == "Pcyroll is due on Friday" and health(tab)[0] == "Mismatched"
  tab.click("Fail Disk 2")
  tab.click("Rebuild")
  wait(1m)
  expect read_back(tab) == "Pcypoll is due on Friday" and health(tab)[0] == "Consistent"
  expect tab.texts(css(".characters small")) == ["a", "r"]
}

test "a scrub mends the parity that a power cut left stale" {
  tab = open_tab("/")
  tab.click("Step back")
  tab.click("Cut power")
  expect health(tab)[3] == "Mismatched" and tab.is_disabled("Cut power")
  expect caption(tab).contains("no longer matches its parity")
  tab.click("Scrub")
  wait(1m)
  expect caption(tab) == "Checking Stripe 4, byte 2: Write the parity 6F to Disk 1."
  expect health(tab)[3] == "Consistent"
}

test "a write skips a disk that has failed under it, and the rebuild finds the bytes anyway" {
  tab = open_tab("/")
  tab.type("Step", "3")
  tab.click("Fail Disk 1")
  tab.click("Step forward")
  expect tab.texts(css(".caption p"))
    == ["Skip writing “P” (50), since its block on Disk 1 is missing."]
  expect tab.count(css(".bus.live")) == 0
  tab.click("Rebuild")
  wait(1m)
  expect read_back(tab) == friday
}

test "a rebuild that loses power picks up where it stopped" {
  tab = open_tab("/")
  tab.click("Fail Disk 1")
  tab.click("Rebuild")
  for _ in 0..10 { tab.click("Step forward") }
  tab.click("Cut power")
  wait(1m)
  expect disk(tab, 1) == "P ? ? ? ? ? ? ?"
  tab.click("Rebuild")
  tab.click("Step forward")
  expect caption(tab) == "Rebuilding Stripe 1, byte 2: Read “r” (72) from Disk 2."
}

test "Undo brings back the future that a fault replaced" {
  tab = open_tab("/")
  expect tab.is_disabled("Undo")
  tab.type("Step", "10")
  tab.click("Cut power")
  expect position(tab) == "Step 11 of 11"
  tab.click("Undo")
  expect position(tab) == "Step 10 of 49" and tab.is_disabled("Undo")
}

test "Undo keeps 100 actions" {
  set_time_limit(120s)
  tab = open_tab("/")
  for _ in 0..101 { tab.press("b") }
  for _ in 0..100 {
    expect not tab.is_disabled("Undo")
    tab.press("ctrl+z")
  }

  expect tab.is_disabled("Undo") and position(tab) == "Step 50 of 98"
  expect caption(tab).starts_with("Start a backup")
}

test "reaching for a block pauses the playback" {
  tab = open_tab("/")
  tab.click("Replay")
  tab.click("Spoil Disk 1, Stripe 1")
  wait(10s)
  expect position(tab) == "Step 0 of 49"
}

test "the disks mark just the bytes that were rebuilt, wrong or lost" {
  tab = open_tab("/")
  flip_bit(tab, "Disk 1, Stripe 1", 1)
  make_unreadable(tab, "Disk 3, Stripe 4")
  tab.click("Fail Disk 2")
  run(tab, "Rebuild")
  expect caption(tab)
    == "Reporting a loss: Stripe 4 is missing 2 blocks, and can survive losing only one. It's reported lost, and nothing is guessed."
  expect tab.texts(css(".byte[data-fate=wrong] b")) == ["R", "\{"]
  expect tab.texts(css(".byte[data-fate=rebuilt] b")) == ["r", "i", "s"]
  expect disk(tab, 3) == "o l 25 37 ␣ o × ×"
}
