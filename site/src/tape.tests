// Backing up to the tape, and restoring from it.
import test_tabs { BrowserTab, css, open_tab }
import ./screen {
  all_consistent, bad_copy, begin, begin_write, caption, count_steps, cursor, damage_report, disk,
  flip_bit, friday, half_written, health, is_drill_met, make_unreadable, monday, not_on_tape,
  not_reached, on_tape, open_copied_link, open_drill, position, read_back, run, tally, verdict,
  working, write,
}

with test_tabs

fn spoil_stripe_2(tab: BrowserTab) {
  tab.click("Fail Disk 2")
  make_unreadable(tab, "Disk 1, Stripe 2")
}

test "a backup explains each step, and fills the tape at its last" {
  tab = open_tab("/")
  expect tab.is_visible("The tape is empty.")
  tab.press("b")
  tab.click("Step forward")
  expect caption(tab) == "Backing up Stripe 1, byte 1: Read “P” (50) from Disk 1."
  tab.click("Step forward")
  expect caption(tab) == "Backing up Stripe 1, byte 1: Copy “P” (50) as byte 1 of 24."
  expect tab.texts(css(".byte[data-activity] b")) == ["P"]
  expect tab.texts(css(".state")) == ["Backing up"] and tab.is_visible("Copied 1 of 24")
  expect tab.count(css(".ticks [data-kind=tape]")) == 24 and on_tape(tab) == ""

  tab.click("Skip ahead")
  expect caption(tab)
    == "Backing up Stripe 4, byte 2: Copy “y” (79) as byte 24 of 24. The new copy now replaces the tape."
  expect position(tab) == "Step 98 of 98" and on_tape(tab) == friday
  expect tab.texts(css(".tape li small"))[..2] == ["50", "61"]
  expect not tab.is_visible("The tape is empty.")
}

test "a backup works out a missing byte, and leaves it missing" {
  tab = open_tab("/")
  tab.click("Fail Disk 2")
  expect count_steps(tab, "Back up") == 72
  expect on_tape(tab) == friday and tally(tab) == ["18 intact", "6 missing"]

  tab.type("Step", "{51 + 2 * 2 + 6}")
  expect caption(tab)
    == "Backing up Stripe 1, byte 1: Copy “y” (79) as byte 3 of 24. It stays missing on Disk 2."
  expect working(tab) == [
    "Disk 1 01010000 50",
    "Disk 3 ⊕ 01101111 6F",
    "So far = 00111111 3F",
    "Parity ⊕ 01000110 46",
    "Result = 01111001 79",
  ]
}

test "a backup that's cut or fails leaves the old tape" {
  tab = open_tab("/")
  run(tab, "Back up")
  write(tab, monday)
  begin(tab, "Back up", 47)
  tab.click("Cut power")
  expect caption(tab)
    == "The power is cut: The controller has forgotten its job and its unfinished copy. The tape is as it was."
  expect on_tape(tab) == friday

  spoil_stripe_2(tab)
  expect count_steps(tab, "Back up") == 21
  expect caption(tab)
    == "Giving up the backup: Stripe 2 is missing 2 blocks, so the backup has failed. Nothing is guessed, and the tape is as it was."
  expect on_tape(tab) == friday
  expect health(tab) == ["1 missing", "2+ missing", "1 missing", "1 missing"]
}

test "new disks come with an empty tape, and Undo brings the old one back" {
  tab = open_tab("/")
  run(tab, "Back up")
  tab.click("New disks")
  expect on_tape(tab) == ""
  tab.click("Undo")
  expect on_tape(tab) == friday
  tab.click("Undo")
  expect on_tape(tab) == ""
}

test "a restore brings back a lost stripe, and a link to it opens on the same disks and tape" {
  tab = open_tab("/")
  expect tab.is_disabled("Restore")
  expect count_steps(tab, "Back up") == 48 and on_tape(tab) == friday
  spoil_stripe_2(tab)
  run(tab, "Rebuild")
  expect tally(tab) == ["16 intact", "4 rebuilt", "4 lost"]

  expect count_steps(tab, "Restore") == 49
  expect tally(tab) == ["24 restored"] and health(tab) == all_consistent
  expect tab.count(css("table")) == 0 and tab.count(css(".byte[data-fate=restored]")) == 24
  expect verdict(tab) == "Every character came back, 24 of them from the tape."

  // The drill that's open is "Lose a disk".
  expect not is_drill_met(tab)

  friend = open_copied_link(tab)
  expect on_tape(friend) == friday and tally(friend) == ["24 restored"]
  for number in 1..=4 { expect disk(friend, number) == disk(tab, number) }
}

test "restoring a lost stripe does the tape's drill" {
  tab = open_tab("/")
  open_drill(tab, "Go to the tape")
  run(tab, "Back up")
  spoil_stripe_2(tab)
  run(tab, "Rebuild")
  expect not is_drill_met(tab)
  run(tab, "Restore")
  expect is_drill_met(tab) and tab.is_visible("1 of 9 done")
}

test "a restore explains its wipe, and then shows the tape's bytes in its sums" {
  tab = open_tab("/")
  run(tab, "Back up")
  tab.click("Fail Disk 2")
  tab.press("t")
  expect caption(tab).starts_with("Start a restore") and tab.texts(css(".state")) == ["Restoring"]
  tab.click("Step forward")
  expect caption(tab)
    == "Wiping the disks: Any failed disk is replaced, and every byte is set to zero. Nothing is missing or lost now."
  expect disk(tab, 2) == "· · · · 00 00 · ·" and not tab.is_disabled("Fail Disk 2")
  expect tally(tab) == ["24 not restored"]

  for _ in 0..3 { tab.click("Step forward") }
  expect caption(tab) == "Restoring Stripe 1, byte 1: Write “P” (50) to Disk 1."
  expect working(tab)[..2] == ["Tape “P” 01010000 50", "Tape “y” ⊕ 01111001 79"]
}

test "what was written after the backup is not restored, until it's written again" {
  tab = open_tab("/")
  run(tab, "Back up")
  write(tab, monday)
  run(tab, "Restore")
  rows: List<Text> = [
    "19", "M", "F", "Disk 2, Stripe 4", not_on_tape,
    "20", "o", "r", "Disk 2, Stripe 4", not_on_tape,
    "21", "n", "i", "Disk 3, Stripe 4", not_on_tape,
  ]
  expect read_back(tab) == friday and tally(tab) == ["21 restored", "3 not restored"]
  expect damage_report(tab) == rows
  expect tab.texts(css(".byte[data-fate=unrestored] b")) == ["F", "r", "i"]
  expect verdict(tab)
    == "3 characters are not restored: a restore brings back only what it writes from the tape."

  tab.click("Fail Disk 2")
  run(tab, "Rebuild")
  expect tally(tab) == ["4 rebuilt", "17 restored", "3 not restored"] and damage_report(tab) == rows
  expect count_steps(tab, "Write") == 18
  expect tab.texts(css(".characters [data-fate=intact]")) == ["M", "o", "n"]
  expect on_tape(tab) == friday
}

test "a bit that flipped before the backup comes back silently wrong" {
  tab = open_tab("/")
  open_drill(tab, "Back up the rot")
  flip_bit(tab, "Disk 1, Stripe 1", 1)
  run(tab, "Back up")
  run(tab, "Restore")
  expect read_back(tab) == "Rayroll is due on Friday" and health(tab) == all_consistent
  expect tally(tab) == ["23 restored", "1 silently wrong"]
  expect damage_report(tab) == ["1", "P", "R", "Disk 1, Stripe 1", bad_copy]
  expect tab.is_disabled("Write") and is_drill_met(tab)
}

test "a bit that flipped after the backup is mended" {
  tab = open_tab("/")
  run(tab, "Back up")
  flip_bit(tab, "Disk 1, Stripe 1", 1)
  run(tab, "Restore")
  expect tally(tab) == ["24 restored"]
}

test "a byte that the backup worked out from stale parity comes back silently wrong" {
  tab = open_tab("/")
  open_drill(tab, "Find the write hole")
  begin_write(tab, monday, 5)
  tab.click("Cut power")
  tab.click("Fail Disk 4")
  run(tab, "Back up")
  run(tab, "Restore")
  expect read_back(tab) == "Payroll is due on Mridjy" and not is_drill_met(tab)
  expect tally(tab) == ["21 restored", "2 not restored", "1 silently wrong"]
  expect damage_report(tab) == [
    "20", "o", "r", "Disk 2, Stripe 4", not_on_tape,
    "21", "n", "i", "Disk 3, Stripe 4", not_on_tape,
    "23", "a", "j", "Disk 4, Stripe 4", bad_copy,
  ]
}

test "a restore that's cut leaves the rest not restored, and Write finishes the job" {
  tab = open_tab("/")
  run(tab, "Back up")
  begin(tab, "Restore", 13)
  tab.click("Cut power")
  expect read_back(tab) == "Payrol" + "·".repeat(18) and health(tab) == all_consistent
  expect tally(tab) == ["6 restored", "18 not restored"]
  expect tab.texts(css("tbody td:last-child")) == List<Text>.filled(18, not_reached)
  expect count_steps(tab, "Write") == 36 and tally(tab) == ["18 intact", "6 restored"]
}

test "a restore skips a disk that fails under it, and a rebuild finds the bytes anyway" {
  tab = open_tab("/")
  run(tab, "Back up")
  begin(tab, "Restore", 13)
  run(tab, "Fail Disk 2")
  expect tally(tab) == ["18 restored", "6 missing"]
  run(tab, "Rebuild")
  expect read_back(tab) == friday and tally(tab) == ["6 rebuilt", "18 restored"]
  expect verdict(tab)
    == "Every character came back, 18 of them from the tape and 6 from the surviving disks."
}

test "a mirror that has lost both disks is restored, and rewinding empties the tape" {
  tab = open_tab("/")
  tab.type("Text", "cat")
  tab.type("Layout", "Mirror, 2 disks")
  tab.click("Skip ahead")
  tab.click("Fail Disk 1")
  expect count_steps(tab, "Back up") == 48
  expect tab.texts(css(".tape li small")).join(" ") == "63 61 74" + " 00".repeat(21)
  backed_up = cursor(tab)

  tab.click("Fail Disk 2")
  run(tab, "Rebuild")
  expect health(tab) == List<Text>.filled(6, "Lost")
  expect count_steps(tab, "Restore") == 49 and tally(tab) == ["3 restored"]
  expect tab.texts(css(".faceplate button")) == ["Fail", "Fail"]

  tab.type("Step", "{backed_up - 1}")
  expect tab.is_visible("The tape is empty.") and tab.is_disabled("Restore")
}

// "é" is C3 A9 and "ж" is D0 B6, so a write of one over the other passes through "Щ", or D0 A9.
fn half_write_over_a_restore(tab: BrowserTab, interruption: Str) {
  write(tab, "é")
  run(tab, "Back up")
  write(tab, "ж")
  run(tab, "Restore")
  expect damage_report(tab) == ["1", "ж", "é", "Disk 1, Stripe 1", not_on_tape]
  begin(tab, "Write", 6)
  tab.click(interruption)
}

test "a character that's half written over a restored one is silently wrong" {
  tab = open_tab("/")
  open_drill(tab, "Back up the rot")
  half_write_over_a_restore(tab, each("Stop job", "Cut power"))
  expect tally(tab) == ["1 silently wrong"] and not is_drill_met(tab)
  expect damage_report(tab) == ["1", "ж", "Щ", "Disk 1, Stripe 1", half_written]
  expect tab.count(css(".byte[data-fate=unrestored]")) == 1
  expect tab.count(css(".byte[data-fate=wrong]")) == 0

  run(tab, "Write")
  expect read_back(tab) == "ж" and tally(tab) == ["1 intact"]
}

test "a half-written character is not restored once it has come back from the tape" {
  tab = open_tab("/")
  half_write_over_a_restore(tab, "Stop job")
  run(tab, "Back up")
  expect tally(tab) == ["1 silently wrong"]
  run(tab, "Restore")
  expect damage_report(tab) == ["1", "ж", "Щ", "Disk 1, Stripe 1", not_on_tape]
}

test "a character that a restore stopped in the middle of is not restored" {
  tab = open_tab("/")
  write(tab, "é")
  run(tab, "Back up")
  begin(tab, "Restore", 7)
  tab.click("Stop job")
  expect damage_report(tab) == ["1", "é", "\u{FFFD}", "Disk 1, Stripe 1", not_reached]
}

test "a mixture that a flipped bit made is blamed on a write, until the bit flips back" {
  tab = open_tab("/")
  write(tab, "🙂")
  run(tab, "Back up")
  write(tab, "😀")
  run(tab, "Restore")
  row: List<Text> = ["1", "😀", "🙂", "Disk 2, Stripe 1", not_on_tape]
  expect read_back(tab) == "🙂" and damage_report(tab) == row

  flip_bit(tab, "Disk 2, Stripe 1", 2)
  expect read_back(tab) == "🙀" and tally(tab) == ["1 silently wrong"]
  expect damage_report(tab) == ["1", "😀", "🙀", "Disk 2, Stripe 1", half_written]

  flip_bit(tab, "Disk 2, Stripe 1", 2)
  expect tally(tab) == ["1 not restored"] and damage_report(tab) == row
}

test "a restore waits for a running backup, and gets its tape, unless that's stopped first" {
  tab = open_tab("/")
  run(tab, "Back up")
  flip_bit(tab, "Disk 1, Stripe 1", 1)
  begin(tab, "Back up", 3)
  tab.click("Restore")
  expect position(tab) == "Step 149 of 198"
  tab.click("Skip ahead")
  expect read_back(tab) == "Rayroll is due on Friday"
  expect damage_report(tab) == ["1", "P", "R", "Disk 1, Stripe 1", bad_copy]

  tab.click("Undo")
  expect position(tab) == "Step 103 of 148" and on_tape(tab) == friday
  tab.click("Stop job")
  run(tab, "Restore")
  expect tally(tab) == ["24 restored"]
}
