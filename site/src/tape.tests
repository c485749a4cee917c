// Backing up to the tape, and restoring from it.
import test_tabs { BrowserTab, css, open_tab }
import ./screen { caption, health, on_tape, position, run, tally, working }

with test_tabs

const friday = "Payroll is due on Friday"
const monday = "Payroll is due on Monday"

fn cursor(tab: BrowserTab) -> Int { tab.value("Step").to_int() else panic("it's a slider") }

// Runs a job to its end, and returns how many steps came after its command.
fn count_steps(tab: BrowserTab, job: Str) -> Int {
  tab.click(job)
  start = cursor(tab)
  tab.click("Skip ahead")
  cursor(tab) - start
}

fn begin(tab: BrowserTab, job: Str, steps: Int) {
  tab.click(job)
  tab.type("Step", "{cursor(tab) + steps}")
}

fn write(tab: BrowserTab, text: Str) {
  tab.type("Text", text)
  run(tab, "Write")
}

fn spoil_stripe_2(tab: BrowserTab) {
  tab.click("Fail Disk 2")
  tab.click("Spoil Disk 1, Stripe 2")
  tab.click("Make this block unreadable")
}

test "a backup explains each step, and fills the tape at its last" {
  tab = open_tab("/")
  expect tab.is_visible("The tape is empty.")
  tab.press("b")
  tab.click("Step forward")
  expect caption(tab) == "Backing up Stripe 1, byte 1: Read “P” (50) from Disk 1."
  tab.click("Step forward")
  expect caption(tab) == "Backing up Stripe 1, byte 1: Copy “P” (50) as byte 1 of 24."
  expect tab.texts(css(".byte[data-activity] b")) == ["P"]
  expect tab.texts(css(".state")) == ["Backing up"] and tab.is_visible("Copied 1 of 24")
  expect tab.count(css(".ticks [data-kind=tape]")) == 24 and on_tape(tab) == ""

  tab.click("Skip ahead")
  expect caption(tab)
    == "Backing up Stripe 4, byte 2: Copy “y” (79) as byte 24 of 24. The new copy now replaces the tape."
  expect position(tab) == "Step 98 of 98" and on_tape(tab) == friday
  expect tab.texts(css(".tape li small"))[..2] == ["50", "61"]
  expect not tab.is_visible("The tape is empty.")
}

test "a backup works out a missing byte, and leaves it missing" {
  tab = open_tab("/")
  tab.click("Fail Disk 2")
  expect count_steps(tab, "Back up") == 72
  expect on_tape(tab) == friday and tally(tab) == ["18 intact", "6 missing"]

  tab.type("Step", "{51 + 2 * 2 + 6}")
  expect caption(tab)
    == "Backing up Stripe 1, byte 1: Copy “y” (79) as byte 3 of 24. It stays missing on Disk 2."
  expect working(tab) == [
    "Disk 1 01010000 50",
    "Disk 3 ⊕ 01101111 6F",
    "So far = 00111111 3F",
    "Parity ⊕ 01000110 46",
    "Result = 01111001 79",
  ]
}

test "a backup that's cut or fails leaves the old tape" {
  tab = open_tab("/")
  run(tab, "Back up")
  write(tab, monday)
  begin(tab, "Back up", 47)
  tab.click("Cut power")
  expect on_tape(tab) == friday

  spoil_stripe_2(tab)
  expect count_steps(tab, "Back up") == 21
  expect caption(tab)
    == "Giving up the backup: Stripe 2 is missing 2 blocks, so the backup has failed. Nothing is guessed, and the tape is as it was."
  expect on_tape(tab) == friday
  expect health(tab) == ["1 missing", "2+ missing", "1 missing", "1 missing"]
}

test "new disks come with an empty tape, and Undo brings the old one back" {
  tab = open_tab("/")
  run(tab, "Back up")
  tab.click("New disks")
  expect on_tape(tab) == ""
  tab.click("Undo")
  expect on_tape(tab) == friday
  tab.click("Undo")
  expect on_tape(tab) == ""
}
