// What the page tests share: some words, ways to read the screen, and ways to work the controls.
import test_tabs { BrowserTab, css, open_tab }

// The page opens with the first of these written. Three bytes of Stripe 4 differ in the second.
pub const friday = "Payroll is due on Friday"
pub const monday = "Payroll is due on Monday"

pub const all_consistent: List<Text> = List.filled(4, "Consistent")

// Reasons in the damage report.
pub const not_on_tape = "Not restored: the tape doesn't have it"
pub const not_reached = "Not restored: the restore didn't reach it"
pub const bad_copy = "Wrong: the backup copied a wrong byte"
pub const half_written = "Wrong: the write was interrupted between its bytes"
pub const stale = "Wrong: rebuilt from a stale or spoiled block"

// The characters under "What comes back".
pub fn read_back(tab: BrowserTab) -> Text {
  tab.texts(css(".characters b")).join("").replace("␣", " ")
}

pub fn tally(tab: BrowserTab) -> List<Text> { tab.texts(css(".tally li")) }

// What a disk shows for each of its bytes, from top to bottom. Disks count from one.
pub fn disk(tab: BrowserTab, number: Int) -> Text {
  tab.texts(css(".disk:nth-of-type({number + 1}) .byte b")).join(" ")
}

pub fn health(tab: BrowserTab) -> List<Text> { tab.texts(css(".stripe .health")) }

pub fn position(tab: BrowserTab) -> Text { tab.texts(css(".position")).join("") }

pub fn caption(tab: BrowserTab) -> Text { tab.texts(css(".caption > *")).join(": ") }

// Each line of the controller's sum, as its label, its bits and its value in hex.
pub fn working(tab: BrowserTab) -> List<Text> {
  List.filled_by(tab.count(css(".working li")), index => {
    line = ".working li:nth-child({index + 1})"
    parts =
      [".label", ".sign", ".bits i", ".hex"].map(part => tab.texts(css("{line} {part}")).join(""))
    parts.filter(part => not part.is_empty()).join(" ")
  })
}

pub fn verdict(tab: BrowserTab) -> Text { tab.texts(css(".verdict")).join("") }

pub fn damage_report(tab: BrowserTab) -> List<Text> { tab.texts(css("tbody td")) }

pub fn is_drill_met(tab: BrowserTab) -> Bool { tab.is_visible("That's it") }

// The tape's bytes as characters, which is none of them if it's empty.
pub fn on_tape(tab: BrowserTab) -> Text { tab.texts(css(".tape li b")).join("").replace("␣", " ") }

pub fn cursor(tab: BrowserTab) -> Int { tab.value("Step").to_int() else panic("it's a slider") }

// Gives a job, and skips to its end.
pub fn run(tab: BrowserTab, job: Str) {
  tab.click(job)
  tab.click("Skip ahead")
}

// Runs a job to its end, and returns how many steps came after its command.
pub fn count_steps(tab: BrowserTab, job: Str) -> Int {
  tab.click(job)
  start = cursor(tab)
  tab.click("Skip ahead")
  cursor(tab) - start
}

// Gives a job, and pauses that many steps after its command.
pub fn begin(tab: BrowserTab, job: Str, steps: Int) {
  tab.click(job)
  tab.type("Step", "{cursor(tab) + steps}")
}

pub fn write(tab: BrowserTab, text: Str) {
  tab.type("Text", text)
  run(tab, "Write")
}

pub fn begin_write(tab: BrowserTab, text: Str, steps: Int) {
  tab.type("Text", text)
  begin(tab, "Write", steps)
}

// A block is named as on the page, as in "Disk 1, Stripe 2", and its bytes count from one.
pub fn flip_bit(tab: BrowserTab, block: Str, byte: Int) {
  tab.click("Spoil {block}")
  tab.click("Silently flip a bit in byte {byte}")
}

pub fn make_unreadable(tab: BrowserTab, block: Str) {
  tab.click("Spoil {block}")
  tab.click("Make this block unreadable")
}

pub fn open_drill(tab: BrowserTab, title: Str) { tab.click(css("[role=tab]", showing: title)) }

// Copies the link, and opens it in another browser.
pub fn open_copied_link(tab: BrowserTab) -> BrowserTab {
  tab.click("Copy link")
  (_, query) = (tab.copied() else "").cut('?')
  open_tab("/?{query else ""}", browser: "friend")
}
