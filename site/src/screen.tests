// Ways for the page tests to read the screen.
import test_tabs { BrowserTab, css }

// The characters under "What comes back".
pub fn read_back(tab: BrowserTab) -> Text {
  tab.texts(css(".characters b")).join("").replace("␣", " ")
}

pub fn tally(tab: BrowserTab) -> List<Text> { tab.texts(css(".tally li")) }

// What a disk shows for each of its bytes, from top to bottom. Disks count from one.
pub fn disk(tab: BrowserTab, number: Int) -> Text {
  tab.texts(css(".disk:nth-of-type({number + 1}) .byte b")).join(" ")
}

pub fn health(tab: BrowserTab) -> List<Text> { tab.texts(css(".stripe .health")) }

pub fn position(tab: BrowserTab) -> Text { tab.texts(css(".position")).join("") }

pub fn caption(tab: BrowserTab) -> Text { tab.texts(css(".caption > *")).join(": ") }

// Each line of the controller's sum, as its label, its bits and its value in hex.
pub fn working(tab: BrowserTab) -> List<Text> {
  List.filled_by(tab.count(css(".working li")), index => {
    line = ".working li:nth-child({index + 1})"
    parts =
      [".label", ".sign", ".bits i", ".hex"].map(part => tab.texts(css("{line} {part}")).join(""))
    parts.filter(part => not part.is_empty()).join(" ")
  })
}

// Gives a job, and skips to its end.
pub fn run(tab: BrowserTab, job: Str) {
  tab.click(job)
  tab.click("Skip ahead")
}

pub fn verdict(tab: BrowserTab) -> Text { tab.texts(css(".verdict")).join("") }

pub fn damage_report(tab: BrowserTab) -> List<Text> { tab.texts(css("tbody td")) }

pub fn is_drill_met(tab: BrowserTab) -> Bool { tab.is_visible("That's it") }

// The tape's bytes as characters, which is none of them if it's empty.
pub fn on_tape(tab: BrowserTab) -> Text { tab.texts(css(".tape li b")).join("").replace("␣", " ") }

pub fn cursor(tab: BrowserTab) -> Int { tab.value("Step").to_int() else panic("it's a slider") }

// Runs a job to its end, and returns how many steps came after its command.
pub fn count_steps(tab: BrowserTab, job: Str) -> Int {
  tab.click(job)
  start = cursor(tab)
  tab.click("Skip ahead")
  cursor(tab) - start
}

pub fn begin(tab: BrowserTab, job: Str, steps: Int) {
  tab.click(job)
  tab.type("Step", "{cursor(tab) + steps}")
}

pub fn write(tab: BrowserTab, text: Str) {
  tab.type("Text", text)
  run(tab, "Write")
}
