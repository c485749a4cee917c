import test_tabs { css, open_tab, wait }
import ./briefing { briefing }
import ./rules/link
import ./screen { friday, health, is_drill_met, monday, open_drill, position, read_back, run }

with test_tabs

test "doing a drill shows its lesson, is remembered, and leads to the next" {
  tab = open_tab("/")
  tab.click("Fail Disk 1")
  tab.click("Rebuild")
  expect not is_drill_met(tab) and tab.is_visible("0 of 9 done")
  wait(1m)
  expect is_drill_met(tab) and tab.is_visible("1 of 9 done")
  tab.click("Next drill")
  expect not is_drill_met(tab) and tab.count(css(".disk")) == 2
  tab.reload()
  expect tab.is_visible("1 of 9 done")
}

test "a demonstration plays to the lesson, but doesn't count as done" {
  tab = open_tab("/")
  open_drill(tab, "Spread the rot")
  tab.click("Show me")
  wait(1m)
  expect read_back(tab) == "Rayrmll is due on Friday"
  expect is_drill_met(tab) and tab.is_visible("0 of 9 done")
}

test "following the write hole's hint does the drill" {
  tab = open_tab("/")
  open_drill(tab, "Find the write hole")
  tab.type("Text", monday)
  tab.click("Write")
  wait(1m)
  tab.click("Step back")
  expect health(tab)[3] == "Mismatched"
  tab.click("Cut power")
  tab.click("Fail Disk 4")
  tab.click("Rebuild")
  wait(1m)
  expect is_drill_met(tab) and tab.is_visible("1 of 9 done")
}

test "restarting a drill puts the sample back, and can be undone" {
  tab = open_tab("/")
  tab.type("Text", "My own words")
  tab.click("New disks")
  wait(1m)
  tab.click("Restart drill")
  expect position(tab) == "Step 49 of 49" and tab.value("Text") == friday
  tab.click("Undo")
  expect read_back(tab) == "My own words"
}

test "undoing back to the end of a demonstration doesn't count as done" {
  tab = open_tab("/")
  tab.click("Show me")
  wait(1m)
  tab.click("Fail Disk 1")
  expect not is_drill_met(tab)
  tab.click("Undo")
  expect is_drill_met(tab) and tab.is_visible("0 of 9 done")
}

test "the mirror's drill is done by failing the copy, too" {
  tab = open_tab("/")
  open_drill(tab, "Trust the mirror")
  tab.click("Fail Disk 2")
  tab.click("Rebuild")
  wait(1m)
  expect is_drill_met(tab) and tab.is_visible("1 of 9 done")
}

test "a scrub after a demonstration doesn't make it count as done" {
  tab = open_tab("/")
  tab.click("Show me")
  wait(1m)
  tab.click("Scrub")
  wait(1m)
  expect is_drill_met(tab) and tab.is_visible("0 of 9 done")
}

test "no drill is earned by a command that adds nothing to someone else's solution" {
  set_time_limit(120s)
  drill = each(Drill.all)
  solution = link.encode(drill.demonstration()) else panic("it's short")

  // A link opens with the first drill, so that one's solution comes by link.
  tab = open_tab(if drill == :lose_a_disk { "/?replay={solution}" } else { "/" })
  if drill != :lose_a_disk {
    open_drill(tab, briefing(drill).title)
    tab.click("Show me")
  }

  tab.type("Step", "{drill.demonstration().end()}")
  expect is_drill_met(tab)

  // A new job waits for the running one, so it makes no difference if that's yet to end.
  if each(false, true) { tab.click("Step back") }
  run(tab, "Scrub")
  expect is_drill_met(tab) and tab.is_visible("0 of 9 done")
}

test "a drill is earned by doing it after its demonstration, or by taking over halfway" {
  tab = open_tab("/")
  tab.click("Show me")
  wait(1m)
  if each(false, true) {
    tab.click("Fail Disk 1")
  } else {
    tab.click("Go to step 50: Disk 2 fails")
  }

  tab.click("Rebuild")
  wait(1m)
  expect tab.is_visible("1 of 9 done")
}

test "a drill still counts after a slip has been undone" {
  tab = open_tab("/")
  tab.click("Fail Disk 1")
  tab.click("Rebuild")
  tab.click("Cut power")
  tab.click("Undo")
  tab.click("Skip ahead")
  expect is_drill_met(tab) and tab.is_visible("1 of 9 done")
}

test "Undo brings back the words that opening a drill took out of the field" {
  tab = open_tab("/")
  tab.type("Text", "My own words")
  open_drill(tab, "Spread the rot")
  tab.click("Undo")
  expect tab.value("Text") == "My own words"
}

test "after any action and Undo, the page is as it was, and the drill can be finished" {
  set_time_limit(120s)
  tab = open_tab("/")
  tab.click("Fail Disk 1")
  tab.click("Rebuild")
  tab.click("Step forward")
  tab.type("Text", "My own words")
  before = tab.screen()

  match each(
    "Write",
    "Fail Disk 2",
    "Cut power",
    "Scrub",
    "Back up",
    "New disks",
    "Layout",
    "Show me",
    "Restart drill",
    "Trust the mirror",
  ) {
    "Layout" => tab.type("Layout", "Mirror, 2 disks")
    "Trust the mirror" => open_drill(tab, "Trust the mirror")
    button => tab.click(button)
  }

  tab.click("Undo")
  expect tab.screen() == before and tab.value("Text") == "My own words"
  tab.click("Skip ahead")
  expect tab.is_visible("1 of 9 done")
}

test "Undo leaves alone what has been typed since" {
  tab = open_tab("/")
  tab.type("Text", "Older words")
  tab.click(each("Restart drill", "Fail Disk 1"))
  tab.type("Text", "Newer words")
  tab.click("Undo")
  expect tab.value("Text") == "Newer words"
}
