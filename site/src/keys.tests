import test_tabs { BrowserTab, css, open_tab, wait }
import ./keys
import ./screen { caption, position }

with test_tabs

test "the keys step, skip, cut the power and undo" {
  tab = open_tab("/")
  tab.press("left")
  expect position(tab) == "Step 48 of 49"
  tab.press("c")
  expect caption(tab).starts_with("The power is cut")
  tab.press("ctrl+z")
  tab.press("shift+left")
  tab.press("right")
  expect position(tab) == "Step 2 of 49"
  tab.press("p")
  wait(1m)
  expect position(tab) == "Step 49 of 49"
}

test "a key does nothing when its button is disabled, or while typing" {
  tab = open_tab("/")
  tab.press("r")
  tab.press("c")
  tab.press_in("Text", "s")
  tab.press_in("Text", "left")
  expect position(tab) == "Step 49 of 49" and tab.is_disabled("Undo")
}

test "an arrow on the slider moves just one step" {
  tab = open_tab("/")
  tab.press_in("Step", "left")
  expect position(tab) == "Step 48 of 49"
}

test "the keys scrub, rebuild and skip ahead" {
  tab = open_tab("/")
  tab.press("s")
  expect caption(tab).starts_with("Start a scrub")

  // Each of the eight columns takes four reads and three exclusive-ors.
  tab.press("shift+right")
  expect position(tab) == "Step 106 of 106"
  tab.click("Fail Disk 1")
  tab.press("r")
  expect caption(tab).starts_with("Start a rebuild")
}

test "opening a block's menu by any key pauses the playback, as the mouse does" {
  tab = open_tab("/")
  tab.click("Replay")
  tab.press_in("Spoil Disk 1, Stripe 1", each("enter", "space", "down", "up"))
  wait(10s)
  expect tab.is_visible("Make this block unreadable")
  expect position(tab) == "Step 0 of 49"
}

test "the keys go on working after a layout or a speed is chosen" {
  tab = open_tab("/")
  tab.type("Layout", "Parity, 3 disks")
  wait(2s)
  expect tab.is_focused("Layout") and position(tab) == "Step 3 of 49"
  tab.press("p")
  wait(10s)
  expect tab.value("Layout") == "parity_3" and position(tab) == "Step 3 of 49"
  tab.press("right")
  expect position(tab) == "Step 4 of 49"
  tab.press("left")
  expect tab.value("Layout") == "parity_3" and position(tab) == "Step 3 of 49"

  tab.type("Speed", "Slow")
  tab.press("c")
  expect caption(tab).starts_with("The power is cut") and tab.value("Speed") == "slow"
  tab.press("down")
  expect tab.value("Speed") == "normal"
}

// What a key can change.
fn state(tab: BrowserTab) -> List<Text> {
  ["Step", "Layout", "Speed"].map(field => tab.value(field)) + tab.texts(css(".caption, .play"))
}

// Each key in Help has to do the same in these controls as it does when nothing has the focus.
fn expect_keys_work_in(controls: [Text], experiment: Str) {
  key = keys.commands[each(0..keys.commands.size)].keys.replace("mod", "ctrl")
  tab = open_tab("/?replay={experiment}")
  tab.resize(390, 800)
  tab.press(key)
  unfocused = state(tab)
  for control in controls {
    tab.reload()
    tab.press_in(control, key)
    expect (control, state(tab)) == (control, unfocused)
  }
}

test "the keys work in every kind of control but the text field" {
  set_time_limit(120s)
  controls: List<Text> = [
    "Layout",
    "Speed",
    "Step",
    "Help",
    "Lose a disk",
    "Spoil Disk 1, Stripe 1",
  ]

  // In the middle of a scrub, with a filled tape and a bad block, every key has something to do.
  expect_keys_work_in(controls, "parity_4-70-0.write.636174-99.backup-99.spoil.1.0-0.scrub")
}

test "the keys work in the list that sorts a phone's damage report" {
  set_time_limit(120s)
  expect_keys_work_in(["Sort by"], "parity_4-99-0.write.636174-99.backup-99.flip.0.0.0-0.spoil.1.0")
}

test "an open list keeps its keys" {
  tab = open_tab("/")
  tab.resize(1366, 768)
  tab.click("Speed")
  tab.press("s")
  tab.press("enter")
  expect tab.value("Speed") == "slow" and position(tab) == "Step 49 of 49"
}
