import test_tabs { css, open_tab, wait }
import ./screen {
  begin, begin_write, damage_report, flip_bit, half_written, make_unreadable, monday, run, stale,
  verdict,
}

with test_tabs

test "the verdict follows a disk from failure to recovery, and waits for the rebuild to end" {
  tab = open_tab("/")
  expect verdict(tab) == "Every character is on the disks, just as it was typed."
  tab.click("Fail Disk 3")
  expect verdict(tab) == "Missing blocks held 6 characters. Rebuild to see what comes back."
  tab.click("Rebuild")
  expect verdict(tab) == ""
  wait(1m)
  expect verdict(tab) == "Every character came back, 6 of them from the surviving disks alone."
  expect tab.count(css("table")) == 0
  tab.type("Step", "0")
  expect verdict(tab) == "Nothing has been written yet."
}

test "the write hole is reported against the character that it hit" {
  tab = open_tab("/")
  begin_write(tab, monday, 5)
  tab.click("Cut power")
  tab.click("Fail Disk 4")
  run(tab, "Rebuild")
  expect verdict(tab)
    == "1 character is silently wrong: the array reports no error, and only your own copy shows it. 2 characters are not written, because the write was interrupted."
  expect damage_report(tab) == ["23", "a", "j", "Disk 4, Stripe 4", stale]
}

test "a bit that flips after a rebuild isn't blamed on the rebuild" {
  tab = open_tab("/")
  tab.click("Fail Disk 1")
  run(tab, "Rebuild")
  flip_bit(tab, "Disk 1, Stripe 1", 1)
  expect damage_report(tab)
    == ["1", "P", "R", "Disk 1, Stripe 1", "Wrong: a bit flipped on the disk"]
}

test "lost characters are counted as characters, and not as bytes" {
  tab = open_tab("/")
  tab.type("Text", "é!")
  tab.type("Layout", "Mirror, 2 disks")
  tab.click("Fail Disk 1")
  tab.click("Fail Disk 2")
  run(tab, "Rebuild")
  expect verdict(tab) == "2 characters are lost, and the array says so."
  expect tab.texts(css("tbody tr:has(td) td:first-child")) == ["1", "2"]
  expect tab.texts(css("td.symbol")) == ["é", "nothing", "!", "nothing"]
}

test "a character is missing until the rebuild reports it, and only then is it listed as lost" {
  tab = open_tab("/")
  make_unreadable(tab, "Disk 1, Stripe 2")
  tab.click("Fail Disk 3")
  expect tab.texts(css(".faceplate button")) == ["Fail", "Fail", "Failed", "Fail"]
  expect tab.attribute("Spoil Disk 1, Stripe 2", "aria-description") == "missing, missing"
  expect tab.count(css(".characters [data-fate=missing]")) == 8 and tab.count(css("table")) == 0

  run(tab, "Rebuild")
  expect tab.texts(css(".characters [data-fate=rebuilt]")) == ["o", "l", "␣", "o", "i", "d"]
  expect tab.texts(css(".characters [data-fate=lost]")) == ["×", "×"]
  expect tab.attribute(css(".characters li:nth-child(7) b"), "data-tip")
    == "Lost, on Disk 1 in Stripe 2"

  why = "Lost: its stripe is missing more than one block"
  expect damage_report(tab) == [
    "7", "l", "nothing", "Disk 1, Stripe 2", why,
    "8", "␣", "nothing", "Disk 1, Stripe 2", why,
  ]
}

test "a bit that flips a character back to its old value isn't blamed on the power cut" {
  tab = open_tab("/")
  begin_write(tab, "Rayroll is due on Friday", 5)
  tab.click("Cut power")
  expect verdict(tab) == "Every character is on the disks, just as it was typed."

  flip_bit(tab, "Disk 1, Stripe 1", 1)
  expect damage_report(tab)
    == ["1", "R", "P", "Disk 1, Stripe 1", "Wrong: a bit flipped on the disk"]
}

test "a bit that has been flipped back isn't blamed for what the rebuild got wrong" {
  tab = open_tab("/")
  flip_bit(tab, "Disk 4, Stripe 1", 1)
  tab.click("Fail Disk 1")
  run(tab, "Rebuild")
  for _ in 0..2 { flip_bit(tab, "Disk 1, Stripe 1", 1) }

  expect damage_report(tab) == ["1", "P", "R", "Disk 1, Stripe 1", stale]
}

test "the longest reason and the controller's buttons can be read whole, at any width" {
  set_time_limit(120s)
  tab = open_tab("/")
  tab.type("Text", "a🙂")
  begin(tab, "New disks", 6)
  tab.click("Cut power")
  (reason, buttons) = (css("tbody td:last-child"), css(".orders button"))
  for width in [320, 390, 660, 700, 770, 800, 900, 1366] {
    tab.resize(width, 800)
    expect tab.texts(reason) == [half_written]
    expect tab.texts(buttons) == ["Rebuild", "Scrub", "Stop job", "Cut power"]
    for part in [reason, css("div:has(> table)"), buttons, css(".orders"), css("html")] {
      expect not tab.overflows_horizontally(part)
    }
  }
}
