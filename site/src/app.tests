import test_tabs { css, open_tab }
import ./screen { disk, friday, health, read_back, run, tally, write }

with test_tabs

test "the page opens with a text spread over four disks, and parity that rotates" {
  tab = open_tab("/")
  expect read_back(tab) == friday
  expect tally(tab) == ["24 intact"]

  // For example, the first parity byte is P ^ y ^ o, or 50 ^ 79 ^ 6F.
  expect disk(tab, 1) == "P a l ␣ u e 4E 6F"
  expect disk(tab, 2) == "y r i s 3B 2A F r"
  expect disk(tab, 3) == "o l 25 37 ␣ o i d"
  expect disk(tab, 4) == "46 7F ␣ d n ␣ a y"
  expect health(tab) == ["Consistent", "Consistent", "Consistent", "Consistent"]
}

test "a mirror holds the same bytes on both disks" {
  tab = open_tab("/")
  tab.type("Text", "Bay 7")
  tab.type("Layout", "Mirror, 2 disks")
  tab.click("Skip ahead")
  expect disk(tab, 1).starts_with("B a y ␣ 7 · ·")
  expect disk(tab, 2) == disk(tab, 1)
  expect tab.count(css(".disk")) == 2
}

test "a shorter text clears the end of the longer one" {
  tab = open_tab("/")
  write(tab, "Pay")
  expect read_back(tab) == "Pay"
  expect disk(tab, 2) == "y · · · 00 00 · ·"
}

test "a text can't be written if it's unchanged, empty or too long" {
  tab = open_tab("/")
  expect tab.is_disabled("Write")
  tab.type("Text", "")
  expect tab.is_disabled("Write")
  tab.type("Text", "Payroll is due on Fridaé")
  expect tab.is_disabled("Write") and tab.is_visible("1 byte too long")
  tab.type("Text", "é")
  expect not tab.is_disabled("Write") and tab.is_visible("2 of 24 bytes")
}

test "switching layouts leaves nothing of the old one behind" {
  tab = open_tab("/")
  for (name, bytes) in [
    ("Parity, 5 disks", 30), ("Mirror, 2 disks", 48), ("Parity, 3 disks", 36),
    ("Parity, 5 disks", 30),
  ] {
    tab.type("Layout", name)
    tab.click("Skip ahead")
    expect tab.count(css(".byte")) == bytes and read_back(tab) == friday
  }
}

test "a screen reader is told what a block holds" {
  tab = open_tab("/")
  expect tab.attribute("Spoil Disk 1, Stripe 1", "aria-description") == "P, a"
  expect tab.attribute("Spoil Disk 4, Stripe 1", "aria-description") == "parity 46, parity 7F"
}

test "the widest array fits a phone, with its damage report" {
  tab = open_tab("/")
  tab.resize(360, 740)
  tab.type("Layout", "Parity, 5 disks")
  tab.click("Fail Disk 1")
  tab.click("Fail Disk 2")
  run(tab, "Rebuild")
  expect tab.count(css("table")) == 1 and not tab.overflows_horizontally(css("html"))
}

test "random use never breaks the page" {
  set_time_limit(120s)
  open_tab("/").run_random_steps(150)
}
