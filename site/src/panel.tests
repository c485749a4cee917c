import test_tabs { css, open_tab }
import ./screen { caption, flip_bit, run, working, write }

with test_tabs

test "the first parity byte is worked out in binary" {
  tab = open_tab("/")
  tab.type("Step", "2")
  expect caption(tab)
    == "Writing Stripe 1, byte 1: 50 ⊕ 79 = 29. A bit is 1 wherever the two bytes differ."
  expect working(tab) == [
    "New “P” 01010000 50",
    "New “y” ⊕ 01111001 79",
    "So far = 00101001 29",
    "New “o” ⊕ 01101111 6F",
    "Result =",
  ]
  tab.click("Step forward")
  expect working(tab).last() == "Result = 01000110 46"
  tab.click("Step forward")
  expect caption(tab) == "Writing Stripe 1, byte 1: Write “P” (50) to Disk 1."
  expect tab.texts(css(".byte[data-activity=writing] b")) == ["P"]
  expect tab.count(css(".bus.live")) == 4 and tab.texts(css(".state")) == ["Writing"]
}

test "changing one character reads, patches and writes its parity" {
  tab = open_tab("/")
  tab.type("Text", "Payroll is due on Mriday")
  tab.click("Write")
  tab.click("Step forward")
  expect working(tab)
    == ["Disk 2 01000110 46", "New “M” ⊕ 01001101 4D", "So far =", "Parity ⊕", "Result ="]
  expect tab.texts(css(".byte[data-activity=reading] b")) == ["F"]

  var details = List<Text>()
  for _ in 0..5 {
    tab.click("Step forward")
    details.append(tab.texts(css(".caption p")))
  }

  expect details == [
    "46 ⊕ 4D = 0B. Those are the bits that the new byte changes.",
    "Read the parity 4E from Disk 1.",
    "0B ⊕ 4E = 45. Changing the same bits of the old parity gives the new one.",
    "Write “M” (4D) to Disk 2.",
    "Write the parity 45 to Disk 1.",
  ]
  expect tab.texts(css(".state")) == ["Idle"]
}

test "a scrub outlines the column that it's checking, and says whether its parity matches" {
  tab = open_tab("/")
  flip_bit(tab, "Disk 1, Stripe 1", 2)
  tab.click("Scrub")
  for _ in 0..7 { tab.click("Step forward") }
  expect caption(tab)
    == "Checking Stripe 1, byte 1: 46 ⊕ 46 = 00. Zero means that the parity matches."
  expect tab.texts(css(".byte[data-activity=in_use] b")) == ["P", "y", "o", "46"]

  for _ in 0..7 { tab.click("Step forward") }
  expect caption(tab)
    == "Checking Stripe 1, byte 2: 7D ⊕ 7F = 02. That should be zero, so the controller blames the parity."
  expect tab.texts(css(".byte[data-activity=in_use] b")) == ["c", "r", "l", "7F"]
}

test "a byte for a failed disk is summed with its neighbors, and only the result is written" {
  tab = open_tab("/")
  tab.click("Fail Disk 2")
  write(tab, "Payroll is due on Mriday")
  expect working(tab) == [
    "Disk 3 01101001 69",
    "Disk 4 ⊕ 01100001 61",
    "So far = 00001000 08",
    "New “M” ⊕ 01001101 4D",
    "Result = 01000101 45",
  ]
  expect caption(tab) == "Working round a gap in Stripe 4, byte 1: Write the parity 45 to Disk 1."
}

test "a byte whose parity disk has failed is written with no sum" {
  tab = open_tab("/")
  tab.click("Fail Disk 1")
  tab.type("Text", "Payroll is due on Mriday")
  tab.click("Write")
  tab.click("Step forward")
  expect working(tab) == ["New “M” 01001101 4D"]
  expect caption(tab) == "Writing without parity to Stripe 4, byte 1: Write “M” (4D) to Disk 2."
  expect tab.texts(css(".state")) == ["Idle"]
}

test "a rebuild explains each step, and marks its line of the sum" {
  tab = open_tab("/")
  tab.click("Fail Disk 2")
  tab.click("Rebuild")
  expect tab.texts(css(".state")) == ["Rebuilding"]

  var steps = List<(Text, Text)>()
  for _ in 0..7 {
    tab.click("Step forward")
    line = tab.texts(css(".working [aria-current=step] .label")).join("")
    steps.push((line, tab.texts(css(".caption p")).join("")))
  }

  expect steps == [
    ("", "Disk 2 is swapped for an empty one. Its blocks are missing until they're rebuilt."),
    ("Disk 1", "Read “P” (50) from Disk 1."),
    ("Disk 3", "Read “o” (6F) from Disk 3."),
    ("So far", "50 ⊕ 6F = 3F. A bit is 1 wherever the two bytes differ."),
    ("Parity", "Read the parity 46 from Disk 4."),
    ("Result", "3F ⊕ 46 = 79. If the stripe was consistent, that's the missing byte."),
    ("", "Write “y” (79) to Disk 2."),
  ]
}

test "a power cut that tears nothing isn't said to have" {
  tab = open_tab("/")
  tab.type("Step", "7")
  tab.click("Cut power")
  expect caption(tab)
    == "The power is cut: The controller has forgotten its job. The disks keep whatever had reached them."
}

test "the parity that a scrub writes is one that its working shows" {
  tab = open_tab("/")
  tab.click("Step back")
  tab.click("Cut power")
  flip_bit(tab, "Disk 1, Stripe 4", 2)
  run(tab, "Scrub")
  expect caption(tab) == "Checking Stripe 4, byte 2: Write the parity 6F to Disk 1."
  expect working(tab) == [
    "Disk 2 01110010 72",
    "Disk 3 ⊕ 01100100 64",
    "So far = 00010110 16",
    "Disk 4 ⊕ 01111001 79",
    "Expected = 01101111 6F",
    "Parity ⊕ 00000010 02",
    "Result = 01101101 6D",
  ]

  for _ in 0..3 { tab.click("Step back") }
  expect caption(tab)
    == "Checking Stripe 4, byte 2: 16 ⊕ 79 = 6F. That's what the parity should be."
}
