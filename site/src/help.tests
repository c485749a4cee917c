// The guide that Help opens.
import test_tabs { css, open_tab, wait }
import ./screen { position }

with test_tabs

test "the help pauses the playback, and closes again" {
  tab = open_tab("/")
  tab.click("Replay")
  tab.click("Help")
  wait(10s)
  expect tab.is_visible("Stripes and parity")
  tab.click("Close")
  expect not tab.is_visible("Stripes and parity") and position(tab) == "Step 0 of 49"
}

test "the help explains the tape, and every fate" {
  tab = open_tab("/")
  tab.click("Help")
  expect tab.is_visible("The tape") and tab.is_visible("Restore from tape")
  expect tab.texts(css(".fates dt")) == [
    "Intact", "Rebuilt", "Restored", "Not written", "Not restored", "Silently wrong", "Missing",
    "Lost",
  ]
  expect tab.texts(css(".fates [data-fate=unrestored] + dd"))
    == ["The tape doesn't have it, or the restore didn't reach it."]
}

test "the help explains Stop job, and lists its key" {
  tab = open_tab("/")
  tab.click("Help")
  expect tab.is_visible("Stopping a job") and tab.is_visible("Stop the job")
}
