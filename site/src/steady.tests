// The buttons stay under the mouse as the steps go by.
import test_tabs { BrowserTab, css, open_tab }
import ./screen { position }

with test_tabs

fn open_five_disks(width: Int) -> BrowserTab {
  tab = open_tab("/")
  tab.resize(width, 1500)
  tab.type("Layout", "Parity, 5 disks")
  tab.click("Skip ahead")
  tab
}

test "Step forward can be clicked again and again as a scrub of five disks begins" {
  tab = open_five_disks(1366)
  tab.click("Scrub")
  tab.click("Pause")
  expect position(tab) == "Step 50 of 104"
  (button, page) = (tab.bounding_box("Step forward"), tab.bounding_box(css(".page")))
  for _ in 0..3 {
    tab.point_at(css(".page"), button.x + 16.0 - page.x, button.y + 16.0 - page.y)
    tab.pointer_down()
    tab.pointer_up()
  }

  expect position(tab) == "Step 53 of 104"
}

test "Cut power stays put as a scrub, a backup and a restore begin" {
  set_time_limit(120s)
  tab = open_five_disks(each(390, 800, 1024, 1366))
  place = tab.bounding_box("Cut power")
  for job in ["Scrub", "Back up", "Restore"] {
    tab.click(job)
    for _ in 0..4 {
      expect (job, tab.bounding_box("Cut power")) == (job, place)
      tab.click("Step forward")
    }

    tab.click("Skip ahead")
  }
}
