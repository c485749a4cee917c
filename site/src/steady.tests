// The buttons stay under the mouse as the steps go by.
import test_tabs { BoundingBox, BrowserTab, css, open_tab, wait }
import ./rules/layout { Layout }
import ./rules/link
import ./rules/timeline { Timeline }
import ./screen { position }

with test_tabs

fn open_five_disks(width: Int) -> BrowserTab {
  tab = open_tab("/")
  tab.resize(width, 1500)
  tab.type("Layout", "Parity, 5 disks")
  tab.click("Skip ahead")
  tab
}

test "Step forward can be clicked again and again as a scrub of five disks begins" {
  tab = open_five_disks(1366)
  tab.click("Scrub")
  tab.click("Pause")
  expect position(tab) == "Step 50 of 104"
  (button, page) = (tab.bounding_box("Step forward"), tab.bounding_box(css(".page")))
  for _ in 0..3 {
    tab.point_at(css(".page"), button.x + 16.0 - page.x, button.y + 16.0 - page.y)
    tab.pointer_down()
    tab.pointer_up()
  }

  expect position(tab) == "Step 53 of 104"
}

test "Cut power stays put as a scrub, a backup and a restore begin" {
  set_time_limit(120s)
  tab = open_five_disks(each(390, 800, 1024, 1366))
  place = tab.bounding_box("Cut power")
  for job in ["Scrub", "Back up", "Restore"] {
    tab.click(job)
    for _ in 0..4 {
      expect (job, tab.bounding_box("Cut power")) == (job, place)
      tab.click("Step forward")
    }

    tab.click("Skip ahead")
  }
}

// This has every kind of job, fault and sum, the widest text, and a failure of every disk. It
// restores first, so that the drill is never met and its card never changes.
fn eventful(layout: Layout) -> Text {
  "{layout.name}-0-0.backup-99.restore-99.write.{"57".repeat(24)}-99.flip.0.0.0-0.scrub"
    + "-99.write.{"57".repeat(23)}4d-99.fail.1-0.write.{"4d57".repeat(12)}-99.backup-99.rebuild"
    + "-4.stop-0.backup-3.cut-0.restore-9.stop-0.spoil.0.1"
    + List.filled_by(layout.disk_count, disk => "-0.fail.{disk}").join("")
    + "-0.backup-99.rebuild"
}

// Each command, the end of each job, and the end of the first sum of each kind.
fn varied_steps(experiment: Timeline) -> List<Int> {
  var steps = List<Int>(), sums = Set<(Text, Int)>()
  for step, moment in experiment.moments {
    if moment.lab.is_busy() and moment.progress() is some(progress) {
      kind: (Text, Int) = (progress.work.purpose.name, progress.work.operands.size)
      if not progress.is_finished() or sums.has(kind) { continue }
      sums.add(kind)
    }

    steps.push(step)
  }

  steps
}

fn buttons(tab: BrowserTab) -> List<BoundingBox> {
  tab.bounding_boxes(css(".orders button, .jobs button, .transport .buttons button"))
}

test "no step moves a button, and the controller's words and sums fit above its own" {
  set_time_limit(120s)
  (layout, width) = each(
    (Layout.mirror, 390),
    (Layout.parity_3, 1366),
    (Layout.parity_4, 320),
    (Layout.parity_4, 1024),
    (Layout.parity_5, 320),
    (Layout.parity_5, 720),
    (Layout.parity_5, 1366),
  )
  tab = open_tab("/?replay={eventful(layout)}")
  tab.resize(width, 1400)
  places = buttons(tab)
  for step in varied_steps(link.decode(eventful(layout)) else panic("the link is valid")) {
    tab.type("Step", "{step}")
    expect (step, buttons(tab)) == (step, places)
    expect tab.bounding_boxes(css(".caption, .working li"))
      .all(box => box.y + box.height < places[0].y)
  }
}

test "a report that comes and goes below the buttons doesn't move them, however far it's scrolled" {
  set_time_limit(120s)
  tab = open_tab("/?replay=parity_4-999-0.write.636174-99.fail.0-0.fail.1-0.rebuild")
  (width, height) = each((390, 800), (1366, 600), (1366, 900))
  tab.resize(width, height)
  tab.scroll_by(css("h1"), 0.0, each(0.0, 500.0, 900.0))
  wait(1s)
  places = buttons(tab)
  for key in ["left", "right", "shift+left", "shift+left"] {
    tab.press(key)
    expect (key, buttons(tab)) == (key, places)
  }
}

test "a step number of four digits moves nothing, even where the timeline only just fits" {
  set_time_limit(120s)
  tab = open_tab("/?replay=parity_4-0-0.write.636174{"-99.scrub".repeat(18)}")
  for width in 740..810 by 10 {
    tab.resize(width, 600)
    tab.type("Step", "1")
    places = buttons(tab)
    tab.type("Step", "1000")
    expect (width, buttons(tab)) == (width, places)
  }
}

test "failing every disk moves nothing, even where a disk's name and its button only just fit" {
  set_time_limit(120s)
  tab = open_tab("/?replay=parity_4-0-0.fail.0-0.fail.1-0.fail.2-0.fail.3")
  for width in 680..715 by 3 {
    tab.resize(width, 600)
    tab.type("Step", "0")
    places = buttons(tab)
    tab.type("Step", "4")
    expect (width, buttons(tab)) == (width, places)
  }
}
