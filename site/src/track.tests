// The mouse and a finger on the timeline.
import test_tabs { BrowserTab, css, open_tab }
import ./screen { cursor, position }

with test_tabs

// Points at a place in the window, whatever is there.
fn point(tab: BrowserTab, x: F64, y: F64) {
  bench = tab.bounding_box(css(".bench"))
  tab.point_at(css(".bench"), x - bench.x, y - bench.y)
}

fn click_at(tab: BrowserTab, x: F64, y: F64) {
  point(tab, x, y)
  tab.pointer_down()
  tab.pointer_up()
}

// The middle of a step's tick, which is where the playhead is drawn for that step.
fn tick(tab: BrowserTab, step: Int) -> (F64, F64) {
  box = tab.bounding_box(css(".ticks i:nth-child({step + 1})"))
  (box.x + box.width / 2.0, box.y + box.height / 2.0)
}

test "the right half of the playhead drags, and the first and last ticks can be clicked" {
  tab = open_tab("/")
  tab.resize(each(800, 1366, 1920), 1200)
  (x, y) = tick(tab, 49)
  point(tab, x + 1.0, y)
  tab.pointer_down()
  point(tab, x - 199.0, y)
  tab.pointer_up()
  tick_width = tab.bounding_box(css(".ticks")).width / 50.0
  expect (tick(tab, cursor(tab)).0 - (x - 199.0)).abs() <= tick_width / 2.0 + 1.0

  for step in [0, 49] {
    click_at(tab, tick(tab, step).0, y)
    expect position(tab) == "Step {step} of 49"
  }
}

// The ticks are far wider than the playhead in the first, and narrower than it in the second.
const experiments: List<Text> = [
  "mirror-0-0.write.636174",
  "parity_4-0-0.write.636174-99.backup-99.scrub-99.restore",
]

test "all of the playhead drags, at the ends and between them" {
  set_time_limit(120s)
  tab = open_tab("/?replay={each(experiments)}")

  // All of the bench has to show, or pointing at it scrolls the page after it has been measured.
  tab.resize(each(390, 1366), 1800)
  end = tab.count(css(".ticks i")) - 1
  ticks = tab.bounding_box(css(".ticks"))
  is_by_touch = each(false, true)

  // The playhead is 4 pixels wide, and reaches 2 above the ticks and 4 below them. A finger is kept
  // to its sides, since the browser gives one at a corner to the nearest button.
  heights: List<F64> = if is_by_touch { [ticks.height / 2.0] } else { [-1.9, ticks.height + 3.9] }
  for step in [0, end / 2, end] {
    (x, goal) = (tick(tab, step).0, tick(tab, end / 4).0)
    for right in [-1.9, 1.9] {
      for down in heights {
        tab.type("Step", "{step}")
        drag(tab, x + right, ticks.y + down, goal, is_by_touch)
        expect (step, right, down, cursor(tab)) == (step, right, down, end / 4)
      }
    }
  }
}

fn drag(tab: BrowserTab, x: F64, y: F64, to_x: F64, is_by_touch: Bool) {
  if is_by_touch {
    bench = tab.bounding_box(css(".bench"))
    tab.finger_down(css(".bench"), x - bench.x, y - bench.y)
    tab.finger_move(css(".bench"), to_x - bench.x, y - bench.y)
    tab.finger_up()
  } else {
    point(tab, x, y)
    tab.pointer_down()
    point(tab, to_x, y)
    tab.pointer_up()
  }
}

test "a click anywhere on a tick goes to its step" {
  set_time_limit(120s)
  tab = open_tab("/?replay={each(experiments)}")
  tab.resize(1366, 1400)
  ticks = tab.bounding_boxes(css(".ticks i"))
  end = ticks.size - 1
  for across in [0.2, 0.5, 0.8] {
    for step in [end, 0, end - 1, 1, end / 2, end / 2 + 1] {
      box = ticks[step]
      click_at(tab, box.x + box.width * across, box.y + box.height / 2.0)
      expect (across, cursor(tab)) == (across, step)
    }
  }
}
