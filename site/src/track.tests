// The mouse and a finger on the timeline.
import test_tabs { BrowserTab, css, open_tab }
import ./screen { cursor, position }

with test_tabs

// Points at a place in the window, whatever is there.
fn point(tab: BrowserTab, x: F64, y: F64) {
  bench = tab.bounding_box(css(".bench"))
  tab.point_at(css(".bench"), x - bench.x, y - bench.y)
}

fn click_at(tab: BrowserTab, x: F64, y: F64) {
  point(tab, x, y)
  tab.pointer_down()
  tab.pointer_up()
}

// The middle of a step's tick, which is where the playhead is drawn for that step.
fn tick(tab: BrowserTab, step: Int) -> (F64, F64) {
  box = tab.bounding_box(css(".ticks i:nth-child({step + 1})"))
  (box.x + box.width / 2.0, box.y + box.height / 2.0)
}

test "the right half of the playhead drags, and the first and last ticks can be clicked" {
  tab = open_tab("/")
  tab.resize(each(800, 1366, 1920), 1200)
  (x, y) = tick(tab, 49)
  point(tab, x + 1.0, y)
  tab.pointer_down()
  point(tab, x - 199.0, y)
  tab.pointer_up()
  tick_width = tab.bounding_box(css(".ticks")).width / 50.0
  expect (tick(tab, cursor(tab)).0 - (x - 199.0)).abs() <= tick_width / 2.0 + 1.0

  for step in [0, 49] {
    click_at(tab, tick(tab, step).0, y)
    expect position(tab) == "Step {step} of 49"
  }
}
