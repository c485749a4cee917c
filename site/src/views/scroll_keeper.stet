// The report comes and goes from step to step. If that made the page too short for how far it's
// scrolled, the browser would scroll back, and move the buttons from under the mouse.
import page

// A box that never shrinks above the window's bottom edge, for as long as the element that matches
// `watched` hasn't been scrolled out of sight.
pub view ScrollKeeper(watched: Literal, children: view(), ...div) {
  var least_height = 0.0

  task keep_up {
    loop {
      await Window.wait_for(["scroll", "resize"])
      @least_height = height_to_keep(watched) else 0.0
    }
  }

  <div ... id="scroll-keeper" style.min-height="{@least_height}px">children()</div>
}

// How much of the box lies above the window's bottom edge, or none if `watched` is out of sight.
fn height_to_keep(watched: Str) -> F64? {
  (whole, part) = (try page.rect("#scroll-keeper"), try page.rect(watched))
  if part.y + part.height <= 0.0 { return none }
  min(whole.height, F64(Window.size().1) - whole.y)
}
