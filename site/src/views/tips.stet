// The page's tooltips.
import page
import widgets/tooltips
import ../session

// A tooltip reads its element's tip just once, but a character's changes with its fate. So the
// tooltips start over whenever the one that's open is out of date.
pub view Tips() {
  var restarts = 0

  task keep_up {
    restart on session.characters

    await next_draw()
    if is_out_of_date() { @restarts += 1 }
  }

  <tooltips.Tooltips key={@restarts}/>
}

fn is_out_of_date() -> Bool {
  (shown, _) = Window.find("[role=tooltip]", "").first() else return false
  not Window.find("[data-tip][aria-describedby]", "data-tip").any(((tip, _)) => tip == shown)
}
