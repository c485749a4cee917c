import icons { Icon }
import page
import site
import widgets/shortcuts
import widgets/toasts
import ./keys
import ./session
import ./sharing
import ./views/drills { Drills }
import ./views/help { Help }
import ./views/panel { Panel }
import ./views/rack { Rack }
import ./views/readback { Readback }
import ./views/tape { TapeDrive }
import ./views/text_form { TextForm }
import ./views/tips { Tips }
import ./views/transport { Transport }

const config = site.Config { base: "./" }

view Page() {
  var listener = shortcuts.Listener()
  var is_help_open = false
  var least_height = 0.0

  // The report comes and goes from step to step. If that made the page too short for how far it's
  // scrolled, the browser would scroll back, and move the buttons from under the mouse.
  task keep_scroll {
    loop {
      await Window.wait_for(["scroll", "resize"])
      @least_height = height_to_keep() else 0.0
    }
  }

  fn open_help() {
    session.pause()
    @is_help_open = true
  }

  // The listener leaves a drop-down list its keys, as it does a text field. Only an open one needs
  // them.
  fn press(key: KeyEvent) {
    in_text_field = key.in_text_field and not page.exists("select:focus:not(:is(:open))")
    if @listener.press(KeyEvent { ..key, in_text_field }, keys.commands) is some(shortcut) {
      keys.run(shortcut)
    }
  }

  <div class="page" style.min-height="{@least_height}px" on.keydown={press(event)}>
    <header>
      <Icon name={icons.hard_drive} class="logo"/>
      <hgroup>
        <h1>"Rebuilding a Failed Disk"</h1>
        <p>"Write a few words across some toy disks, break them, and see what comes back."</p>
      </hgroup>
      <button class="ghost" aria-label="Copy link" on.click={sharing.copy_link()}>
        <Icon name={icons.link}/><span class="wide-only">"Copy link"</span>
      </button>
      <button class="ghost" aria-label="Help" on.click={open_help()}>
        <Icon name={icons.circle_question_mark}/><span class="wide-only">"Help"</span>
      </button>
    </header>
    <Drills/>
    <main>
      <TextForm/>
      <div class="bench dark">
        <Rack/>
        <Panel/>
        <TapeDrive/>
        <Transport/>
      </div>
      <Readback/>
    </main>
    if @is_help_open { <Help on.close={@is_help_open = false}/> }
    <Tips/>
    <toasts.ToastList/>
  </div>
}

// How much of the page lies above the window's bottom edge, or none if the bench is out of sight.
fn height_to_keep() -> F64? {
  (whole, bench) = (try page.rect(".page"), try page.rect(".bench"))
  if bench.y + bench.height <= 0.0 { return none }
  min(whole.height, F64(Window.size().1) - whole.y)
}
