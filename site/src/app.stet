import icons { Icon }
import site
import widgets/toasts
import ./keys
import ./session
import ./sharing
import ./views/drills { Drills }
import ./views/help { Help }
import ./views/panel { Panel }
import ./views/rack { Rack }
import ./views/readback { Readback }
import ./views/scroll_keeper { ScrollKeeper }
import ./views/tape { TapeDrive }
import ./views/text_form { TextForm }
import ./views/tips { Tips }
import ./views/transport { Transport }

const config = site.Config { base: "./" }

view Page() {
  var is_help_open = false

  fn open_help() {
    session.pause()
    @is_help_open = true
  }

  <ScrollKeeper class="page" watched=".bench" on.keydown={keys.press(event)}>
    <header>
      <Icon name={icons.hard_drive} class="logo"/>
      <hgroup>
        <h1>"Rebuilding a Failed Disk"</h1>
        <p>"Write a few words across some toy disks, break them, and see what comes back."</p>
      </hgroup>
      <button class="ghost" aria-label="Copy link" on.click={sharing.copy_link()}>
        <Icon name={icons.link}/><span class="wide-only">"Copy link"</span>
      </button>
      <button class="ghost" aria-label="Help" on.click={open_help()}>
        <Icon name={icons.circle_question_mark}/><span class="wide-only">"Help"</span>
      </button>
    </header>
    <Drills/>
    <main>
      <TextForm/>
      <div class="bench dark">
        <Rack/>
        <Panel/>
        <TapeDrive/>
        <Transport/>
      </div>
      <Readback/>
    </main>
    if @is_help_open { <Help on.close={@is_help_open = false}/> }
    <Tips/>
    <toasts.ToastList/>
  </ScrollKeeper>
}
