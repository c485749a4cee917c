import icons { Icon }
import site
import widgets/toasts
import widgets/tooltips
import ./sharing
import ./views/drills { Drills }
import ./views/panel { Panel }
import ./views/rack { Rack }
import ./views/readback { Readback }
import ./views/text_form { TextForm }
import ./views/transport { Transport }

const config = site.Config { base: "./" }

view Page() {
  <div class="page">
    <header>
      <Icon name={icons.hard_drive} class="logo"/>
      <hgroup>
        <h1>"Rebuilding a Failed Disk"</h1>
        <p>"Write a few words across some toy disks, break them, and see what comes back."</p>
      </hgroup>
      <button class="ghost" aria-label="Copy link" on.click={sharing.copy_link()}>
        <Icon name={icons.link}/><span class="wide-only">"Copy link"</span>
      </button>
    </header>
    <Drills/>
    <main>
      <TextForm/>
      <div class="bench dark">
        <Rack/>
        <Panel/>
        <Transport/>
      </div>
      <Readback/>
    </main>
    <tooltips.Tooltips/>
    <toasts.ToastList/>
  </div>
}
