// The controller's panel, which shows and explains the latest step.
import icons { Icon }
import ../narration
import ../notation
import ../rules/lab { Command }
import ../session
import ./worksheet { Worksheet }

pub view Panel() {
  live caption = narration.caption(session.moment)

  <section aria-label="Controller">
    <header>
      <h2><Icon name={icons.cpu}/>"Controller"</h2>
      <span class="state" class.busy={session.moment.lab.is_busy()}>
        match session.moment.lab.running_job() {
          none => "Idle"
          some(:write(_)) => "Writing"
          some(:rebuild) => "Rebuilding"
          some(:scrub) => "Scrubbing"
          some(:back_up) => "Backing up"
          some(:restore) => "Restoring"
        }
      </span>
    </header>

    <div class="display" style.--disks={session.array.layout.disk_count}>
      // During playback, the steps come too quickly to be read aloud.
      <div class="caption" aria-live={if session.is_playing { "off" } else { "polite" }}>
        <h3>{@caption.title}</h3>
        <p>{@caption.detail}</p>
      </div>
      <div class="working">
        if session.moment.progress() is some(progress) {
          <Worksheet progress={progress} layout={session.array.layout}/>
        }
      </div>
    </div>
    <div class="orders">
      <Order
        command={:start(:rebuild)}
        class="primary"
        data-tip="Replace failed disks, and recalculate missing blocks"
      >
        "Rebuild"
      </Order>
      <Order
        command={:start(:scrub)}
        data-tip="Check every stripe, and rewrite parity that doesn't match"
      >
        "Scrub"
      </Order>
      <Order command={:stop_job} data-tip="Call the job off, without cutting the power">
        "Stop job"
      </Order>
      <Order command={:cut_power} class="hazard" data-tip="Interrupt the job at this step">
        "Cut power"
      </Order>
    </div>
  </section>
}

pub view Order(command: Command, children: view(), ...button) {
  <button ... disabled={not session.experiment.accepts(command)} on.click={session.give(command)}>
    <Icon name={notation.command_icon(command)}/>
    children()
  </button>
}
