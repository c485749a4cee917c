// The controls for moving through time, and a track with a tick for every step.
import icons { Icon }
import ../notation
import ../rules/timeline { Moment }
import ../session { Speed }

pub view Transport() {
  live cursor = session.experiment.cursor
  live end = session.experiment.end()
  live play_label = if session.is_playing {
    "Pause"
  } else if session.is_at_end {
    "Replay"
  } else {
    "Play"
  }

  <section class="transport" aria-label="Timeline">
    <div class="buttons">
      <Move label="Skip back" icon={icons.skip_back} to={session.experiment.previous_landmark()}/>
      <Move label="Step back" icon={icons.chevron_left} to={max(@cursor - 1, 0)}/>
      <button class="primary play" disabled={@end == 0} on.click={session.toggle_playing()}>
        <Icon name={if session.is_playing { icons.pause } else { icons.play }}/>
        {@play_label}
      </button>
      <Move label="Step forward" icon={icons.chevron_right} to={min(@cursor + 1, @end)}/>
      <Move label="Skip ahead" icon={icons.skip_forward} to={session.experiment.next_landmark()}/>
    </div>
    <Track/>
    <div class="pace">
      <small class="position">"Step {@cursor} of {@end}"</small>
      <select aria-label="Speed" value={session.speed} on.change={session.set_speed(value)}>
        for speed in Speed.all {
          <option value={speed.name}>{speed.label}</option>
        }
      </select>
    </div>
  </section>
}

view Move(label: Str, icon: icons.Drawing, to: Int) {
  <button
    class="icon"
    aria-label={label}
    data-tip={label}
    disabled={to == session.experiment.cursor}
    on.click={session.seek(to)}
  >
    <Icon name={icon}/>
  </button>
}

// The slider itself is invisible. It lies over the ticks, and the playhead is drawn in its place.
view Track() {
  live moments = session.experiment.moments
  live tick_width = 100.0 / F64(@moments.size)
  live playhead = (F64(session.experiment.cursor) + 0.5) * @tick_width

  <div class="track">
    <div class="ticks" aria-hidden="true">
      for index, moment in @moments key index { <i data-kind={tick_kind(moment).name}></i> }
    </div>
    <div class="future" style.left="{@playhead}%"></div>
    <input
      type="range"
      aria-label="Step"
      min="0"
      max={@moments.size - 1}
      value={session.experiment.cursor}
      style.width="{100.0 - @tick_width}%"
      on.input={session.seek(value)}
    />
    for index, moment in @moments key index {
      if moment.event is :command(command) {
        name = notation.command_name(command)
        <button
          class="plain marker"
          class.fault={command is not :start(_)}
          style.left="{(F64(index) + 0.5) * @tick_width}%"
          aria-label="Go to step {index}: {name}"
          data-tip={name}
          on.click={session.seek(index)}
        >
          <Icon name={notation.command_icon(command)}/>
        </button>
      }
    }
  </div>
}

type TickKind = gap | read | xor | write | parity | report

fn tick_kind(moment: Moment) -> TickKind {
  progress = moment.progress() else return :gap
  match progress.latest_step() {
    :read(_) => :read
    :xor(_) => :xor
    :change(:write(place, _) | :restore(place, _)) => if moment.lab.array().layout.parity_for(place)
        == place {
      :parity
    } else {
      :write
    }
    :change(_) => :report
  }
}
