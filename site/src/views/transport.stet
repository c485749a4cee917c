// The controls for moving through time.
import icons { Icon }
import ../session { Speed }
import ./track { Track }

pub view Transport() {
  live cursor = session.experiment.cursor
  live end = session.experiment.end()
  live play_label = if session.is_playing {
    "Pause"
  } else if session.is_at_end {
    "Replay"
  } else {
    "Play"
  }

  <section class="transport" aria-label="Timeline">
    <div class="buttons">
      <Move label="Skip back" icon={icons.skip_back} to={session.experiment.previous_landmark()}/>
      <Move label="Step back" icon={icons.chevron_left} to={max(@cursor - 1, 0)}/>
      <button class="primary play" disabled={@end == 0} on.click={session.toggle_playing()}>
        <Icon name={if session.is_playing { icons.pause } else { icons.play }}/>
        {@play_label}
      </button>
      <Move label="Step forward" icon={icons.chevron_right} to={min(@cursor + 1, @end)}/>
      <Move label="Skip ahead" icon={icons.skip_forward} to={session.experiment.next_landmark()}/>
    </div>
    <Track/>
    <div class="pace">
      <small class="position">"Step {@cursor} of {@end}"</small>
      <select aria-label="Speed" value={session.speed} on.change={session.set_speed(value)}>
        for speed in Speed.all {
          <option value={speed.name}>{speed.label}</option>
        }
      </select>
    </div>
  </section>
}

view Move(label: Str, icon: icons.Drawing, to: Int) {
  <button
    class="icon"
    aria-label={label}
    data-tip={label}
    disabled={to == session.experiment.cursor}
    on.click={session.seek(to)}
  >
    <Icon name={icon}/>
  </button>
}
