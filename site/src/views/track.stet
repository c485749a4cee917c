// The timeline drawn as a track, with a tick for every step and a marker for every command.
import icons { Icon }
import ../notation
import ../rules/lab { Command }
import ../rules/timeline { Moment }
import ../session

// Distances along the track are percentages of its width.
const marker_width = 4.2

data Marker { key index: Int, command: Command, left: F64 }

// The slider itself is invisible. It lies over the ticks, and the playhead is drawn in its place.
pub view Track() {
  live moments = session.experiment.moments

  <div class="track">
    <div class="ticks" aria-hidden="true">
      for index, moment in @moments key index { <i data-kind={tick_kind(moment).name}></i> }
    </div>
    <div class="future" style.left="{middle_of(session.experiment.cursor, @moments.size)}%"></div>
    <input
      type="range"
      aria-label="Step"
      min="0"
      max={@moments.size - 1}
      value={session.experiment.cursor}
      style.--half-tick="{middle_of(0, @moments.size)}%"
      on.input={session.seek(value)}
    />
    for marker in markers(@moments) {
      name = notation.command_name(marker.command)
      <button
        class="plain marker"
        class.fault={marker.command is :cause(_) | :cut_power}
        style.left="{marker.left}%"
        aria-label="Go to step {marker.index}: {name}"
        data-tip={name}
        on.click={session.seek(marker.index)}
      >
        <Icon name={notation.command_icon(marker.command)}/>
      </button>
    }
  </div>
}

fn middle_of(index: Int, tick_count: Int) -> F64 { (F64(index) + 0.5) * 100.0 / F64(tick_count) }

// Commands often come one after another, so markers are nudged apart as far as there's room.
fn markers(moments: [Frozen<Moment>]) -> List<Marker> {
  var found = List<Marker>()
  for index, moment in moments {
    if moment.event is :command(command) {
      found.push(Marker { index, command, left: middle_of(index, moments.size) })
    }
  }

  spacing = min(marker_width, 100.0 / F64(max(found.size, 1)))
  var limit = 100.0
  for rank, edit marker in reverse found {
    marker.left = max(min(marker.left, limit), F64(rank) * spacing)
    limit = marker.left - spacing
  }

  found
}

type TickKind = command | read | xor | write | parity | tape | report

fn tick_kind(moment: Moment) -> TickKind {
  progress = moment.progress() else return :command
  layout = moment.lab.array().layout
  match progress.latest_step() {
    :read(_) => :read
    :xor(_) => :xor
    :change(:write(place, _) | :refill(place, _)) if layout.is_parity(place) => :parity
    :change(:write(_, _) | :refill(_, _)) => :write
    :change(:back_up(_, _)) => :tape
    :change(_) => :report
  }
}
