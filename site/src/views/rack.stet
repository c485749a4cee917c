// The disks side by side, with a row for each stripe.
import icons { Icon }
import ../notation
import ../rules/health { Health, health_of }
import ../session
import ./block { Block }

pub view Rack() {
  live layout = session.array.layout

  <section
    class="rack"
    aria-label="Disks"
    style.grid-template-rows="auto repeat({@layout.stripe_count}, 1fr) auto"
  >
    <div class="margin">
      <small class="tip"><span class="wide-only">"Press any block to spoil it."</span></small>
      for stripe in 0..@layout.stripe_count { <StripeLabel stripe={stripe}/> }
    </div>
    for disk in 0..@layout.disk_count { <Disk disk={disk}/> }
  </section>
}

view StripeLabel(stripe: Int) {
  live health = health_of(session.array, stripe)

  <div class="stripe" data-health={@health.name}>
    <b><span class="word">"Stripe "</span>"{stripe + 1}"</b>
    <small><Icon name={health_icon(@health)}/><span class="health">{@health.label}</span></small>
  </div>
}

fn health_icon(health: Health) -> icons.Drawing {
  match health {
    :consistent => icons.check
    :mismatched => icons.equal_not
    :one_missing | :many_missing => icons.triangle_alert
    :lost => icons.x
  }
}

view Disk(disk: Int) {
  live has_failed = session.array.has_failed[disk]

  <div
    class="disk"
    class.active={session.transfer?.place.disk == disk}
    role="group"
    aria-label={notation.disk_name(disk)}
    class.failed={@has_failed}
  >
    <div class="faceplate">
      <span class="lamp"></span>
      <b>{notation.disk_name(disk)}</b>
      <button
        class="small"
        aria-label="Fail {notation.disk_name(disk)}"
        disabled={@has_failed}
        on.click={session.give(:cause(:fail_disk(disk)))}
      >
        if @has_failed { "Failed" } else { "Fail" }
      </button>
    </div>
    for stripe in 0..session.array.layout.stripe_count { <Block stripe={stripe} disk={disk}/> }
    <Cable disk={disk}/>
  </div>
}

// Each disk's cable drops to a bus, which runs to the right as far as the controller.
view Cable(disk: Int) {
  live sender = session.transfer?.place.disk

  <div class="cable" class.writing={session.transfer?.is_write == true}>
    <i class="drop" class.live={@sender == disk}></i>
    <i class="bus" class.live={@sender is some(from) and from <= disk}></i>
  </div>
}
