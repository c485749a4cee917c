// The list of drills, and the briefing for the one that's open.
import icons { Icon }
import widgets/tabs
import ../briefing { briefing }
import ../rules/drill { Drill }
import ../session
import ../training

pub view Drills() {
  <aside aria-label="Drills">
    <h2>
      "Drills "
      <small>"{Drill.all.count(drill => training.is_done(drill))} of {Drill.all.size} done"</small>
    </h2>
    <tabs.Tabs
      id="drills"
      class="drill-list"
      aria-label="Drills"
      is_vertical={true}
      items={Drill.all}
      selected={session.current_drill}
      on.select={if value != session.current_drill { training.open(value) }}
    >
      view label(drill) {
        <span class="ordinal" class.done={training.is_done(drill)} aria-hidden="true">
          if training.is_done(drill) { <Icon name={icons.check}/> } else { "{Int(drill) + 1}" }
        </span>
        <span class="name">{briefing(drill).title}</span>
      }
    </tabs.Tabs>
    <tabs.Panel id="drills">
      <Card drill={session.current_drill} key={session.current_drill.name}/>
    </tabs.Panel>
  </aside>
}

view Card(drill: Drill) {
  live words = briefing(drill)

  <div class="briefing" class.met={training.is_met}>
    if training.is_met {
      <h3><Icon name={icons.circle_check}/>"That's it"</h3>
      <p role="status">{@words.lesson}</p>
    } else {
      <h3><Icon name={icons.target}/>"Your task"</h3>
      <p>{@words.goal}</p>
      <details><summary>"Hint"</summary><p>{@words.hint}</p></details>
    }
    <div class="row">
      if training.is_met and Drill.all.get(Int(drill) + 1) is some(next) {
        <button class="primary" on.click={training.open(next)}>"Next drill"</button>
      } else {
        <button on.click={training.demonstrate()}>"Show me"</button>
      }
      <button class="ghost" on.click={training.open(drill)}>"Restart drill"</button>
    </div>
  </div>
}
