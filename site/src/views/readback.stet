// The text as the disks would give it back now, a character at a time.
import ../notation
import ../rules/character { Character }
import ../rules/ledger { Fate }
import ../session
import ./report { Report }

pub view Readback() {
  <section aria-label="What comes back">
    <header>
      <h2>"What comes back"</h2>
      <ul class="tally">
        for fate in Fate.all {
          count = session.characters.count(character => character.fate == fate)
          if count > 0 {
            <li>
              <span class="swatch" data-fate={fate.name}></span>"{count} {fate.label.lower_ascii()}"
            </li>
          }
        }
      </ul>
    </header>
    <ol class="characters">
      for character in session.characters { <Tile character={character}/> }
    </ol>
    if not session.moment.lab.is_busy() { <Report characters={session.characters}/> }
  </section>
}

// If a character hasn't come back as it was typed, the typed one is shown under it.
view Tile(character: Character) {
  <li class.space={character.found == " "}>
    <b
      tabindex="0"
      data-fate={character.fate.name}
      data-tip="{character.fate.label}, on {notation.disk_name(character.place.disk)} in {notation.stripe_name(character.place.stripe)}"
    >
      match character.found {
        some(found) => "{notation.visible(found)}"
        none => if character.fate == :lost { "×" } else { "?" }
      }
    </b>
    if character.found != character.wanted { <small>{notation.visible(character.wanted)}</small> }
  </li>
}
