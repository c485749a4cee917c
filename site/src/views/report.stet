// The verdict once the controller is idle, and a row for each character that didn't come back.
import fields
import extra/data_table
import ../notation
import ../rules/character { Cause, Character }
import ../rules/ledger { Fate }

pub data Casualty { number: Int, typed: Text, found: Text, place: Text, cause: Text }

pub Casualty is fields.Fields

pub view Report(characters: List<Character>) {
  live casualties = casualties_among(characters)
  live columns = [
    data_table.column("number", "Character", width: 110),
    data_table.column("typed", "Typed", sortable: false, width: 110, cell_class: "symbol"),
    data_table.column("found", "Came back", sortable: false, width: 110, cell_class: "symbol"),
    data_table.column("place", "Where", width: 160),
    data_table.column("cause", "Why", cell_class: "wrap"),
  ]
  live table =
    data_table.table(@casualties, casualty => "{casualty.number}", @columns, is_paged: false)

  <p class="verdict" role="status">{verdict(characters)}</p>
  if not @casualties.is_empty() { <data_table.Table table={@table} label="Damage report"/> }
}

fn verdict(characters: [Character]) -> Text {
  if characters.is_empty() { return "Nothing has been written yet." }

  var sentences = List<Text>()
  for fate in reverse Fate.all {
    count = characters.count(character => character.fate == fate)
    if count > 0 and problem(fate, count) is some(sentence) { sentences.push(sentence) }
  }

  if not sentences.is_empty() { return sentences.join(" ") }
  rebuilt = characters.count(character => character.fate == :rebuilt)
  restored = characters.count(character => character.fate == :restored)
  match (restored, rebuilt) {
    (0, 0) => "Every character is on the disks, just as it was typed."
    (0, _) => "Every character came back, {rebuilt} of them from the surviving disks alone."
    (_, 0) => "Every character came back, {restored} of them from the tape."
    else => "Every character came back, {restored} of them from the tape and {rebuilt} from the surviving disks."
  }
}

fn problem(fate: Fate, count: Int) -> Text? {
  subject = count.with_noun("character is", "characters are")
  match fate {
    :intact | :rebuilt | :restored => none
    :lost => "{subject} lost, and the array says so."
    :missing => "Missing blocks held {count.with_noun("character", "characters")}. Rebuild to see what comes back."
    :wrong =>
      "{subject} silently wrong: the array reports no error, and only your own copy shows it."
    :unrestored =>
      "{subject} not restored: a restore brings back only what it writes from the tape."
    :unwritten => "{subject} not written, because the write was interrupted."
  }
}

fn casualties_among(characters: [Character]) -> List<Casualty> {
  var casualties = List<Casualty>()
  for index, character in characters {
    cause = character.cause else continue
    place = character.place
    casualties.push(Casualty {
      number: index + 1,
      typed: notation.visible(character.wanted),
      found: character.found.map(found => notation.visible(found)) else "nothing",
      place: "{notation.disk_name(place.disk)}, {notation.stripe_name(place.stripe)}",
      cause: reason(cause),
    })
  }

  casualties
}

table reason(cause: Cause) -> Str {
  :lost_stripe  => "Lost: its stripe is missing more than one block"
  :not_on_tape  => "Not restored: the tape doesn't have it"
  :not_reached  => "Not restored: the restore didn't reach it"
  :flipped      => "Wrong: a bit flipped on the disk"
  :miscopied    => "Wrong: the backup copied a wrong byte"
  :misrebuilt   => "Wrong: rebuilt from a stale or spoiled block"
  :half_written => "Wrong: the write was interrupted between its bytes"
}
