// The controller's arithmetic, set out in binary like a long sum.
import ../notation
import ../rules/controller { Progress }
import ../rules/layout { Layout }
import ../rules/work { Operand, Work }

type Role = read | new | total

// A line that the controller hasn't reached has no value yet.
data Line { role: Role, sign: Text, label: Text, value: u8?, is_current: Bool }

pub view Worksheet(progress: Progress, layout: Layout) {
  <ol aria-label="Working">
    for index, line in lines(progress, layout) key index { <Row line={line}/> }
  </ol>
}

view Row(line: Line) {
  <li
    data-role={line.role.name}
    class.pending={line.value is none}
    aria-current={if line.is_current { "step" }}
  >
    <span class="label">{line.label}</span>
    <span class="sign">{line.sign}</span>
    <span class="bits">
      for place in 0..8 {
        bit = line.value.map(value => (value >> (7 - place)) & 1)
        <i class.set={bit == 1}>
          if bit is some(digit) { "{digit}" }
        </i>
      }
    </span>
    if line.value is some(value) {
      <span class="hex">{notation.hex(value)}</span>
    }
  </li>
}

fn lines(progress: Progress, layout: Layout) -> List<Line> {
  (operands, taken, latest) =
    (progress.work.operands, progress.steps_taken(), progress.latest_step())
  var found = List<Line>()
  for index, operand in operands {
    found.push(Line {
      role: if operand.is_new() { :new } else { :read },
      sign: if index > 0 { "⊕" } else { "" },
      label: name_of(operand, layout),
      value: if operand.is_new() or taken.has(:read(index)) { operand.value } else { none },
      is_current: latest == :read(index),
    })

    if index == 0 { continue }

    found.push(Line {
      role: :total,
      sign: "=",
      label: name_of_total(progress.work, index),
      value: if taken.has(:xor(index)) { work.xor_all(operands[..index + 1]) } else { none },
      is_current: latest == :xor(index),
    })
  }

  found
}

fn name_of_total(current: Work, index: Int) -> Text {
  if current.has_expected_parity_at(index) { return "Expected" }
  if index == current.operands.size - 1 { "Result" } else { "So far" }
}

fn name_of(operand: Operand, layout: Layout) -> Text {
  match operand.source {
    some(:text) => "New {name_of_byte(operand.value)}"
    some(:tape) => "Tape {name_of_byte(operand.value)}"
    none if layout != :mirror and layout.is_parity(operand.place) => "Parity"
    none => notation.disk_name(operand.place.disk)
  }
}

fn name_of_byte(value: u8) -> Text {
  if notation.glyph(value) is some(glyph) { "“{glyph}”" } else { "byte" }
}
