// A whole experiment as a short text, to go in a link. It names the commands and not their results,
// so a link that has been tampered with can only ever describe another real experiment.
import codec
import ./lab { Command }
import ./layout { Layout, Place }
import ./ledger { Message }
import ./timeline { Cue, Timeline }

// A link is replayed when it's opened, so this limits how long that can take.
pub const max_cues = 60

// The parts are the layout, the cursor and then each cue, as in "mirror-5-0.write.4869-4.fail.0".
// Returns none if the experiment is too long for a link.
pub fn encode(experiment: Timeline) -> Text? {
  cues = experiment.cues()
  if cues.size > max_cues { return none }

  layout = experiment.now().lab.array().layout
  "{layout.name}-{experiment.cursor}"
    + cues.map(cue => "-{cue.steps}.{spell(cue.command)}").join("")
}

pub fn decode(text: Str) -> Timeline? {
  parts = text.split('-').list()
  if not 2 <= parts.size <= 2 + max_cues { return none }

  var cues = List<Cue>()
  for part in parts[2..] {
    words = part.split('.').list()
    cues.push(Cue { steps: try words[0].to_int(), command: try read_command(words[1..]) })
  }

  var experiment = try timeline.play(try Layout.from_name(parts[0]), cues)
  experiment.seek(try parts[1].to_int())
  experiment
}

fn spell(command: Command) -> Text {
  match command {
    :start(:write(text)) => "write.{codec.hex(text.bytes)}"
    :start(:rebuild) => "rebuild"
    :start(:scrub) => "scrub"
    :start(:back_up) => "backup"
    :start(:restore) => "restore"
    :cause(:fail_disk(disk)) => "fail.{disk}"
    :cause(:spoil_block(stripe, disk)) => "spoil.{stripe}.{disk}"
    :cause(:flip_bit(place)) => "flip.{place.stripe}.{place.offset}.{place.disk}"
    :cut_power => "cut"
    :stop_job => "stop"
  }
}

fn read_command(words: [Str]) -> Command? {
  match words {
    ["write", hex] => {
      bytes = try codec.from_hex(hex)
      :start(:write(try Message.of(try bytes.utf8())))
    }
    ["rebuild"] => :start(:rebuild)
    ["scrub"] => :start(:scrub)
    ["backup"] => :start(:back_up)
    ["restore"] => :start(:restore)
    ["fail", disk] => :cause(:fail_disk(try disk.to_int()))
    ["spoil", stripe, disk] => :cause(:spoil_block(try stripe.to_int(), try disk.to_int()))
    ["flip", stripe, offset, disk] => :cause(:flip_bit(Place {
      stripe: try stripe.to_int(),
      offset: try offset.to_int(),
      disk: try disk.to_int(),
    }))
    ["cut"] => :cut_power
    ["stop"] => :stop_job
    else => none
  }
}
