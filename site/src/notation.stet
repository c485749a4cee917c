// How bytes, commands and the parts of the array are shown. On the page, counting starts at one.
import icons
import ./rules/lab { Command }
import ./rules/layout { Layout }

pub fn disk_name(disk: Int) -> Text { "Disk {disk + 1}" }

pub fn stripe_name(stripe: Int) -> Text { "Stripe {stripe + 1}" }

pub fn parity_name(layout: Layout) -> Str {
  if layout == :mirror { "copy" } else { "parity" }
}

pub fn command_name(command: Command) -> Text {
  match command {
    :start(:write(text)) => "Write “{text}”"
    :start(:rebuild) => "Start a rebuild"
    :start(:scrub) => "Start a scrub"
    :start(:back_up) => "Start a backup"
    :start(:restore) => "Start a restore"
    :cause(:fail_disk(disk)) => "{disk_name(disk)} fails"
    :cause(:spoil_block(_, disk)) => "A block goes bad on {disk_name(disk)}"
    :cause(:flip_bit(place)) => "A bit flips on {disk_name(place.disk)}"
    :cut_power => "The power is cut"
    :stop_job => "The job is stopped"
  }
}

pub table command_icon(command: Command) -> icons.Drawing {
  :start(:write(_))          => icons.pen_line
  :start(:rebuild)           => icons.wrench
  :start(:scrub)             => icons.scan_search
  :start(:back_up)           => icons.cassette_tape
  :start(:restore)           => icons.archive_restore
  :cause(:fail_disk(_))      => icons.flame
  :cause(:spoil_block(_, _)) => icons.ban
  :cause(:flip_bit(_))       => icons.binary
  :cut_power                 => icons.zap_off
  :stop_job                  => icons.circle_stop
}

pub fn hex(byte: u8) -> Text { byte.hex(2).upper_ascii() }

// Returns none for a byte that isn't a printable character by itself.
pub fn glyph(byte: u8) -> Text? {
  if byte is ' '..='~' { visible("{Char(byte)}") } else { none }
}

// Shows what one character's places hold as a single shape that can be seen.
pub fn visible(text: Str) -> Text {
  if text.bytes.all(byte => byte == 0) { return "·" }
  if text.char_count() > 1 { return "\u{FFFD}" }
  if text == " " { return "␣" }
  if text[0] < ' ' or text[0] == 0x7f { "·" } else { text }
}

expect hex(10) == "0A"
expect [glyph('a'), glyph(' '), glyph(0), glyph(0xc3)] == ["a", "␣", none, none]
expect [visible("é"), visible("\n")] == ["é", "·"]
expect [visible("🙂"), visible("\x00\x00\x00")] == ["🙂", "·"]
expect visible(each("ab", "é\x00", "\x02\x00", "\u{FFFD}\u{FFFD}")) == "\u{FFFD}"
