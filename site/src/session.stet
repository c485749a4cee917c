// The state of the page: the timeline, and the text that's waiting to be written.
import ./rules/lab { Command }
import ./rules/layout { Layout }
import ./rules/ledger { Message }
import ./rules/timeline { Timeline }

const first_text: Message = "Payroll is due on Friday"

pub var experiment = written(:parity_4, first_text)
pub var draft: Text = first_text

pub live moment = @experiment.now()
pub live array = @moment.lab.array()
pub live characters = @moment.lab.characters()

// The draft, if it's of a size that can be written.
pub live message = Message.of(@draft)

fn written(layout: Layout, text: Message) -> Timeline {
  var fresh = Timeline(layout)
  fresh.give(:start(:write(text)))
  fresh.seek(fresh.end())
  fresh
}

pub fn set_draft(text: Str) { @draft = text }

pub fn give(command: Command) {
  if @experiment.give(command) { @experiment.seek(@experiment.end()) }
}

// Starts again with blank disks, and writes the draft to them if it fits.
pub fn start_over(layout: Layout) {
  @experiment = if @message is some(text) { written(layout, text) } else { Timeline(layout) }
}
