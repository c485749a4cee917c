// Drills: something to bring about, a way to tell that it has happened, and a worked solution.
import ./character { Character }
import ./lab { Command, Lab }
import ./layout { Layout, Place }
import ./ledger { Fate, Message }
import ./timeline { Cue, Timeline }

pub const sample_text: Message = "Payroll is due on Friday"

pub type Drill =
  | lose_a_disk
  | mirror
  | lose_a_stripe
  | race
  | rot
  | write_hole
  | close_the_hole
  | go_to_the_tape
  | back_up_the_rot

// The sample text, fully written.
pub fn Drill.setup(self) -> Timeline {
  var scene = Timeline(@layout())
  scene.give(:start(:write(sample_text)))
  scene.seek(scene.end())
  scene
}

// The setup with the solution ahead of it, ready to be played.
pub fn Drill.demonstration(self) -> Timeline {
  start = @setup()
  var shown = timeline.play(@layout(), start.cues() + @solution()) else panic("a solution is valid")
  shown.seek(start.cursor)
  shown
}

fn Drill.layout(self) -> Layout {
  if self == :mirror { :mirror } else { :parity_4 }
}

fn Drill.solution(self) -> List<Cue> {
  rebuild = after_job(:start(:rebuild))
  (back_up, restore) = (after_job(:start(:back_up)), after_job(:start(:restore)))
  first_byte = Place { stripe: 0, offset: 0, disk: 0 }

  // Five steps into this write, the M is on its disk but its parity isn't.
  torn_write = [
    after_job(:start(:write("Payroll is due on Monday"))),
    Cue { steps: 5, command: :cut_power },
  ]
  match self {
    :lose_a_disk => [fail_disk(1), rebuild]
    :mirror => [fail_disk(0), rebuild]
    :lose_a_stripe => [after_job(:cause(:spoil_block(1, 0))), fail_disk(1), rebuild]
    :race => [fail_disk(0), rebuild, Cue { steps: 25, command: :cause(:fail_disk(2)) }]
    :rot => [after_job(:cause(:flip_bit(first_byte))), fail_disk(2), rebuild]
    :write_hole => torn_write + [fail_disk(3), rebuild]
    :close_the_hole => torn_write + [after_job(:start(:scrub)), fail_disk(3), rebuild]
    :go_to_the_tape => [back_up] + Drill.lose_a_stripe.solution() + [restore]
    :back_up_the_rot => [after_job(:cause(:flip_bit(first_byte))), back_up, restore]
  }
}

fn after_job(command: Command) -> Cue { Cue { steps: Int.max_value(), command } }

fn fail_disk(disk: Int) -> Cue { after_job(:cause(:fail_disk(disk))) }

// The other drills are about what the array can do by itself.
fn Drill.allows_restore(self) -> Bool { self is :go_to_the_tape | :back_up_the_rot }

// Only what has happened up to the cursor counts.
pub fn Drill.is_met(self, experiment: Timeline) -> Bool {
  lab = experiment.now().lab
  if lab.is_busy() { return false }

  past = look_back(experiment)
  if past.has_begun_restore and not @allows_restore() { return false }

  stripes = lab.array().stripes
  lost_stripes = stripes.count(stripe => stripe.is_lost)
  is_mirror = lab.array().layout == :mirror
  is_rebuild_over = not lab.accepts(:start(:rebuild))
  is_recovered =
    past.has_failed_with_text and is_rebuild_over and lost_stripes == 0 and count(lab, :wrong) == 0
  match self {
    :lose_a_disk => is_recovered and count(lab, :unwritten) == 0 and not is_mirror
    :mirror => is_recovered and count(lab, :unwritten) == 0 and is_mirror
    :lose_a_stripe => past.failed_disks == 1 and is_rebuild_over and lost_stripes == 1
    :race => past.spoiled_blocks == 0 and is_rebuild_over and 0 < lost_stripes < stripes.size
    :rot => past.flips is [flip] and count_wrong_beside(lab, flip) >= 2
    :write_hole => past.flips.is_empty() and not garbled(lab).is_empty()
    :close_the_hole => past.has_failed_once_safe and is_recovered
    :go_to_the_tape => past.has_restored_after_loss and lost_stripes == 0 and is_all_as_typed(lab)
    :back_up_the_rot => lab.characters().any(character => character.cause == :miscopied)
  }
}

// Whether the drill is met by what was done after `handover`, and not just still met from before.
pub fn Drill.is_earned(self, experiment: Timeline, handover: Int) -> Bool {
  if not @is_met(experiment) { return false }

  var earlier = copy experiment
  for index in handover..experiment.cursor {
    earlier.seek(index)

    // No drill is met while a job runs, so those moments say nothing about what the job achieved.
    is_telling = index == handover or not earlier.now().lab.is_busy()
    if is_telling and not @is_met(earlier) { return true }
  }

  false
}

fn count(lab: Lab, fate: Fate) -> Int {
  lab.characters().count(character => character.fate == fate)
}

fn is_all_as_typed(lab: Lab) -> Bool {
  not lab.ledger.text.is_empty() and lab.characters().all(character => character.fate.is_as_typed())
}

// The characters that a flip or a rebuild made wrong. A half-written one was only interrupted.
fn garbled(lab: Lab) -> List<Character> {
  lab.characters()
    .filter(character => character.fate == :wrong and character.cause != :half_written)
}

// A flipped bit can only spread along its own column.
fn count_wrong_beside(lab: Lab, flip: Place) -> Int {
  garbled(lab).count(character => character.place.shares_column(flip))
}

data Past {
  failed_disks: Int = 0,
  has_failed_with_text: Bool = false,
  spoiled_blocks: Int = 0,
  flips: List<Place> = [],
  has_begun_restore: Bool = false,
  has_restored_after_loss: Bool = false,
  // These two can only come true in this order.
  has_cut_while_mismatched: Bool = false,
  has_failed_once_safe: Bool = false,
}

fn look_back(experiment: Timeline) -> Past {
  var past = Past {}
  for index, moment in experiment.moments[..experiment.cursor + 1] {
    :command(command) = moment.event else continue
    match command {
      :cause(:fail_disk(_)) => {
        past.failed_disks += 1
        if not moment.lab.ledger.text.is_empty() { past.has_failed_with_text = true }
        was_safe = experiment.moments[index - 1].lab.array().stripes.all(it => it.is_consistent())
        if past.has_cut_while_mismatched and was_safe { past.has_failed_once_safe = true }
      }
      :cause(:spoil_block(_, _)) => past.spoiled_blocks += 1
      :cause(:flip_bit(place)) => past.flips.push(place)
      :cut_power => if moment.lab.array().has_mismatch() { past.has_cut_while_mismatched = true }
      :start(:restore) => {
        past.has_begun_restore = true

        // Only a rebuild reports a stripe lost, and only a restore clears that.
        if moment.lab.array().stripes.any(it => it.is_lost) { past.has_restored_after_loss = true }
      }
      :start(_) | :stop_job => {}
    }
  }

  past
}
