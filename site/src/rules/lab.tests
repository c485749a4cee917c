import ./layout { Place }
import ./ledger { Fate }

const friday: Message = "Payroll is due on Friday"

fn Lab.run(edit self, job: Job) {
  if @accepts(:start(job)) { @obey(:start(job)) }
  @finish_job()
}

fn holding(text: Message, layout: Layout = :parity_4) -> Lab {
  var lab = Lab(layout)
  lab.run(:write(text))
  lab
}

fn Lab.interrupt(edit self, job: Job, steps: Int) {
  @obey(:start(job))
  for _ in 0..steps { @step() }
  @obey(:cut_power)
}

fn Lab.read_back(self) -> Text { @characters().map(it => it.found else "?").join("") }

// Gives a letter for each character's fate, and a dot for one that's intact.
fn Lab.fates(self) -> Text { @characters().map(letter).join("") }

// A restore leaves "t" if it's as typed, "n" if the tape doesn't have it, "z" for a zero that it
// didn't reach, and "b" for a bad copy.
fn letter(character: Character) -> Text {
  match (character.fate, character.cause) {
    (:intact, _) => "."
    (:restored, _) => "t"
    (:unrestored, some(:not_on_tape)) => "n"
    (:unrestored, some(:not_reached)) => "z"
    (:wrong, some(:miscopied)) => "b"
    else => character.fate.name.first_bytes(1)
  }
}

test "a failed disk's characters are missing, and then rebuilt" {
  var lab = holding(friday)
  lab.obey(:cause(:fail_disk(1)))
  expect lab.read_back() == "Pa??oll ?? due on ??iday"
  expect lab.fates() == "..mm....mm........mm...."
  lab.run(:rebuild)
  expect lab.read_back() == friday
  expect lab.fates() == "..rr....rr........rr...."
}

test "a lost stripe keeps the characters that are on its surviving disks" {
  var lab = holding(friday)
  lab.obey(:cause(:fail_disk(1)))
  lab.obey(:cause(:spoil_block(0, 0)))
  lab.run(:rebuild)
  expect lab.fates() == "llll....rr........rr...."
  expect not lab.accepts(:start(:rebuild))
}

test "the write hole corrupts a character that nobody was changing" {
  var lab = holding(friday)
  lab.interrupt(:write("Payroll is due on Monday"), 5)
  expect lab.fates() == "...................uu..."
  lab.obey(:cause(:fail_disk(3)))
  lab.run(:rebuild)

  // F ^ M is 0x0B, and that turns the "a" in the same column into a "j".
  expect lab.read_back() == "Payroll is due on Mridjy"
  expect lab.fates() == "..........rr....rr.uu.wr"
}

test "a value left by an earlier interrupted write isn't called wrong" {
  var lab = holding("cat")
  lab.interrupt(:write("bat"), 5)
  lab.interrupt(:write("rat"), 0)
  expect lab.read_back() == "bat"
  expect lab.fates() == "u.."
}

test "a value from before a byte that landed isn't excused by a later write that didn't" {
  var lab = holding("cat")
  lab.interrupt(:write("bat"), 5)
  lab.interrupt(:write("rat"), 0)
  lab.obey(:cause(:fail_disk(0)))
  lab.run(:rebuild)
  expect lab.read_back() == "cat"
  expect lab.fates() == "wr."
}

test "a new byte has reached its disk even if it was a rebuild that put it there" {
  // Only the "b" lands, but swapping two bytes of a column leaves its parity as it was.
  var lab = holding("a-b", layout: :parity_3)
  lab.interrupt(:write("b-a"), 2)
  expect lab.fates() == "..u"
  lab.obey(:cause(:fail_disk(1)))
  lab.run(:rebuild)
  expect lab.fates() == "..r"

  // Now a cut leaves the parity stale, and the next rebuild brings the old "b" back.
  lab.interrupt(:write("a-a"), 2)
  lab.obey(:cause(:fail_disk(1)))
  lab.run(:rebuild)
  expect lab.read_back() == "a-b"
  expect lab.fates() == "..w"
}

test "an interrupted write can be given again, but a finished one has nothing to do" {
  var lab = Lab(:parity_4)
  lab.interrupt(:write(friday), 6)
  expect lab.fates() == ".u.u.uuuuuuuuuuuuuuuuuuu"
  lab.run(:write(friday))
  expect lab.read_back() == friday
  expect not lab.accepts(:start(:write(friday)))
}

test "a character of several bytes is missing if any of them is" {
  var lab = holding("aé🙂")
  lab.obey(:cause(:fail_disk(1)))
  expect lab.read_back() == "a??"
  lab.run(:rebuild)
  expect lab.read_back() == "aé🙂"
  expect lab.fates() == ".rr"
}

test "a scrub makes a flipped bit final" {
  var lab = holding("cat")
  lab.obey(:cause(:flip_bit(Place { stripe: 0, offset: 0, disk: 0 })))
  lab.run(:scrub)
  lab.obey(:cause(:fail_disk(0)))
  lab.run(:rebuild)
  expect lab.read_back() == "aat"
  expect lab.fates() == "wr."
}

type Steps = Int where 0 <= it < 80
type Disk = Int where 0 <= it < 5

test "one disk may fail at any step of any write, and the whole text comes back" (
  layout: Layout,
  first: Message,
  rounds: List<(Message, Steps, Disk)>,
) {
  var lab = holding(first, layout: layout)
  for (text, steps, disk) in rounds {
    if lab.accepts(:start(:write(text))) { lab.obey(:start(:write(text))) }
    for _ in 0..steps {
      if lab.is_busy() { lab.step() }
    }

    lab.obey(:cause(:fail_disk(disk % layout.disk_count)))
    lab.finish_job()
    lab.run(:rebuild)
    expect lab.read_back() == text
    expect lab.array().stripes.all(stripe => stripe.is_consistent())
  }
}

test "after a power cut at any step, a scrub makes it safe to lose any disk" (
  layout: Layout,
  first: Message,
  second: Message,
  steps: Steps,
  disk: Disk,
) {
  var lab = holding(first, layout: layout)
  if lab.accepts(:start(:write(second))) { lab.obey(:start(:write(second))) }
  for _ in 0..steps {
    if lab.is_busy() { lab.step() }
  }

  if lab.is_busy() { lab.obey(:cut_power) }
  (before, told) = (lab.read_back(), lab.characters())
  lab.run(:scrub)
  lab.obey(:cause(:fail_disk(disk % layout.disk_count)))
  lab.run(:rebuild)
  expect lab.read_back() == before
  for index, character in lab.characters() {
    expect character.cause == told[index].cause
    expect character.cause == :half_written or character.fate is :intact | :rebuilt | :unwritten
  }
}

test "a rebuilt byte that's written over isn't called rebuilt, even if its parity never follows" {
  var lab = holding("cat")
  lab.obey(:cause(:fail_disk(0)))
  lab.run(:rebuild)

  // The fifth step puts the "b" on its disk.
  steps = each(4, 5)
  lab.interrupt(:write("bat"), steps)
  expect lab.fates() == if steps == 5 { ".r." } else { "ur." }
}

test "a character is told as its worst byte, even if the two are in different stripes" {
  // The "é" ends Stripe 1 on Disk 3, and begins Stripe 2 on Disk 1.
  var lab = holding("abcdeé")
  lab.obey(:cause(:flip_bit(Place { stripe: 0, offset: 1, disk: 2 })))
  expect lab.fates() == ".....w"
  lab.obey(:cause(:spoil_block(1, 0)))
  lab.obey(:cause(:spoil_block(1, 1)))
  expect lab.fates() == ".....m"
  lab.run(:rebuild)
  expect lab.fates() == ".....l"
  expect lab.characters()[5].place == Place { stripe: 1, offset: 0, disk: 0 }
}

test "a flipped bit makes its character wrong, and flipping it back undoes just that" {
  // Each byte of the second text is one flip away from the first's.
  var lab = holding("Payroll", layout: each(Layout.mirror, :parity_3, :parity_4, :parity_5))
  lab.interrupt(:write("Rc\{pmnn"), each(0..12))
  if each(none, some(0), some(1)) is some(disk) {
    lab.obey(:cause(:fail_disk(disk)))
    lab.run(:rebuild)
  }

  for position, before in lab.characters() {
    var flipped = copy lab
    flipped.obey(:cause(:flip_bit(before.place)))
    after = flipped.characters()[position]
    expect after.fate == if after.found == after.wanted { Fate.intact } else { Fate.wrong }

    flipped.obey(:cause(:flip_bit(before.place)))
    if before.found != before.wanted { expect flipped.characters()[position] == before }
  }
}

test "a character that's begun on blank disks is half written, and one that isn't begun is not" {
  // Two steps of a mirror write a byte and its copy.
  var lab = Lab(:mirror)
  lab.interrupt(:write("€€"), 4)
  expect lab.fates() == "wu"
  expect lab.characters()[0].place == Place { stripe: 0, offset: 2, disk: 0 }
}

test "a half-written character that happens to be an earlier text's is not written" {
  var lab = holding("Щ")
  lab.run(:write("é"))
  lab.interrupt(:write("ж"), 6)
  expect lab.read_back() == "Щ" and lab.fates() == "u"
}

test "a character is half written if its bytes are from two earlier texts, and none is new" {
  var lab = holding("é")
  lab.interrupt(:write("ж"), 6)
  lab.interrupt(:write("Ā"), 0)
  expect lab.read_back() == "Щ" and lab.fates() == "w"
}

test "a text of one zero byte can be written to blank disks" {
  expect holding("\x00").read_back() == "\x00"
}

fn backed_up(text: Message) -> Lab {
  var lab = holding(text)
  lab.run(:back_up)
  lab
}

fn Lab.flip(edit self, position: Int) {
  @obey(:cause(:flip_bit(@array().layout.place_of(position))))
}

fn Lab.rebuild_disk(edit self, disk: Int) {
  @obey(:cause(:fail_disk(disk)))
  @run(:rebuild)
}

test "a byte stays not restored through backups and unlanded writes, until a write of it lands" {
  var lab = backed_up("cat")
  lab.run(:write("bat"))
  lab.run(:restore)
  lab.run(:back_up)
  expect lab.fates() == "ntt"
  lab.run(:restore)
  lab.interrupt(:write("rat"), 4)
  expect lab.fates() == "ntt"

  // Once the "r" has landed, the "c" that stale parity brings back is wrong.
  lab.interrupt(:write("rat"), 5)
  expect lab.fates() == ".tt"
  lab.rebuild_disk(0)
  expect lab.read_back() == "cat" and lab.fates() == "wrt"
}

test "a restored byte that a later text changes is not written, and can be half written" {
  var lab = backed_up("é")
  lab.run(:restore)
  lab.interrupt(:write("ж"), 0)
  expect lab.fates() == "u"
  lab.interrupt(:write("ж"), 6)
  expect lab.read_back() == "Щ" and lab.fates() == "w"
}

test "a zero that a restore didn't reach stays so, until a later tape is what has it" {
  var lab = backed_up("cat")
  lab.interrupt(:restore, 1 + 6)
  lab.rebuild_disk(0)
  lab.run(:back_up)
  expect lab.fates() == "rzt"
  lab.run(:restore)
  expect lab.fates() == "tnt"
}

test "a zero is wrong if it comes back after the tape's byte has replaced it" {
  var lab = backed_up("cat")
  lab.run(:write(each("cat", "bat")))
  lab.interrupt(:restore, 1 + 3)
  lab.rebuild_disk(0)
  expect lab.fates() == "wzz"
}

test "a restore that's cut before its first step changes nothing" {
  var lab = backed_up("cat")
  lab.run(:write("é"))
  lab.interrupt(:write("ж"), 6)
  before = copy lab
  lab.obey(:start(:restore))
  expect lab.characters() == before.characters()
  lab.obey(:cut_power)
  expect lab.array() == before.array() and lab.ledger == before.ledger
}

test "a flipped bit never makes a byte not restored" {
  // The "c" is one flip away from the tape's "a".
  var lab = backed_up("at")
  lab.run(:write("ct"))
  lab.run(:restore)
  lab.run(:write("ct"))
  lab.flip(0)
  expect lab.read_back() == "at" and lab.fates() == "wt"
}

test "a bad copy stays one through rebuilds and backups, unless it's what is typed by then" {
  var lab = holding("cat")
  lab.flip(0)
  lab.run(:back_up)
  lab.run(:restore)
  lab.rebuild_disk(0)
  expect lab.fates() == "brt"
  lab.run(:back_up)
  lab.run(:restore)
  expect lab.fates() == "btt"
  lab.run(:write("aat"))
  lab.run(:restore)
  expect lab.fates() == "ttt"
}

test "a backup that doesn't finish has no say in how the tape is judged" {
  var lab = backed_up("cat")
  lab.flip(0)
  lab.interrupt(:back_up, 47)
  lab.run(:restore)
  expect lab.fates() == "ttt" and not lab.accepts(:start(:write("cat")))
}

test "a flipped byte that has gone missing is worked out right" {
  var lab = holding("cat")
  lab.interrupt(:write("bat"), 0)
  lab.flip(0)
  lab.obey(:cause(:fail_disk(0)))
  lab.run(:back_up)
  lab.run(:restore)
  expect lab.read_back() == "cat" and lab.fates() == "ntt"
}

test "a byte whose parity hadn't followed at the backup is restored, and still unfinished" {
  var lab = holding("cat")
  lab.interrupt(:write("bat"), 5)
  lab.run(:back_up)
  lab.run(:write("bat"))
  lab.run(:restore)
  expect lab.fates() == "ttt" and lab.ledger.positions_to_write("bat") == [0]
}

test "writing a shorter text again clears what the tape put past its end" {
  var lab = backed_up(friday)
  lab.run(:write("Pay"))
  lab.run(:restore)
  expect lab.fates() == "ttt"
  lab.run(:write("Pay"))
  expect lab.array() == holding("Pay").array()
}

test "a mixture of the tape's bytes and new ones is not restored if an earlier text had it" {
  first: Message = each("Щ", "Ы")
  var lab = holding(first)
  for job in [Job.write("é"), :back_up, :write("ж"), :restore] { lab.run(job) }
  lab.interrupt(:write("ж"), 6)
  expect lab.read_back() == "Щ" and lab.fates() == if first == "Щ" { "n" } else { "w" }
}

test "a bit that flips one of the tape's bytes into the typed one leaves its character half written" {
  // The tape has D2 A9, and the text is D0 AB.
  var lab = backed_up("ҩ")
  lab.run(:write("Ы"))
  lab.run(:restore)
  lab.flip(0)
  expect lab.read_back() == "Щ" and lab.characters()[0].cause == :half_written
}
