// A short guide to the ideas, the colors and the keys.
import widgets/dialog
import widgets/shortcuts
import ../keys
import ../rules/ledger { Fate }

pub view Help(on.close) {
  <dialog.Dialog class="help" aria-label="How it works" on.close={on.close()}>
    <header>
      <h2>"How it works"</h2>
      <button on.click={on.close()}>"Close"</button>
    </header>
    <div class="parts">
      <div>
        <h3>"Stripes and parity"</h3>
        <p>
          "Your text is cut into blocks and dealt across the disks. Each row is a stripe. A mirror keeps a copy of every block. Rotating parity keeps one extra block for each stripe, on a different disk each time."
        </p>
        <p>
          "Parity is the exclusive-or (⊕) of the other blocks: a bit is 1 wherever an odd number of them have a 1. So any one missing block is the exclusive-or of those that are left. Two missing blocks can't be worked out."
        </p>
        <h3>"Breaking things"</h3>
        <p>
          "Go to any step, and fail a disk, press a block to spoil it, or cut the power. That replaces whatever came next, and Undo brings it back."
        </p>
        <p>
          "The page marks wrong bytes and mismatched stripes for you. The controller can't see those marks, or the text that you typed."
        </p>
        <h3>"Stopping a job"</h3>
        <p>
          "Stop job calls off the running job, undoes nothing, and leaves the tape as it was. Unlike a power cut, it first takes any steps that are needed to give a written byte its parity or copy. Write and Rebuild then do what's left, but a scrub or a backup starts from the top."
        </p>
        <h3>"The tape"</h3>
        <p>
          "An array is no backup. Back up copies what the disks hold, right or wrong, and replaces the tape at its last byte. Restore wipes the disks and writes the tape back, so whatever was written since is gone."
        </p>
        <h3>"What comes back"</h3>
        <dl class="fates">
          for fate in Fate.all {
            <dt data-fate={fate.name}>{fate.label}</dt>
            <dd>{meaning(fate)}</dd>
          }
        </dl>
      </div>
      <div>
        <h3>"On the timeline"</h3>
        <ul class="dark">
          <li style.color="var(--read)">"Read"</li>
          <li style.color="var(--xor)">"Exclusive-or"</li>
          <li style.color="var(--write)">"Write text"</li>
          <li style.color="var(--parity)">"Write parity or a copy"</li>
          <li style.color="var(--tape)">"Copy for the tape"</li>
          <li style.color="var(--fault)">
            "Fit or wipe disks, or report a loss or a failed backup"
          </li>
        </ul>
        <h3>"Keys"</h3>
        <shortcuts.Sheet commands={keys.commands}/>
      </div>
    </div>
  </dialog.Dialog>
}

table meaning(fate: Fate) -> Str {
  :intact     => "As you typed it."
  :rebuilt    => "As you typed it, and put there by a rebuild."
  :restored   => "As you typed it, and put there by a restore."
  :unwritten  => "Its write hasn't reached the disk."
  :unrestored => "The tape doesn't have it, or the restore didn't reach it."
  :wrong      => "Not what you typed, and the array can't tell."
  :missing    => "Its block can't be read, but a rebuild may find it."
  :lost       => "Its stripe is beyond any rebuild."
}
