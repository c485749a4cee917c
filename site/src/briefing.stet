// What each drill says to the apprentice.
import ./rules/drill { Drill }

pub data Briefing { title: Text, goal: Text, hint: Text, lesson: Text }

pub fn briefing(drill: Drill) -> Briefing {
  match drill {
    :lose_a_disk => Briefing {
      title: "Lose a disk",
      goal: "Fail any one disk, then press Rebuild and get every character back.",
      hint: "The amber blocks are parity. Step through the rebuild to see how three bytes give the fourth.",
      lesson: "Parity is the exclusive-or of a stripe's other blocks, so any one block is the exclusive-or of the rest. It costs only one disk's worth of space.",
    }
    :mirror => Briefing {
      title: "Trust the mirror",
      goal: "Fail one half of the mirror, and get every character back.",
      hint: "Watch the controller during the rebuild, and count the exclusive-ors.",
      lesson: "A mirror needs no arithmetic, since each byte is just copied back. The price is that half of the space holds copies.",
    }
    :lose_a_stripe => Briefing {
      title: "Lose a stripe",
      goal: "Fail only one disk, and still have the rebuild report exactly one stripe lost.",
      hint: "Press a block on another disk, and make it unreadable.",
      lesson: "One parity block can't stand in for two missing blocks. A bad block that nobody had noticed is enough to turn a routine failure into a loss.",
    }
    :race => Briefing {
      title: "Race the rebuild",
      goal: "Fail a second disk partway through a rebuild, so that some stripes are saved and some are lost.",
      hint: "Let the rebuild finish, drag the timeline back to the middle of it, and fail another disk there.",
      lesson: "A stripe is protected again as soon as it's rebuilt, and not before. That's why a slow rebuild is a dangerous one.",
    }
    :rot => Briefing {
      title: "Spread the rot",
      goal: "Flip just one bit, and end up with two wrong characters.",
      hint: "Press a block to flip a bit in it. Then make the rebuild rely on that block.",
      lesson: "A rebuild believes whatever it reads. One bad byte makes another, and afterward the stripe even looks consistent.",
    }
    :write_hole => Briefing {
      title: "Find the write hole",
      goal: "Make a character come back silently wrong, without flipping any bits.",
      hint: "Change Friday to Monday and press Write. Rewind to a step where Stripe 4 is mismatched, and cut the power. Then fail Disk 4 and rebuild.",
      lesson: "Data and parity are separate writes. If the power goes between them, the parity is stale, and a later rebuild can garble text that nobody was changing.",
    }
    :close_the_hole => Briefing {
      title: "Close the hole",
      goal: "Cut the power while a stripe is mismatched. Then make it safe, fail a disk, and rebuild with nothing wrong.",
      hint: "Scrub after the power cut, while every disk is still working.",
      lesson: "A scrub makes the parity match the data again, but it needs every disk. Run one after any power cut, before something else fails.",
    }
    :go_to_the_tape => Briefing {
      title: "Go to the tape",
      goal: "Have a rebuild report a stripe lost. Then end with none lost, and every character as you typed it.",
      hint: "Press Back up before you break anything. Then fail two disks, rebuild, and restore.",
      lesson: "An array is no backup: it survives one failure, and no more. The tape survives them all, but only if it was made beforehand, and it has nothing that was written since.",
    }
    :back_up_the_rot => Briefing {
      title: "Back up the rot",
      goal: "Get back a character that the backup copied wrong.",
      hint: "Press a block to flip a bit in one of its characters. Then back up, and restore.",
      lesson: "A backup believes whatever it reads, and replaces the good tape with what it found. It can't save you from damage that nobody had noticed.",
    }
  }
}
