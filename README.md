# Rebuilding a Failed Disk

A web page for apprentices at a data center. Type a short text, spread it over toy disks by mirroring or rotating parity, and step through every read, exclusive-or and write. Then rewind, break something, and see which characters the rebuild returns, which it loses, and which come back silently wrong.

It's written in Stet, whose pages are experimental. It has been tried only in Chromium.

    stet run --watch    # serves it at http://127.0.0.1:8080 (needs Node 22.15 or later)
    stet test           # runs the tests
    stet prove          # proves the claims
    stet release        # writes the site to site/dist

## Using it
- **Write** up to 24 bytes. Change the text and write again to see parity being patched.
- **Play, step or drag** along the timeline. The controller shows its sums in binary.
- **Break something** at any step: fail a disk, cut the power, or press a block to make it unreadable or flip a bit in it. That replaces the rest of the timeline, and Undo brings it back.
- **Rebuild** replaces failed disks and recalculates what's missing. **Scrub** rewrites parity that doesn't match.
- **Seven drills** lead from one lost disk to the write hole, and each can be demonstrated. **Copy link** shares an experiment of up to 60 commands. **Help** lists the keys.

## The rules
1. A stripe with consistent parity and one missing block is always restored byte for byte.
2. A stripe missing two blocks is reported lost and never guessed.
3. The rebuild uses only surviving disks, without looking at the original text.

Where the brief is silent, the page decides as follows.
- A mirror is two disks, and its copy is treated as the parity of one block.
- A block that's half rebuilt still counts as missing. A missing byte takes no ordinary write.
- In a lost stripe, the characters on surviving disks can still be read. The stripe stays lost until you rewind or take new disks.
- A character shows as missing until it's rebuilt, though a real array would recalculate it for each read.
- If a power cut leaves a character with its earlier value, it's "not written" rather than wrong.
- A fault strikes at once. A new write, rebuild or scrub begins after the running one has finished.
- Text is stored as UTF-8, and a character of several bytes fares as badly as the worst of them.
- The browser remembers which drills are done. An experiment lasts until a reload, unless you copy its link.

## What's proved
These hold for every layout, and whatever the disks contain.
- **Rules 1 and 2,** for a rebuild that runs to its end. Rule 1 leaves out a stripe that was already reported lost, and only a stripe that's missing two blocks is ever reported. The rebuild always ends, and never changes a byte that survived (`rebuild_proof.stet`).
- **Rule 3.** A failed disk holds no bytes, every byte that the rebuild reads comes from a working disk, and what it writes is the exclusive-or of the survivors (`array.stet`, `rebuild.stet`). It's given only the array, so it can't reach the text.
- A finished write of one byte reads back, and leaves the rest of its column recoverable, even with one disk missing. Parity that was consistent stays so (`writing_proof.stet`).
- No two bytes of the text share a place, and none is put where parity goes (`layout.stet`).
- A byte is called intact or rebuilt exactly when the disks hold what was typed (`ledger.stet`).
- A scrub writes only to parity, and a power cut changes nothing on the disks. Rewinding, or giving a command, never alters the moments up to the cursor.

## What's only tested
- That the controller, going a step at a time, ends where the proved rebuild does. They're compared under generated faults at generated steps.
- Choosing which bytes to write, writing a whole column at once, faults in the middle of a write, and that a scrub's new parity is right.
- Telling "wrong" from "not written", and combining bytes into characters.
- The drills, the links, and all that the page draws and says. Page tests read the disks, sums and reports back, and compare them with answers worked out by hand.

## The code
| In site/src | What it has |
|-|-|
| rules/ | The disks, the controller, the ledger of what was typed, the timeline, the drills and the links. It has no vars or views |
| session, training, sharing, keys | The page's state, and what changes it |
| narration, briefing, notation | The words |
| views/ | The drawing, with a style sheet for each file |

The page uses Stet's look, icons, menus, tabs, dialog, toasts, tooltips, shortcuts and undo, and extra/data_table for the damage report. It leaves two parts that might have fitted. The rack isn't a data_table, since it's a picture of disks whose rows mustn't be sorted or turned into cards. The text that comes back isn't a diff_view, since that compares lines and words, and here each character has a fate of its own.
