# Rebuilding a Failed Disk

A web page for apprentices at a data center. Type a short text, spread it over toy disks by mirroring or rotating parity, and step through every read, exclusive-or and write. Then rewind, break something, and see which characters the rebuild returns, which it loses, and which come back silently wrong.

It's written in Stet, whose pages are experimental. It has been tried only in Chromium, and isn't made for high contrast's forced colors.

    stet run --watch    # serves it at http://127.0.0.1:8080 (needs Node 22.15 or later)
    stet test           # runs the tests
    stet prove          # proves the claims
    stet release        # writes the site to site/dist

## Using it
- **Write** up to 24 bytes. Change the text and write again to see parity being patched.
- **Play, step or drag** along the timeline. The controller shows its sums in binary.
- **Break something** at any step: fail a disk, cut the power, or press a block to make it unreadable or flip a bit in it. That replaces the rest of the timeline, and Undo brings it back.
- **Rebuild** replaces failed disks and recalculates what's missing. **Scrub** rewrites parity that doesn't match.
- **Back up** copies the disks' text to the one tape. **Restore** wipes the disks and writes the tape back.
- **Stop job** calls off the running job, without the harm that a power cut can do to parity.
- **Nine drills** lead from one lost disk to the write hole and the tape, and each can be demonstrated. **Copy link** shares an experiment of up to 60 commands. **Help** lists the keys.

## The rules
1. A stripe with consistent parity and one missing block is always restored byte for byte.
2. A stripe missing two blocks is reported lost and never guessed.
3. The rebuild uses only surviving disks, without looking at the original text or the tape.
4. A restore that nothing disturbs leaves exactly the tape's bytes on the disks, with every stripe consistent, whatever state they were in.
5. Only a finished backup changes the tape. A backup uses only surviving disks, changes nothing on them, and guesses nothing.
6. Until a bit is flipped, or the power is cut between two writes to one column, no byte is silently wrong.
7. Stopping a job undoes nothing that had reached the disks, and never changes the tape.

Where the brief is silent, the page decides as follows.
- A mirror is two disks, and its copy is treated as the parity of one block.
- A block that's half rebuilt still counts as missing. A missing byte takes no ordinary write.
- Write sends only what differs from the last text or was left unfinished. Beyond that, it doesn't put back a wrong or lost character.
- A bit that flips in the middle of a sum, in one of its bytes, starts the sum again.
- In a lost stripe, the characters on surviving disks can still be read. The stripe stays lost until you restore, rewind or take new disks.
- A character shows as missing until it's rebuilt, though a real array would recalculate it for each read.
- A byte that has a value from before an unfinished write is "not written" rather than wrong, unless its own bit was flipped to make it so.
- Once the new byte has reached its own disk, by a write or a rebuild, the values from before it are wrong if they come back. A write that's skipped, because its block is missing, hasn't reached it.
- A character is called rebuilt or restored until a job or a flipped bit replaces it, even by a write whose parity never follows.
- A scrub needs at least one whole stripe, and then checks every column that has no gap. A column is the bytes at one offset of a stripe, one from each disk.
- A fault strikes at once. A new job begins after the running one has finished.
- Text is stored as UTF-8, and a character of several bytes fares as badly as the worst of them. The order is intact, rebuilt, restored, not written, not restored, silently wrong, missing and lost.
- Where a character's bytes don't make one character, it's shown as a single "�". All zeros are shown as "·".
- When no write is running, a character is "not written" only if its bytes, all together, are what the blank disks or one earlier text had in those places. Any text whose write began on these disks counts, however long ago. Otherwise it's half written, which is silently wrong, and the damage report gives the place of its first unwritten byte. The rack still judges each byte alone.
- Whatever the page says of a character's fate is true of the step that's shown. So its tooltip closes if playback changes its fate.
- A half-written character doesn't help to meet "Find the write hole", "Spread the rot" or "Back up the rot". Like any wrong character, it keeps "Close the hole" from being met.
- A drill is done once it comes to be met after a command of your own, even if a demonstration or a link did the first part. One that asks for a rebuild needs it to reach its end, except that "Go to the tape" needs only the report of a lost stripe.
- The keys in Help work while a drop-down list is closed, and never change its choice. Up and Down still choose from it. An open list and the text field keep their keys.
- Undo brings back the timeline and the drill that was open. It also brings back words that a drill or a link took out of the field, unless you've typed there since.
- Undo keeps 100 actions, and there's no Redo.
- A reload keeps no experiment, so only a copied link does. The browser remembers which drills are done.
- A link that's cut short may open as a shorter experiment, with no warning.
- All of the playhead drags, at any step, and a click on any tick goes to that step.
- For one layout and window size, the controller's buttons and the playback buttons stay put from step to step, unless a drill's card changes above them. So a report that goes away can leave blank room at the foot of a scrolled page.

### The tape
- New disks come with an empty tape, and Restore is offered once it's filled, so it can't be queued behind the first backup.
- A backup copies all 24 places for text in order, padding included. A missing byte is worked out as a rebuild would, and stays missing on the disks. If its stripe is missing two blocks, the backup fails, and reports no stripe lost.
- The new copy replaces the tape only at its final byte, so a failure, a stop or a power cut leaves the old one.
- A restore's first step replaces every failed disk and sets every byte to zero. Then it writes every column whole, and faults and power cuts do to it what they do to a write.
- A byte is "restored" if it's as typed, and a restore was the last to put it there.
- It's "not restored" if it isn't as typed, and is the tape's byte or a zero that the tape's byte has yet to replace. It stays so, through rebuilds and later backups, until a write of it lands or finishes. A flipped bit never makes it so.
- When no write is running, a character is "not restored" only if each of its bytes is zero or what the latest restore's tape had there, or if together they're what one earlier text had there. Otherwise it's half written, even if a flipped bit made the mixture, and the damage report gives the place of its first byte that's not restored. The rack still judges each byte alone.
- A mixture that a flipped bit made has no reason of its own. The damage report speaks of an interrupted write, though there was none.
- A byte that was silently wrong when it was copied, or was worked out wrong, comes back silently wrong.
- After a restore, Write counts a byte as unfinished if it differs from the text at the backup, was unfinished then, or wasn't finished by the restore. It puts back no other wrong byte.
- None of the first seven drills is met once a restore has begun.

The ticket for the tape was silent on these, and the owner has since confirmed them.
- Back up is always offered, even for blank disks or when it's bound to fail.
- A byte that the restore brought back as typed, and that a later text changes, is "not written" until that write lands. The restore isn't blamed for it.
- A byte that's worked out is judged as if a rebuild had put it there, and padding is judged against zero. A wrong copy that happens to be what the latest text has is "restored".
- A backup judges each byte alone, so a half-written character comes back "not restored".
- Where the tape's byte is zero, the restore's first step has put it there, so the reason is never that the restore didn't reach it.
- Once the tape's byte has reached its disk, the zero before it is wrong if a rebuild brings it back.
- A restore that's cut before its first step changes neither the disks, the fates nor what Write sends, but has begun as far as the drills go.
- "Go to the tape" needs some text to have been written.

### Stopping a job
- Stop job is offered whenever a job is running. It drops the rest of the job, and leaves the controller idle.
- A stop first finishes a column that's partly written, since stale parity with no power cut would break rule 6. That's at most four more steps, and they're on the timeline before the stop. If it was the job's last column, the job is complete, and the stop is still marked.
- What a stopped write or restore hadn't reached is "not written" or "not restored", as after a power cut, and Write sends it. A character of several bytes can be left half written.
- A stopped rebuild leaves the rest missing, and Rebuild carries on from there. A stopped scrub or backup starts from the top next time.
- No drill counts a stop as a power cut, and its mark on the timeline isn't colored as a fault.
- The verdict and the damage report say that a write "was interrupted", whichever did it. Every reason is shown whole, at any width.

## What's proved
These hold for every layout, of the same code that the page runs. Each moment of a timeline is proved to come from the one before by just the command or step that it shows (`timeline.stet`).

Every job believes what it reads from the disks or the tape, whether or not that's what was typed. Only rule 6 promises that no byte is silently wrong. That promise ends when a bit is flipped, or the power is cut between two writes to one column, and a later scrub or restore doesn't renew it.

**The rebuild** (`rebuild_proof.stet`, and `Timeline.give`)
- **Rules 1 and 2,** whatever the disks contain, for a rebuild that runs to its end. If a fault strikes on the way, they hold of the disks as that fault left them. A rebuild never changes a byte that survived.
- A missing byte is only ever filled with the exclusive-or of its column, and never in a stripe that's missing two blocks. Only such a stripe is ever lost. The one other way to fill a gap is a restore, which wipes every disk.
- **Rule 3.** A failed disk holds no bytes, and every byte that the rebuild reads comes from a working disk (`rebuild.stet`). It's given only the array, so it can't reach the text or the tape.
- An idle controller accepts a rebuild exactly when a disk has failed, or a block is missing from a stripe that isn't yet reported lost. Every job ends, and no step panics, short of running out of stack.

**The tape** (`tape_proof.stet`, `backup.stet`, `controller_proof.stet`)
- **Rule 4,** with every disk working at the end.
- **Rule 5.** The tape changes only at the step that copies a backup's 24th byte, whatever faults, stops and power cuts there are. No step of a backup changes the disks, and every byte that it reads comes from a working one. Each byte that it copies is on its disk just then, or is the exclusive-or of its column in a stripe that's missing no other block. It's given only the array, so it can't reach the text.
- A backup that nobody interrupts fills the tape with all 24 bytes, unless one of them could only be guessed. Then it leaves the old tape.
- A restore that has ended leaves no character half written, unless a bit has flipped, a job has been interrupted or a write has begun since it started.
- An idle controller always accepts a backup, and accepts a restore exactly when the tape is filled.

**Stopping** (`Timeline.give`, `Lab.obey`)
- A stop is accepted exactly when a job is running. It ends the timeline, with the controller idle.
- If it's asked for between two writes to one column, that column is finished first. Otherwise it takes effect at once.
- **Rule 7.** The disks stay as the last step before the stop left them, and the tape as it was when the stop was asked for.

**The harm** (`harm_proof.stet`)
- **Rule 6.** Until a bit is flipped, or the power is cut between two writes to one column, no byte is silently wrong and no stripe is mismatched. That holds through any number of writes, rebuilds, scrubs, backups, restores, failed disks, bad blocks, stops and other power cuts, at any steps. It leaves out the moments between two writes to one column.
- That rule is about bytes. A stop or any power cut can still leave a character of several bytes half written, which is silently wrong. While the rule holds, no other character is.

**Writes and scrubs** (`writing.stet`, `writing_proof.stet`, `scrub.stet`, `timeline_proof.stet`)
- An idle controller accepts any text but the one that it has already written in full.
- A write asks for each byte that differs from the last text or whose last write never finished, with the text's own value, and for no others but padding. Once it has ended with no power cut or stop, no character is "not written". Nor is any "not restored" or half written, until the next restore.
- Writing a whole column leaves the new bytes with parity that matches, whatever values were there. A missing byte stays missing.
- After a finished write of one byte, a read or a rebuild gives the new byte, even with one disk missing. The rest of the column's text comes back as it would have before. Parity that was consistent stays so, but parity that a power cut left stale can stay stale, even when the write is sent again.
- A scrub writes only to parity, only where it's wrong, and what it writes is the exclusive-or of the text beside it. One that nobody interrupts leaves every whole stripe consistent. A stripe that's missing a block can keep its stale parity, and is never labeled mismatched.

**The steps** (`work.stet`, `controller.stet`)
- Every read and exclusive-or of a sum is taken once and in order, before anything is written, and the bytes that it reads are on the disks at that moment. A fault may start the sum again.
- Each byte that's written is a new one or the sum's result. In a scrub it's a total along the way, since the sum goes on to compare that with the old parity.

**What the apprentice is told** (`ledger.stet`, `unwritten_proof.stet`, `tape_proof.stet`, `health.stet`, `lab.stet`)
- A byte is intact, rebuilt or restored exactly when the disks hold what was typed. It's rebuilt or restored only if that job was the last thing to put it there.
- A byte that's gone is lost if its stripe was reported, and otherwise missing.
- Any other byte is wrong, with two exceptions. It's "not restored" if a restore left it and it wasn't wrong when it was copied. It's "not written" if it's from before an unfinished write that hasn't reached its disk. Neither applies if a flipped bit made it so.
- A byte that's called "not restored" is a zero, or just what the tape had for it at the latest restore. None is called that before a restore's first step.
- A byte that has reached its disk is never again called "not written", unless a later text changes it.
- When no write is running, a character that's called "not written" holds just what an earlier text or the blank disks had there. One that's called "not restored" holds that too, or else only zeros and the bytes that the tape had at the latest restore.
- A character that's called half written has several bytes, and no text so far has had them in those places. If one of them is "not restored", they aren't all zeros and that tape's bytes.
- Every byte belongs to one character, which fares as the worst of its bytes unless it's half written. Each stripe's label fits what its disks hold.
- After a rebuild that runs to its end, a stripe is labeled lost exactly if it was missing two blocks, and a character exactly if a byte of it was missing there. No character is still called missing.

**The rest**
- No two bytes of the text share a place, and none is put where parity goes (`layout.stet`).
- A fault does just the damage that it names, and a power cut changes nothing on the disks. Rewinding, or giving a command, never alters the moments up to the cursor.

The proofs cover the values that the page is given to show, and not how it draws them. Apart from a job's steps, they don't rule out a crash or an endless loop, either in the code or in the helpers that the claims use.

## What's only tested
- Just which bytes come back wrong after a torn write or a flipped bit, how long one stays "not restored", which bytes Write sends after a restore, and when a column is written whole rather than patched. Generated experiments are compared with a plain model that shares no code with the page (`model.tests`).
- Where each job begins again after a stop, and that a stop waits for at most four steps.
- That a restore takes just the steps of a write, in the same order.
- That parity rotates, and the order in which the text is dealt out.
- Which commands are offered, apart from a stop, and a write, a rebuild, a backup or a restore while the controller is idle. That a command is valid when it's carried out is also checked at run time, as are the indexes that aren't proved in range.
- What a character that isn't as typed is shown as, and the cause that the damage report gives. What decides that cause is proved: the ledger's record of flipped bits and of what was copied, and which characters are half written.
- Playback, Undo, the drills, the links, and all that the page draws and says. Page tests read the disks, sums and reports back, and compare them with answers worked out by hand. That the longest reason and the controller's buttons fit is measured in Chromium, at eight widths from 320 to 1366 pixels.
- That a tooltip never outlasts the fate that it gives, that the keys work in every kind of control, that the playhead drags, and that no step moves a button. The last two are measured in Chromium, at chosen widths and steps.

## The code
| In site/src | What it has |
|-|-|
| rules/ | The disks, the tape, the controller, the ledger of what was typed, the timeline, the drills and the links. It has no vars or views, and the longer proofs are in its `_proof` files |
| session, training, sharing, keys | The page's state, and what changes it |
| narration, briefing, notation | The words |
| views/ | The drawing, with a style sheet for each file |

The page uses Stet's look, icons, menus, tabs, dialog, toasts, tooltips, shortcuts and undo, and extra/data_table for the damage report. It leaves two parts that might have fitted. The rack and the tape aren't data_tables, since they're pictures whose bytes mustn't be sorted or turned into cards. The text that comes back isn't a diff_view, since that compares lines and words, and here each character has a fate of its own.
