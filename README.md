# Rebuilding a Failed Disk

This web page shows apprentices at a data center how an array of disks survives a failure, and when it doesn't. You spread a short text over toy disks, break something at any step, and see which characters come back, which are lost, and which come back silently wrong.

The text is cut into *blocks* of a few bytes, which are dealt across the disks. A *stripe* is a row of blocks, one from each disk, and a *column* is the bytes at one offset of a stripe. One block of each stripe holds *parity* instead of text: each of its bytes is the exclusive-or (⊕) of the rest of its column. So any one missing byte of a column can be worked out from the others. A stripe is *consistent* if its parity matches its text, and *mismatched* if it doesn't. A *mirror* is two disks, and its copy is treated as the parity of one block.

The *controller* works on the disks one *job* at a time: a write, a rebuild, a scrub that checks the parity, a backup to the one tape, or a restore from it. You can play its steps, or drag back and forth along their *timeline*. Whenever it's idle, a *damage report* gives the reason for each character that's lost, wrong or not restored.

## Try it

You need Stet, and Node 22.15 or later. Run this, and open http://127.0.0.1:8080.

    stet run --watch

1. The page opens with "Payroll is due on Friday" on four disks. The first column holds "P" (50), "y" (79), "o" (6F) and their parity, 46.
2. Press **Fail** on Disk 2. "What comes back" now reads `Pa??oll ?? due on ??iday`.
3. Press **Rebuild**. The controller fits a new disk, reads what's left of the first column, and works out 50 ⊕ 6F ⊕ 46 = 79, which is the "y".
4. Let it play to the end. The text reads `Payroll is due on Friday` again, with "18 intact" and "6 rebuilt".

Nine drills lead on from there, and each can be demonstrated. **Help** lists the keys, and **Copy link** shares an experiment.

## The rules that must always hold

1. A stripe with consistent parity and one missing block is always rebuilt byte for byte.
2. A stripe missing two blocks is reported lost and never guessed.
3. The rebuild uses only surviving disks, without looking at the original text or the tape.
4. A restore that nothing disturbs leaves exactly the tape's bytes on the disks, with every stripe consistent, whatever state they were in.
5. Only a finished backup changes the tape. A backup uses only surviving disks, changes nothing on them, and guesses nothing.
6. Until a bit is flipped, or the power is cut between two writes to one column, no byte is silently wrong.
7. Stopping a job undoes nothing that had reached the disks, and never changes the tape.

## The other rules

### Faults and jobs
- At any step you can fail a disk, make a block unreadable, flip a bit or cut the power. That strikes at once, and replaces the rest of the timeline. A new job waits for the running one to finish.
- A bit that flips in one of the bytes of a sum starts that sum again.
- Write sends only what differs from the last text or was left unfinished. Beyond that, it doesn't put back a wrong or lost character. It skips a byte that's missing.
- A rebuild replaces failed disks, and works out what's missing. A block that's half rebuilt still counts as missing.
- A lost stripe stays lost until you restore, rewind or take new disks, but its characters on surviving disks can still be read.
- A scrub needs at least one whole stripe. It checks every column that has no gap, and rewrites parity that doesn't match.

### Stopping a job
- Stop job is offered whenever a job is running. It drops the rest of the job, and leaves the controller idle. It first finishes a column that's partly written, which keeps rule 6 and puts at most four more steps on the timeline. If that completes the job, the stop is still marked. Its mark isn't colored as a fault.
- After a stop or a power cut, Write sends whatever a write or a restore hadn't reached, and the page says that a write "was interrupted". Rebuild carries on where it was, but a scrub or a backup starts from the top.

### The tape
- New disks come with an empty tape. Back up is always offered, even for blank disks or when it's bound to fail. Restore is offered once the tape is filled, so it can't wait behind the first backup.
- A backup copies all 24 places for text in order, with the zeros that pad a short text. It replaces the tape only at its last byte, so a failure, a stop or a power cut leaves the old one.
- A backup works out a missing byte as a rebuild would, and leaves it missing. If that stripe is missing two blocks, the backup fails, and reports no stripe lost.
- A restore's first step replaces every failed disk and sets every byte to zero. Then it writes every column whole, and faults and power cuts do to it what they do to a write. One that's cut before its first step changes neither the disks, the fates nor what Write sends.
- After a restore, Write counts a byte as unfinished if it differs from the text at the backup, was unfinished then, or wasn't finished by the restore.

### The fate of a byte
The page keeps a *ledger* of what was typed, which the controller never sees. By that it gives each byte one of these *fates*, from best to worst.

| Fate | When a byte has it |
|-|-|
| Intact | It's as typed. |
| Rebuilt | It's as typed, and a rebuild was the last to put it there. |
| Restored | It's as typed, and a restore was the last to put it there. |
| Not written | It has a value from before an unfinished write. |
| Not restored | It isn't as typed, and is the tape's byte or a zero that the tape's byte has yet to replace. |
| Silently wrong | It has any other value. |
| Missing | It can't be read, and hasn't been rebuilt. |
| Lost | It can't be read, and its stripe has been reported lost. |

- A byte is no longer rebuilt or restored once a flipped bit or a job replaces it, even by a write whose parity never follows.
- Flipping a byte's own bit never makes it not written or not restored.
- Once a new byte or the tape's has reached its own disk, by a job's write or a rebuild, the values from before it are wrong if they come back. A write that's skipped hasn't reached its disk.
- A byte stays not restored, through rebuilds and later backups, until a write of it lands or finishes. But one that came back as typed, and that a later text changes, is not written until that write lands.
- Where the tape's byte is zero, a restore's first step puts it there, so the reason is never that the restore didn't reach it.
- A byte that was silently wrong when it was backed up comes back silently wrong, unless it's what the latest text has. A backup judges a byte that it works out as if a rebuild had put it there, and judges padding against zero.

### The fate of a character
- Text is stored as UTF-8, and a character fares as badly as the worst of its bytes. Bytes that don't make one character are shown as a single "�", and all zeros as "·".
- An interrupted write can leave a character of several bytes *half written*, which is silently wrong although none of its bytes is. When no write is running, a character whose worst byte is not written or not restored is half written, with two exceptions:
  - Its bytes, all together, are what the blank disks or one earlier text had there. Any text whose write began on these disks counts.
  - It's not restored, and each of its bytes is zero or what the latest restore's tape had there.
- The damage report places a half-written character at the first of its worst bytes. The picture of the disks and a backup judge each byte alone, so such a character comes back from the tape as not restored.
- Whatever the page says of a character's fate is true of the step that's shown, so its tooltip closes if playback changes that fate.

### Drills
- A drill is done once it comes to be met after a command of your own, even if a demonstration or a link did the first part. The browser remembers which are done.
- A drill that asks for a rebuild needs it to reach its end. "Go to the tape" needs only the report of a lost stripe, but also needs some text to have been written.
- None of the first seven is met once a restore has begun, even one that was cut before its first step. No drill counts a stop as a power cut.
- A half-written character doesn't help to meet "Find the write hole", "Spread the rot" or "Back up the rot". Like any wrong character, it keeps "Close the hole" from being met.

### The controls
- Undo brings back the timeline and the drill that was open. It also brings back words that a drill or a link took out of the field, unless you've typed there since.
- The keys in Help work while a drop-down list is closed, and never change its choice, though Up and Down still do. An open list and the text field keep their keys.
- All of the playhead drags, at any step, and a click on any tick goes to that step.
- For one layout and window size, the controller's buttons and the playback buttons stay put from step to step, unless a drill's card changes above them. Every reason in the damage report is shown whole, at any width.

## Limits
- A text has at most 24 bytes, and a link at most 60 commands. A link that's cut short may open as a shorter experiment, with no warning.
- Undo keeps 100 actions, and there's no Redo. A reload keeps no experiment, so only a copied link does.
- Every job believes what it reads. Once a flipped bit or a power cut has ended rule 6's promise, no scrub or restore renews it, and writing the text again can leave parity stale. A stripe that's missing a block is never labeled mismatched.
- A character shows as missing until it's rebuilt, though a real array would work it out for each read.
- A flipped bit can make a mixture of bytes that counts as half written. Its reason then speaks of an interrupted write, though there was none.
- To keep the buttons still, a report that goes away can leave blank room at the foot of a scrolled page.
- Stet's pages are experimental. This one has been tried only in Chromium, and isn't made for high contrast's forced colors.

## What's proved and what's only tested

`stet prove` proves these for every layout, about the code that the page runs. `stet prove --list-claims` gives their exact words.

- **The seven rules hold.** Rules 1 and 2 are about a rebuild that runs to its end, from the disks as the latest fault left them. A rebuild and a backup are given only the disks, so they can't reach the text. Rule 6 leaves out the moments between two writes to one column, and is about bytes, so a character can still be half written.
- **The timeline is true.** Each moment comes from the one before by just the command or step that it shows, and a fault does just the damage that it names. Each sum reads bytes that are on the disks, and what's written is a new byte or a total of that sum. Every job ends, and no step panics, short of running out of stack.
- **Each job does its work.** A write sends every byte that needs it. Once the write of one byte has finished, a read or a rebuild gives that byte, even with one disk missing, and the rest of its column's text comes back as before. A rebuild never changes a byte that survived. A scrub writes only parity, and one that nobody interrupts leaves no stripe mismatched. A backup that nobody interrupts fills the tape, unless it would have to guess.
- **The fates hide no harm.** A byte is intact, rebuilt or restored exactly when the disks hold what was typed. When no write is running, a character that's not written or not restored fits one of the two exceptions above, and one that's half written was never typed. A write that ends with no stop or power cut leaves nothing not written. Each stripe's label fits its disks, and each character's cause fits the ledger.

The proofs cover the values that the page is given to show, and not how it draws them. Apart from a job's steps, they don't rule out a crash or an endless loop. `stet test` checks the rest, which is only tested:

- Generated experiments are compared with a plain model that shares no code with the page. That covers just which bytes come back wrong and what's to blame, how long one stays not restored, what Write sends after a restore, and where each byte and its parity go.
- Other tests cover the order of a restore's steps, how long a stop waits, and where a stopped job begins again. They also cover when a scrub, a fault or a waiting job is offered, and a command is checked again each time it's carried out.
- Playback, Undo, the drills, the links, the keys and all that the page draws and says are read back and compared with answers worked out by hand. That things fit, drag and stay put is measured in Chromium, at chosen widths and steps.

## The code

`stet release` writes the site to site/dist. Its source is in site/src.

| Where | What it has |
|-|-|
| rules/ | It has the disks, the controller, the ledger, the judging of characters, the timeline, the drills and the links, with no vars or views. |
| rules/*_proof | These have the longer proofs. Rules 1 and 2 are in rebuild_proof, 4 and 5 in tape_proof, 6 in harm_proof, and the fates in fate_proof. Rule 3 is claimed in rebuild.stet, and rule 7 in timeline.stet. |
| session, training, sharing, keys | These have the page's state, and what changes it. |
| narration, briefing, notation | These have the words. |
| views/ | It has the drawing and its style sheets. |

The page uses Stet's look, icons, menus, tabs, dialog, toasts, tooltips, shortcuts and undo, and extra/data_table for the damage report. It leaves two parts that might have fitted. The disks and the tape aren't data_tables, since they're pictures whose bytes mustn't be sorted or turned into cards. The text that comes back isn't a diff_view, since that compares lines and words, and here each character has a fate of its own.
