# Reviews

## 2027-01-09, of commit 208735b
**No bug found.**

### What I tried
- 600 random experiments on all four layouts, with faults, stops and power cuts in the middle of jobs, and texts with emoji and zero bytes. Each came back from its link the same at every moment, rule 6 held, no stop waited more than four steps, and no wrong character was blamed on a rebuild that hadn't put it there.
- The built page in Chromium, with 2,240 random actions. At 560 of them it showed just what a fresh copy of its link did.
- All nine demonstrations, double clicks, Undo through drills and layouts, and the keys in Help, in menus, on the slider and on a button that had just been disabled.
- Odd text: a byte order mark, combining marks, Hebrew, joined emoji, markup, only spaces, and 25 bytes.
- Damaged links, huge numbers in links, and a link of 60 commands and 3,665 steps, which opens in half a second.
- Drills done in two tabs at once, and a damaged record of them.
- The damage report and the controller's buttons, at widths from 280 to 1,400 pixels. Nothing was cut off.

### For the owner to decide
None of these is counted as a bug, since README.md gives a rule for each but the last. Each begins on "Parity, 4 disks" with "Payroll is due on Friday" written. "The torn write" is "Payroll is due on Monday", with the power cut after five steps.

1. **Should Stop job take more steps than are shown?** The ticket says that it ends the job "at the step that's shown". Press New disks, and stop after three steps, when only the "P" is written. Three more steps are taken, and it reads "P·y·o". Half the steps of that write are like this. Stopping at once would leave stale parity, against rule 6.
2. **Should Restore wait for a running backup?** Back up, flip the bit in the P, and back up again. After three steps the tape still shows the good text, so press Restore. The backup is finished first, with no warning, and replaces that tape. The restore brings back "Rayroll". Undo gets the good tape back, and Stop job before Restore avoids it.
3. **Should writing again mend a torn write?** After the torn write, press Write. The verdict is "Every character is on the disks, just as it was typed", though the rack still marks Stripe 4 mismatched. Fail Disk 4 and rebuild, and it reads "Mondjy".
4. **Should a scrub say what it skipped?** After the torn write, make Disk 4's block of Stripe 4 unreadable, and scrub. It ends on "Zero means that the parity matches", and no stripe is marked mismatched. It never checked Stripe 4, and a rebuild gives "Mridjy".
5. **Should a stop be able to leave a character silently wrong?** Write "é", then write "ж" and stop after five steps. It reads "Щ", which is silently wrong, with no fault or power cut. The ticket's new message seems to expect this, but Help doesn't mention it.
6. **Should Undo's limit be stated?** It keeps 100 actions. After 102 backups, the first two can't be undone.

## 2027-01-09, second review, of commit 1062d2e
**Two small bugs, both in the page's controls.** I found no fault in what the disks, the tape or the damage report hold.

### Bugs
1. **A character's tooltip goes on giving its old fate, even "Intact" for one that's silently wrong.**
   - Input: open "Spread the rot", press Show me, and within a second rest the mouse on the P in "What comes back". Let it play to the end.
   - Right answer: "Silently wrong, on Disk 1 in Stripe 1", or no tooltip. Telling which characters come back wrong is what the page is for.
   - What it did: the tile turns into a red R, and the tooltip still says "Intact, on Disk 1 in Stripe 1" at the last step. Moving the mouse within the tile doesn't mend it, though leaving and coming back does.
   - It needs no quick hand: fail Disk 1, press Rebuild, and rest the mouse on the first "?". The tooltip still says "Missing" when the verdict is "Every character came back".
2. **At the end of the timeline, the right half of the playhead can't be dragged with a mouse.**
   - Input: open the page at 1366 or 1920 pixels wide. Press on the white playhead, just right of its middle, and drag 200 pixels to the left.
   - Right answer: it rewinds, as it does from the left half. README.md says to drag along the timeline, and the hint for "Race the rebuild" asks for this very drag. The playhead rests there after every job.
   - What it did: nothing, and it stays at "Step 49 of 49". A click on the middle of the first or the last tick does nothing either. Dragging by touch works.

### What I tried
All of it was on the site that `stet release` writes, served from a subfolder, in Chromium.
- 400 random experiments on all four layouts, judged only from what's drawn, by sums of my own. Rules 1, 2, 4, 5 and 7 held. At 11,615 moments, the stripes' labels, the tiles, the binary sums and the slider agreed with the rack.
- Mouse and touch on the timeline and the blocks' menus, tooltips during playback, and whether buttons stay still from step to step.
- The keys with the focus on a drop-down list or a drill, with Caps Lock, and held down. Typing in the middle of the text, and by an input method.
- Blocked storage, Copy link over plain HTTP, a link cut short at every length, and sorting the damage report.
- Dark mode, forced colors, and a phone held either way.

### For the owner to decide
The first review's six questions are still open. Each of these begins on the page as it opens.

1. **Should the keys work after a drop-down list has been used?** The list keeps the focus, and takes them. Choose "Parity, 3 disks", and press P to pause the write: it starts over on four disks. The arrow keys also replace the experiment, though Undo brings it back. After choosing a speed, P, C and X do nothing. Lists usually act so, but Help gives the keys with no exception.
2. **Should "Go to the tape" need its rebuild to end?** Open it, back up, fail Disks 1 and 2, rebuild, stop after three steps, and restore. The drill is done. That fits the tape's ticket, but README.md says that a drill that asks for a rebuild needs it to reach its end.
3. **Should the buttons stay still during a scrub of five disks?** At its first step they drop about 40 pixels, and Scrub lands where Cut power was. A click that was aimed at Cut power then finishes the scrub, and starts another.
4. **Should the page work in high contrast?** With forced colors, the timeline has no ticks or playhead, and a wrong byte on the rack looks like any other. In the light theme, the open drill's name is white on pale blue.
5. **Should a link that's cut short say so?** Of 151 ways to cut one link, 53 opened with no warning, on fewer commands or a shorter text. One that had lost its final "-0.rebuild" opened at step 57, though it names step 107.
6. **Should a character that's half written over a restored one be silently wrong?** Write "é", back up, write "ж", restore, press Write, and stop after five steps. It reads "Щ", which nobody typed, and the reason is "Not restored: the tape doesn't have it". Without the restore, the same "Щ" is silently wrong.
7. **Should the verdict mention what a restore puts past the end of the text?** Back up, write "Payroll", and restore. The disks hold the whole Friday text again, but "What comes back" shows only "Payroll", and says "Every character came back".
8. **Should "Lose a disk" say that a mirror doesn't count?** Choose the mirror, fail Disk 1, and rebuild. Every character comes back, as the task asks, but the drill isn't met and nothing says why.
9. **Should scrolling on a phone pause the job?** It does if the finger starts on a block, and the rack lies between Write and the controller.
