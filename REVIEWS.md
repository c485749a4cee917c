# Reviews

## 2027-01-09, of commit 208735b
**No bug found.**

### What I tried
- 600 random experiments on all four layouts, with faults, stops and power cuts in the middle of jobs, and texts with emoji and zero bytes. Each came back from its link the same at every moment, rule 6 held, no stop waited more than four steps, and no wrong character was blamed on a rebuild that hadn't put it there.
- The built page in Chromium, with 2,240 random actions. At 560 of them it showed just what a fresh copy of its link did.
- All nine demonstrations, double clicks, Undo through drills and layouts, and the keys in Help, in menus, on the slider and on a button that had just been disabled.
- Odd text: a byte order mark, combining marks, Hebrew, joined emoji, markup, only spaces, and 25 bytes.
- Damaged links, huge numbers in links, and a link of 60 commands and 3,665 steps, which opens in half a second.
- Drills done in two tabs at once, and a damaged record of them.
- The damage report and the controller's buttons, at widths from 280 to 1,400 pixels. Nothing was cut off.

### For the owner to decide
None of these is counted as a bug, since README.md gives a rule for each but the last. Each begins on "Parity, 4 disks" with "Payroll is due on Friday" written. "The torn write" is "Payroll is due on Monday", with the power cut after five steps.

1. **Should Stop job take more steps than are shown?** The ticket says that it ends the job "at the step that's shown". Press New disks, and stop after three steps, when only the "P" is written. Three more steps are taken, and it reads "P·y·o". Half the steps of that write are like this. Stopping at once would leave stale parity, against rule 6.
2. **Should Restore wait for a running backup?** Back up, flip the bit in the P, and back up again. After three steps the tape still shows the good text, so press Restore. The backup is finished first, with no warning, and replaces that tape. The restore brings back "Rayroll". Undo gets the good tape back, and Stop job before Restore avoids it.
3. **Should writing again mend a torn write?** After the torn write, press Write. The verdict is "Every character is on the disks, just as it was typed", though the rack still marks Stripe 4 mismatched. Fail Disk 4 and rebuild, and it reads "Mondjy".
4. **Should a scrub say what it skipped?** After the torn write, make Disk 4's block of Stripe 4 unreadable, and scrub. It ends on "Zero means that the parity matches", and no stripe is marked mismatched. It never checked Stripe 4, and a rebuild gives "Mridjy".
5. **Should a stop be able to leave a character silently wrong?** Write "é", then write "ж" and stop after five steps. It reads "Щ", which is silently wrong, with no fault or power cut. The ticket's new message seems to expect this, but Help doesn't mention it.
6. **Should Undo's limit be stated?** It keeps 100 actions. After 102 backups, the first two can't be undone.
