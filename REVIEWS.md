# Reviews

## 2027-01-08, at 83edfaf

Everything was tried on the built program, through a terminal. These showed no bug:
- The ticket's seven cases, and 1,062 generated repairs on machines with `spoiled by` lines and
  fluids. A separate model followed each draft and checked its order list, and agreed with all 60
  refusals.
- 300,000 lines of shuffled words, with no panic. A draft for 3,000 nested spoiled parts took 0.2 s.
- Pasting, undoing a draft, control characters, CR LF, signals, another program's write, a procedure
  behind a symbolic link, and instructions that are linked to an existing input.

The bugs came from about 200 sentences written by hand, and from odd names in the generated machines.

### Bugs, worst first

Each uses examples/gearbox.parts unless it says otherwise, and each quoted sentence is a line. "Opened"
means after "Remove the drain plug.", "Remove the cover screws and the cover." and "Remove the circlip
and the output gear." Unless a flag is mentioned there's none, and Ctrl-D, Ctrl-P and Enter write the
instructions.

1. **"One" before some listed names moves a different part.** The parts file is:

       part: drain plug
         quantity: 2
       part: through bolt
         quantity: 4

   - Input: "Inspect the drain plugs.", "Replace one through bolt."
   - Right: one through bolt is renewed and ordered, as happens if it's called "tie bolt" (NOTES.md,
     rules 6 and 8).
   - Seen: a drain plug is removed, discarded and renewed, and the order list is "1 drain plug". It's
     the same for "supply pipe", "butterfly valve", "back plate" and "first stage bearing". As a first
     line, "Remove one through bolt." is flagged with "Say which part to remove."

2. **A new part after "using" isn't fitted or ordered.**
   - Input: "Remove the cover screws and the cover.", "Refit the cover using new cover screws."
   - Right: four screws are ordered, or the step is flagged (rule 6).
   - Seen: only the cover moves. The draft adds "Refit the four cover screws", which are the old ones,
     and nothing is ordered. "Refit the cover using a new gasket." and "Refit the drain plug using a
     new sealing washer." also finish with nothing to order. The last is flagged if it says "with".

3. **"The other" and "the remaining" replace or discard the piece that's already off.**
   - Input, opened: "Remove one bearing and discard it.", "Replace the other bearing."
   - Right: both old bearings go in the bin and two are ordered, or the step is flagged (rule 8).
   - Seen: the second line only fits a new bearing in the empty place. The other old one stays on, and
     one is ordered, so the mechanic ends up a bearing short. "Remove one bearing.", "Discard the other
     bearing." bins the one on the bench, and the draft then fits only one. "Remove one cover screw.",
     "Replace the remaining cover screws." orders one screw, and not three.

4. **A list loses the parts after an aside.**
   - Input, opened: "Discard the seal and, if they are pitted, the bearings."
   - Right: the bearings are discarded and ordered, as with "if pitted", or the step is flagged (rule 8).
   - Seen: only the seal moves, and no bearing is ordered. The second part is also lost in "Remove the
     seal and, using a puller, the bearings.", "Remove the seal and, where fitted, the gasket.",
     "Remove the seal, item 12, and the gasket, item 13.", "Discard the seal [12] and the bearings
     [13]." and `Discard the seal and the **bearings**.`

5. **Putting a part in a tray or a vice fits it to the machine.**
   - Input: "Remove the cover screws.", "Remove the cover.", "Mount the cover in a vice."
   - Right: the cover stays off and the draft refits it, or the step is flagged (rules 3 and 5).
   - Seen: the cover counts as fitted, and the whole draft is "Refit the four cover screws". It's the
     same with "Slide the cover onto a pallet." After "Remove the cover screws and put them back in the
     tray.", Ctrl-D says "Nothing is off the machine", and the instructions finish with no refitting.

6. **Some prohibitions are carried out.**
   - Input, opened: "It is not recommended to replace the bearings."
   - Right: nothing moves (rule 9), as with "It is not necessary to …".
   - Seen: both bearings are renewed and ordered. So they are after "It is not required to replace the
     bearings." and "Rather than replace the bearings, clean them." They come off after "You are not
     allowed to remove the bearings.", "It is forbidden to …", "It is unnecessary to …", "At no time
     remove …", "Do not use a 3 in. puller to remove …" and `Do **not** remove the bearings.`

7. **A discard is dropped once something untracked has been named.**
   - Input, opened, on one line: "Remove the key. Remove any burrs from it. Discard it if it is worn."
   - Right: the key is discarded and ordered, or the step is flagged (rule 8). "It" has just meant the
     key, and can't mean the burrs.
   - Seen: "No part moves." The draft says "Refit the key.", and none is ordered.

### For the owner to decide

README.md or NOTES.md allows each of these, but each was seen, with no flag, and could hurt a user.
- **A spoiled piece can outlast a draft.** In the ticket's case 5, "Replace one bearing.", "Remove the
  new bearing." gives a draft that leaves the old, spoiled bearing on. That follows the ticket's
  "come off first", but goes against its "No spoiled piece is on the machine at the end of a draft".
- **Instructions can finish with a spoiled piece on.** That includes a drafted repair, if a later
  section takes the drain plug out and refits it.
- **Reopening orders things twice.** If I've closed the cover over its old gasket, renewed the washer
  and refilled, the draft does it all again: two washers and 3.6 L of oil.
- **"All" may not be all.** "Remove one cover screw.", "Replace all the cover screws." orders one.
- **Slackening counts as removing.** "Unscrew the cover screws slightly, but do not remove them.",
  "Lift off the cover." passes. So do "Partially unscrew …" and "… by two turns".
- **Other words for a renewal order nothing:** "Change the seal.", "Swap the seal for a new one.",
  "The seal must be discarded." After "Remove the key.", "Put in a new key." the draft refits the old one.
- **Some removals move nothing:** "Pull the bearings." and "Repeat for the gasket."
- **Some text that's no step is carried out:** the bullets under a line "Do not:", a line that starts
  with `Note 1:` or `**Warning:**`, "See section 4 for how to replace the bearings." and "To avoid the
  need to remove the seal, …". "Remove the cover back plate." takes the cover off.
- **The gearbox can finish dry, or with the wrong amount.** "Fill a jug with oil." fills it. "Fill with
  oil (3 L)." and "Fill with oil and add 1 L more." order 1.8 L.
- **The instructions can take the procedure's place,** if one path is a symbolic link to the other and
  neither file exists yet. No text was lost, since the next save reports the clash.
