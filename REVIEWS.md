# Reviews

## 2027-01-08, at 83edfaf

Everything was tried on the built program, through a terminal. These showed no bug:
- The ticket's seven cases, and 1,062 generated repairs on machines with `spoiled by` lines and
  fluids. A separate model followed each draft and checked its order list, and agreed with all 60
  refusals.
- 300,000 lines of shuffled words, with no panic. A draft for 3,000 nested spoiled parts took 0.2 s.
- Pasting, undoing a draft, control characters, CR LF, signals, another program's write, a procedure
  behind a symbolic link, and instructions that are linked to an existing input.

The bugs came from about 200 sentences written by hand, and from odd names in the generated machines.

### Bugs, worst first

Each uses examples/gearbox.parts unless it says otherwise, and each quoted sentence is a line. "Opened"
means after "Remove the drain plug.", "Remove the cover screws and the cover." and "Remove the circlip
and the output gear." Unless a flag is mentioned there's none, and Ctrl-D, Ctrl-P and Enter write the
instructions.

1. **"One" before some listed names moves a different part.** The parts file is:

       part: drain plug
         quantity: 2
       part: through bolt
         quantity: 4

   - Input: "Inspect the drain plugs.", "Replace one through bolt."
   - Right: one through bolt is renewed and ordered, as happens if it's called "tie bolt" (NOTES.md,
     rules 6 and 8).
   - Seen: a drain plug is removed, discarded and renewed, and the order list is "1 drain plug". It's
     the same for "supply pipe", "butterfly valve", "back plate" and "first stage bearing". As a first
     line, "Remove one through bolt." is flagged with "Say which part to remove."

2. **A new part after "using" isn't fitted or ordered.**
   - Input: "Remove the cover screws and the cover.", "Refit the cover using new cover screws."
   - Right: four screws are ordered, or the step is flagged (rule 6).
   - Seen: only the cover moves. The draft adds "Refit the four cover screws", which are the old ones,
     and nothing is ordered. "Refit the cover using a new gasket." and "Refit the drain plug using a
     new sealing washer." also finish with nothing to order. The last is flagged if it says "with".

3. **"The other" and "the remaining" replace or discard the piece that's already off.**
   - Input, opened: "Remove one bearing and discard it.", "Replace the other bearing."
   - Right: both old bearings go in the bin and two are ordered, or the step is flagged (rule 8).
   - Seen: the second line only fits a new bearing in the empty place. The other old one stays on, and
     one is ordered, so the mechanic ends up a bearing short. "Remove one bearing.", "Discard the other
     bearing." bins the one on the bench, and the draft then fits only one. "Remove one cover screw.",
     "Replace the remaining cover screws." orders one screw, and not three.

4. **A list loses the parts after an aside.**
   - Input, opened: "Discard the seal and, if they are pitted, the bearings."
   - Right: the bearings are discarded and ordered, as with "if pitted", or the step is flagged (rule 8).
   - Seen: only the seal moves, and no bearing is ordered. The second part is also lost in "Remove the
     seal and, using a puller, the bearings.", "Remove the seal and, where fitted, the gasket.",
     "Remove the seal, item 12, and the gasket, item 13.", "Discard the seal [12] and the bearings
     [13]." and `Discard the seal and the **bearings**.`

5. **Putting a part in a tray or a vice fits it to the machine.**
   - Input: "Remove the cover screws.", "Remove the cover.", "Mount the cover in a vice."
   - Right: the cover stays off and the draft refits it, or the step is flagged (rules 3 and 5).
   - Seen: the cover counts as fitted, and the whole draft is "Refit the four cover screws". It's the
     same with "Slide the cover onto a pallet." After "Remove the cover screws and put them back in the
     tray.", Ctrl-D says "Nothing is off the machine", and the instructions finish with no refitting.

6. **Some prohibitions are carried out.**
   - Input, opened: "It is not recommended to replace the bearings."
   - Right: nothing moves (rule 9), as with "It is not necessary to …".
   - Seen: both bearings are renewed and ordered. So they are after "It is not required to replace the
     bearings." and "Rather than replace the bearings, clean them." They come off after "You are not
     allowed to remove the bearings.", "It is forbidden to …", "It is unnecessary to …", "At no time
     remove …", "Do not use a 3 in. puller to remove …" and `Do **not** remove the bearings.`

7. **A discard is dropped once something untracked has been named.**
   - Input, opened, on one line: "Remove the key. Remove any burrs from it. Discard it if it is worn."
   - Right: the key is discarded and ordered, or the step is flagged (rule 8). "It" has just meant the
     key, and can't mean the burrs.
   - Seen: "No part moves." The draft says "Refit the key.", and none is ordered.

### For the owner to decide

README.md or NOTES.md allows each of these, but each was seen, with no flag, and could hurt a user.
- **A spoiled piece can outlast a draft.** In the ticket's case 5, "Replace one bearing.", "Remove the
  new bearing." gives a draft that leaves the old, spoiled bearing on. That follows the ticket's
  "come off first", but goes against its "No spoiled piece is on the machine at the end of a draft".
- **Instructions can finish with a spoiled piece on.** That includes a drafted repair, if a later
  section takes the drain plug out and refits it.
- **Reopening orders things twice.** If I've closed the cover over its old gasket, renewed the washer
  and refilled, the draft does it all again: two washers and 3.6 L of oil.
- **"All" may not be all.** "Remove one cover screw.", "Replace all the cover screws." orders one.
- **Slackening counts as removing.** "Unscrew the cover screws slightly, but do not remove them.",
  "Lift off the cover." passes. So do "Partially unscrew …" and "… by two turns".
- **Other words for a renewal order nothing:** "Change the seal.", "Swap the seal for a new one.",
  "The seal must be discarded." After "Remove the key.", "Put in a new key." the draft refits the old one.
- **Some removals move nothing:** "Pull the bearings." and "Repeat for the gasket."
- **Some text that's no step is carried out:** the bullets under a line "Do not:", a line that starts
  with `Note 1:` or `**Warning:**`, "See section 4 for how to replace the bearings." and "To avoid the
  need to remove the seal, …". "Remove the cover back plate." takes the cover off.
- **The gearbox can finish dry, or with the wrong amount.** "Fill a jug with oil." fills it. "Fill with
  oil (3 L)." and "Fill with oil and add 1 L more." order 1.8 L.
- **The instructions can take the procedure's place,** if one path is a symbolic link to the other and
  neither file exists yet. No text was lost, since the next save reports the clash.

## 2027-01-09, at 0fc6c74

This one looked where the first didn't. Every bug below was seen in the built program, through a
terminal. These showed no bug:
- Windows from 1×1 to 300×100, and 12 runs of 500 random keys with resizing, accents and emoji.
- Speed. A key takes about 0.05 s in a procedure of 5,000 lines, or in one line of 50 KB.
- Ctrl-C and a closed terminal just after typing, a missing folder, a file that isn't UTF-8, file
  permissions, and instructions that are a folder or a hard link to the procedure.

The bugs came from about 400 sentences written by hand, and from about 100 part names in 34 sentences
each. Those were first run through a scratch caller of the reader.

### Bugs, worst first

The files, "opened" and the keys are as in the first review. There's no flag unless one is mentioned.

1. **"It" skips the part that its own sentence names, and moves an earlier one.**
   - Input: "Remove the drain plug.", "If the sealing washer is crushed, replace it."
   - Right: the washer is renewed and ordered, and the draft refits the plug, or the step is flagged
     (NOTES.md, rules 5, 6 and 8).
   - Seen: the plug is binned and a new one fitted. The order list is "1 drain plug", Ctrl-D says
     "Nothing is off the machine", and the instructions finish with no step that puts a plug back.
   - Opened, after "Remove the key.", a key is ordered and no seal for "If the seal is worn, replace
     it.", "Look at the seal and replace it if worn." and "Check that the seal is sound, and replace it
     if not." So it is for the one line "Remove the key, but do not reuse the seal, replace it."

2. **Steps that say "after you" or "but first" can spill the oil.** This uses oiled-gearbox.parts.
   - Input: "Remove the drain plug after you remove the cover screws."
   - Right: it's flagged, since the screws come out while the oil is in (rules 8 and 12).
   - Seen: only the plug moves. The instructions finish with the spill, never refit the screws, and
     then fill the gearbox. "Remove the drain plug, but first remove the cover screws." moves both,
     plug first, and finishes too. The sound "Remove the cover screws after you remove the drain
     plug." is flagged for a spill.

3. **Talk of refitting later counts as refitting now.**
   - Input: "Remove the cover screws and mark them in order to refit them in the same holes."
   - Right: the screws are on the bench and the draft refits them, or the step is flagged (rule 5).
   - Seen: "Nothing is off the machine", and the instructions finish with that one step. Opened, with
     "Remove the bearings and mark them in order to refit them in the same places.", the draft puts the
     gear and the cover on with no step for the bearings (rule 3). The part is also left out of the draft
     after "Remove the key, and note how to refit it." and "Remove the seal, and remember to fit a new one
     on reassembly."

4. **A command after "Make sure you" is ignored.**
   - Input: "Remove the cover screws and the cover.", "Make sure you replace the seal."
   - Right: the seal is renewed and ordered, or the step is flagged (rules 6 and 8).
   - Seen: the order list is "None." Opened, "Remove the key and make sure you discard it." gives a
     draft that says "Refit the key." (rule 4). "Make sure you remove the cover screws." moves nothing,
     even with the oil in, though "Make sure to remove …" takes them off.

5. **"Then the other" is dropped.**
   - Input, opened: "Replace one bearing, then the other."
   - Right: two bearings are ordered, or the step is flagged, as with "then the rest" (rule 8).
   - Seen: one is ordered. "Replace two cover screws, then the other two." orders two, and "Remove one
     bearing and then the other one. Discard them." gives a draft that fits only one. Unlike the first
     review's bug 3, the second half does nothing at all.

6. **Some commands reach through a fitted part.**
   - Input, with nothing removed: "Pry open the cover."
   - Right: it's flagged, as "Pry the cover open." is (rule 2).
   - Seen: "No part moves.", and the instructions finish. So they do for "Pry loose the seal.", "Take
     apart the bearing.", "Cut through the seal.", "Please heat the bearing.", "Be sure to heat the
     bearing." and "You must heat the bearing."

7. **A step's number can hide the step.**
   - Input: "Remove the cover screws and the cover.", "4.Replace the seal."
   - Right: the seal is ordered, as it is with a space after "4.", or the step is flagged (rule 8).
   - Seen: the order list is "None." With nothing removed, "4.1 Heat the bearing." and "Step 4 Heat the
     bearing." finish, though "1. Heat the bearing." is flagged (rule 2). Such numbers also stay in the
     finished steps, as in "1. 4.1 Heat the bearing.", where README.md says that they're dropped.

8. **A listed name that starts with a verb, or with a word in "ly", gets a false flag.** The parts are
   `cover`, `mount`, `drive shaft` and `supply hose`.
   - Input: "Do not remove the cover, mount or drive shaft."
   - Right: no flag (rule 9).
   - Seen: "Say which part to mount." "Leave the cover and drive shaft in place." gets "The parts file
     has nothing called “shaft”", and "Remove supply hose." the same about "hose". Each stops drafting
     and finishing until it's reworded.

### For the owner to decide

README.md or NOTES.md allows each of these, but each was seen, with no flag, and could hurt a user.
- **"Them" forgets the sentence before last.** Opened, "Remove the key.", "Remove the seal.", "Discard
  them." bins only the seal, and the draft refits the key.
- **A singular is one, even with "each".** Opened, "Replace the bearing on each side." orders one. After
  "Remove the bearings.", so does "Fit a new bearing in each bore.", and the draft refits an old one too.
- **Only "removing" is checked after "after".** With the plug back and the filler off, "Fill with oil
  after refitting the filler plug." passes. So does "Half fill the gearbox with oil.", as a full filling.
- **A second job in one file gets no draft.** If the first job has a Reassembly section and the second
  has parts off, Ctrl-D says "The reassembly is up to date." Finishing is refused.
- **A step that starts "#1" is a heading,** so "#1 Replace the seal." is neither checked nor ordered.
- **A quoted remark is a step.** "> Note: Replace the sealing washer only if it leaks." orders one.
  That's how remarks are written in the finished instructions, so it matters if I copy from those.
- **Ctrl-Y pastes only the last cut.** Ctrl-K twice, to move a line with its break, pastes just the
  break, and the file is saved without the line. Undo brings it back.
- **Unsaved text goes with the terminal.** If another program has changed the procedure and I close
  the window, my text is printed to a terminal that's gone, and is in no file (rule 7).
