# Notes

## Rules that must always hold
1. No piece appears or vanishes. For each part, the numbers fitted, on the bench and discarded add
   up to the original stock plus the replacements.
2. A command to work on a part that's behind something still fitted is flagged, whatever its verb,
   and whatever words go with the part's name.
3. A part that I say comes off, or goes in the bin, is counted so, or the step is flagged.
4. What I tell the mechanic not to do moves nothing and flags nothing, unless it's broken over two
   lines.
5. Checking a part, putting it in a vice or a tray, or only saying to refit it later never fits it.
6. "It" and "them" never skip a part in their own sentence, even a bystander, to move one from an
   earlier sentence.
7. A draft has no flag. It never fits a cover before what lies beneath it, and never reuses a
   discarded piece, or a used one that has to be replaced.
8. A draft leaves nothing off the machine and nothing on the bench. It leaves no spoiled piece on,
   even if I took a new one off.
9. Finished instructions have no flagged step, and order exactly the new pieces that they fit and the
   fluid that they pour in. A new piece is ordered once, however often it's tried in place.
10. Finished instructions never spill a fluid, and end with every fluid full. Nothing that holds one
    comes off while it's full, and none is poured into a machine that would leak.
11. What I wrote is never lost, and the editor never silently overwrites someone else's changes.

## Other rules
- A step that reaches through something, or is out of order, is flagged and still takes place, so
  that one missing sentence gives one flag. A step about pieces that aren't there moves nothing.
- "Replace" means a new part, and never putting the old one back.
- "Discard" takes a fitted part off first if none is on the bench, and is flagged if something is in
  the way.
- A conditional step ("If it is worn, discard the bearing") counts as done.
- "Replace the plug with its washer" renews both. After joined parts, "it" is the part before
  "with", and "them" is all of them.
- Parts that share a verb ("Remove the cover screws, then the cover") move in the order written.
  "It" is then the last one. So is "them" if that has several pieces, and otherwise it's all of them.
- A list goes on past "also", "next", "finally", a condition of one word ("if worn") and names that
  aren't listed. If the step moves parts, such a name is flagged. With no "the", that's only if a
  part comes after it, or it follows "and" and either ends the sentence or is like a part's name.
- In a step that removes, discards or replaces, a second part is flagged and stays where it is after
  "or" or "plus", after a place or a tool ("from its bore and the gasket"), or in "with its washer
  intact". So is the part in "…, discarding the gasket" or "… while removing it", after any verb.
  There's no flag if no piece could be meant, as in "from the shaft and the gear" with the gear off.
- In a list to fit, a name that comes anywhere after a new one needs its own "the", "a", number or
  "new". Otherwise it's flagged and doesn't move, even with "old" or "its". That covers lists with
  "then" or "with", and "Oil new bearings and key. Fit them."
- A part isn't joined by "flush with" or "in line with". Work that moves nothing only has to reach a
  part after "together with", "along with", "complete with" or "including".
- In a step that moves parts, a name after one of those four that's neither listed nor untracked is
  flagged, and the listed parts still move. After plain "with" it's a tool.
- A new part after "using" joins "Replace" too. The seal in "using a new gasket and seal" is flagged,
  as it is after "with", and the one in "using a new gasket and the seal" is a tool.
- "And with it the washer" means "together with the washer".
- "Free" and "clear" only leave doubt after a verb that doesn't move the part by itself. "Withdraw
  the gear clear of the shaft" takes it off. "Lever free the seal" is flagged like "Lever the seal
  free", and so is "Check the bearing free play", unless "bearing free play" is untracked.
- "Lever the seal loose" has to reach the seal, and moves nothing.
- Adverbs, "straight" and "all the way" between a part and its particle change nothing. "Press the
  seal back in", "… down into its bore" and "Tap the cover back on" are fittings, but "Screw them
  down in a cross pattern" isn't. Nor is "Put it back on the bench", or "… in the parts bin".
- In looking for a fitting's first place, "in position" and "on the bench" are passed over, and "from
  the tray" and "with the gearbox on a stand" don't count. "The tray marked B" and "the vice jaws" are
  holders, but "the stand pipe" isn't. Parts in a list with no place of their own share their neighbor's.
- A part that goes in "the bin" by another verb ("toss", "push"), or with more words before that
  ("from the bench into the bin"), is flagged, unless it's only cleaned or checked there. "The parts
  bin", "a bin", "bin 4" and "the bin marked B" are just places.
- After a verb that the editor doesn't know, "away" is as doubtful as "off". "From" isn't, since
  "Heat the bearing from below" is plain work.
- Verbs in a row that mean the same ("Cut and peel the gasket off") move the part once. So do
  "Unscrew two screws and lift them out" and "Fit a new bearing. Press it in."
- Work on a part means the piece on the bench if there's one, unless it says "new" or a greater
  number. A new piece is within reach until its part has been renewed and is all fitted.
- "&" or "+" before a part means "and" even with no spaces. A name in the parts file can't have
  either.
- A line may start with a number ("1." or "1)") or a bullet ("-", "*", "+" or "•"), even before
  "Note:". That changes nothing, and the finished instructions drop it.
- A plural with no number means all the pieces that the step could apply to. A singular means one.
  If some pieces are already off, "Replace the bearings" renews just those.
- A step that would move "the screws but one", "… except the top one", "…, leaving two" or "every
  other screw" is flagged, and moves nothing. "Both the screws and the plug" is all the screws.
- "Them" repeats the earlier number, or its lack of one. After "Remove the remaining screws",
  "Discard them" takes every screw on the bench.
- A verb with no object means the parts before it ("Remove the seal and discard"). One that moves
  parts is flagged if it says more, as in "discard two", "fit new" and "remove and bag the key".
- A bare "fit" in a list after "for" ("for wear and fit") is no command, and nor is "fit of". It's
  one after "then", after another command, or after a time ("Heat it for ten minutes and fit").
- A sentence ends at the end of its line. "It" and "them" look back one sentence at most. A step
  that would move "it" is flagged if that stands for nothing.
- "One" and "ones" follow the same rules as "it". A name that only repeats the earlier part ("Oil a
  new seal. If the seal is clean, fit it") means the same pieces.
- A part isn't skipped if the step moves it too ("With a new washer, refit it"), and a tool such as
  "a bearing puller" isn't a part. Work on a doubtful "it" has no flag, but a step that then moves it
  does, even in the next sentence.
- After a new piece is removed or discarded, "it" is that piece. So "Remove the new shim. Refit it."
  orders no second shim, and is flagged if a used shim can't go back.
- "The new …" means the pieces on the bench that were fitted new, if there are any, in a step that
  fits, discards or works on them, and after "Replace … with". So do "both new", "each new" and "its
  new". A greater number is flagged, and moves nothing. "Discard the old bearings" leaves them out,
  unless they're all that's there.
- Where there are both new pieces and old ones, "it" and "them" are those that have just moved, and
  "the other" is an old one. If nothing says which, a new one is removed or refitted first, and an
  old one is discarded or replaced first.
- "To remove …," and "before you remove …" move nothing. "In order to remove …," moves it. "To avoid
  having to remove …" moves nothing, wherever it is in the sentence. "To avoid the need to remove …"
  moves it.
- "In order to" and "how to" reach over "and", as far as a comma, "then" or "but". An opening "On
  reassembly," reaches to ";", "but" or "now". After a command, it covers that command, and only goes
  past a comma or "then" for what else is done to "it". A removal with any of these words still takes place.
- "Replace the seal on reassembly" and "… in order to replace the seal" are fittings of a new piece for
  later, so they're flagged and move nothing.
- In a sentence with a command, "by removing" or "after removing" a part that's all fitted is
  flagged, and moves nothing. There's no flag if the sentence itself has just put the part back. A
  prohibition isn't a command there, and other verbs ("by unscrewing") aren't checked.
- A command after a comma ends a prohibition ("Do not reuse the seal, fit a new one"), unless the
  list goes on to "or" and another verb. "Do not forget to …" is a command, and the "not" in a
  condition ("If it does not turn, …") only reaches to the comma or the next command.
- A command to avoid something ("Avoid …", "Take care to avoid …") is a prohibition. Until it has a
  "to" and a verb, any command ends it, even with no comma, and so does "by using …". "To avoid …,"
  isn't one. After "Avoid using a hook to remove the seal", or "Do not use …", "it" is the seal
  until the sentence ends.
- "Make sure you …" leads up to any verb that a bare command could have, even "avoid". "To ensure you
  refit it" and "The marks ensure you refit it" aren't commands.
- A contraction reads as its two words do. "You need not …" and "You will not need to …" are
  prohibitions.
- Work on a name with extra words ("the gasket face", "the gear's teeth", "turn it clockwise") has
  to reach the part with the longest name that it begins with, unless no piece of that is fitted.
  Any number before it is ignored, since "the 24 output gear teeth" doesn't count gears.
- Words before a name ("the inner bearing") count in the same way, but not after "a" or "an", since
  "an Allen key" is a tool. "The spare bearing" needs no reach.
- Such a name isn't worked on if it's a tool or a material ("Use a bearing puller", "Apply bearing
  grease to the shaft"), a verb ("and seal the hole") or in a statement ("Removing the cover exposes
  the seal"). "Check the seal is out" only has to reach the seal.
- A step that moves something that isn't in the parts file is flagged. So is a name with extra words
  after it ("the cover plate"), and a near miss of a common verb ("Discrad").
- The bench is shown as it is after the sentence that the caret is in.
- A draft goes in the last section that's headed "Reassembly", or in a new one at the end. It starts
  from the machine at that point, and is refused while a step above it is flagged. Text that's
  already in the section is replaced only after a question, and undo brings it back. Deeper headings
  belong to the section, which ends at a heading of its own level or higher.
- A draft starts by taking off what's spoiled. It refits the last part that came off first, and
  discards old pieces that it can't use. The fillers of empty fluids wait. Then, for each empty fluid
  in the file's order, it removes the filler if that's on, fills, and puts back the filler or a new
  one. It does so even if no part is off.
- Instructions can only be finished with every part fitted, the bench clear and every fluid full.
  Each line becomes one numbered step. They replace their file, unless that's the parts file or the
  procedure, even one that doesn't exist yet. Only a symbolic link to such a missing file isn't
  recognized.
- After the parts, the order list has each fluid that's filled, in the file's order, with its exact
  total and no trailing zeros.
- The procedure is saved every second and at exit. If another program has changed it, it's only
  overwritten on request. If it can't be saved at exit, it's printed and the exit code is 1.
- Ctrl-S looks at the file even if nothing has been typed, and creates it again if it's gone.
  Quitting with nothing typed leaves the file alone.
- A procedure with CR LF line endings keeps them. A byte order mark is dropped.
- The parts file is read once, at the start. A mistake in it, such as parts that block each other in
  a circle, stops the program with the line's number.

## Fluids
- A fluid starts full, and empties when any piece of its drain comes off, whatever the verb.
- While it's full, "Drain the oil" is flagged, and so is taking off a piece that holds it. The flag
  names the drain, and the fluid is then empty.
- Filling is flagged, but takes place, if a piece that drains or holds the fluid is off, if its
  filler is on, or if the step gives another number or unit. Filling a full one is flagged, and does
  nothing. So is replacing, renewing or changing one. Other talk of it reads as if it were untracked.
- A filler is a single piece that nothing blocks, with no other role for any fluid. So two fluids
  can't share one, but they can share a drain.
- A drain that's also under `held by` only counts as the drain.
- Joined parts that don't block each other come off outermost first, and then as written. So "Remove
  the cover screws with the drain plug" spills the oil, and the other order doesn't.
- A step has a flag for each fluid that it spills, even if it's out of reach too. The sentence panel
  says what a flagged step drains or fills, after its flags.
- Draining an empty fluid has no flag. "To drain the oil, …" does nothing, but a later "to" starts a
  command, as in "Remove the filler plug to refill the oil".
- After a fluid is drained or filled, and until a part is named, "it" is the fluid for "drain",
  "fill", "change", "replace" and "discard". For other verbs it's still the part before that, as in
  "Remove the plug, drain the oil and refit it".
- A step's number is compared by its value, and its unit in any case. "1.80 l" and "1.8L" are 1.8 L.

## Spoiled pieces
- `spoiled by` lists parts, and may be given more than once. An unknown name, the part's own name, or
  the line on a part without `replace: yes` is a mistake. Two parts may spoil each other.
- When any piece of a listed part comes off, by whatever verb, the pieces that are fitted at that
  moment are spoiled, even new ones. A piece that's fitted afterwards is good until that happens again.
- Where only some of a part's fitted pieces are spoiled, those count as coming off first. But a good
  piece does in a step about "the new" one, or about "it" or "them" when that was just fitted new,
  whether the step removes, discards or replaces it. That doesn't change which pieces "the new" and
  "the old" mean.
- Only the draft changes. Leaving a spoiled piece on isn't flagged, and doesn't stop me finishing.
- A draft takes off the spoiled pieces in the file's order, and then goes on as if I'd written those
  steps. Before each, it takes off whatever is in the way, and one piece of the drain of any full fluid
  that would spill. What those steps spoil comes off too.
- A draft reopens what I've closed over a spoiled piece, even if that orders a washer or the oil twice.
- If a spoiled piece can't come off without a spill, the parts file is accepted, and the draft is
  refused with that part's name.
- If an empty fluid's filler spoils anything, the draft takes it off before any part goes back, and
  not just before the filling.
