# Notes

## Rules that must always hold
1. No piece appears or vanishes. For each part, the numbers fitted, on the bench and discarded add
   up to the original stock plus the replacements.
2. A command to work on a part that's behind something still fitted is flagged, whatever its verb,
   and whatever words go with the part's name.
3. A part that I say comes off, or goes in the bin, is counted so, or the step is flagged.
4. What I tell the mechanic not to do moves nothing and flags nothing, unless it's broken over two
   lines.
5. Checking a part, putting it in a vice or a tray, or only saying to refit it later never fits it.
6. "It" and "them" never skip a part in their own sentence, even a bystander, to move one from an
   earlier sentence.
7. A draft has no flag. It never fits a cover before what lies beneath it, and never reuses a
   discarded piece, or a used one that has to be replaced.
8. A draft leaves nothing off the machine and nothing on the bench. It leaves no spoiled piece on,
   even if I took a new one off.
9. Finished instructions have no flagged step, and order exactly the new pieces that they fit and
   the fluid that they pour in. A new piece is ordered once, however often it's tried in place.
10. Finished instructions never spill a fluid, and end with every fluid full. Nothing that holds one
    comes off while it's full, and none is poured into a machine that would leak.
11. What I wrote is never lost, and the editor never silently overwrites someone else's changes.

## Lines and sentences
- A line may start with a number ("1." or "1)") or a bullet ("-", "*", "+" or "•"), even before
  "Note:". That changes nothing, and the finished instructions drop it.
- A sentence ends at the end of its line. A line that starts with a small letter is flagged, and
  moves nothing, if the one just above starts with a capital (after any number or bullet), isn't a
  heading, and doesn't end in ".", "!", "?" or ":". That holds in a prohibition or a remark too. Any
  other break is missed, and each line is then read by itself.
- "&" and "+" mean "and", and before a part they need no spaces. A name in the parts file can't have
  either. A contraction reads as its two words do.
- A step that reaches through something, or is out of order, is flagged and still takes place, so
  that one missing sentence gives one flag. A step about pieces that aren't there moves nothing.
- A conditional step ("If it is worn, discard the bearing") counts as done.

## Verbs and particles
- "Replace" means a new part, and never putting the old one back.
- "Discard" and "bin" take a fitted part off first if none is on the bench, and are flagged if
  something is in the way.
- "Pull", "pry", "lever", "drift", "draw", "scrape", "peel", "cut", and "press" and the like, remove
  with "off", "out", "away" or "from". With "take" or an unknown verb, "from" isn't enough.
- "Wipe", "clean", "wash", "blow" and "dry" are plain work with any particle. So is "apply … to".
  "Up", "down", "over", "loose" and "home" never make a verb move a part. "Leave" and "keep" don't
  touch the part.
- Any other verb that doesn't move a part by itself is doubtful with "off", "out", "away", "free" or
  "clear", and so is "pull" or the like with the last two. It's flagged if a piece is fitted. So is
  "Check the bearing free play", unless that name is untracked. "Withdraw the gear clear" takes it
  off.
- Adverbs, "straight" and "all the way" change nothing. "Press the seal back in", "… down into its
  bore" and "Tap the cover back on" are fittings, but "Screw them down in a cross pattern" isn't.
  Nor is "Put it back on the bench", or "… in the parts bin".
- "Throw", "put" and "drop" discard with "the bin" or "the scrap bin". A part that goes there by
  another verb ("toss"), or with more words before that ("from the bench into the bin"), is flagged,
  unless it's only cleaned or checked there. "The parts bin", "a bin", "bin 4" and "the bin marked
  B" are places.
- Verbs in a row that mean the same ("Cut and peel the gasket off") move the part once. So do
  "Unscrew two screws and lift them out" and "Fit a new bearing. Press it in."
- A verb with no object means the parts before it ("Remove the seal and discard"). One that moves
  parts is flagged if it says more, as in "discard two", "fit new" and "remove and bag the key".
- An unknown verb needs "the" or a number, and after an opening phrase a comma ("Using a torch, heat
  the bearing"). A verb that's also a noun needs that comma before a bare name ("Using a drift, fit
  bearings"). A near miss of a common verb ("Discrad") is flagged.
- A bare "fit" in a list after "for" ("for wear and fit") is no command, and nor is "fit of". It's
  one after "then", after another command, or after a time ("Heat it for ten minutes and fit").

## Names and counts
- A plural with no number means all the pieces that the step could apply to. A singular means one.
  If some pieces are already off, "Replace the bearings" renews just those.
- A step that would move "the screws but one", "… except the top one", "…, leaving two" or "every
  other screw" is flagged, and moves nothing. "Both the screws and the plug" is all the screws.
- A step that moves something that isn't in the parts file is flagged. So is one that moves a name
  with extra words ("the cover plate"), and that part stays where it is.
- Work on a part means the piece on the bench if there's one, unless it says "new" or a greater
  number. A new piece is within reach until its part has been renewed and is all fitted.
- Work on a name with extra words ("the gasket face", "the inner bearing", "turn it clockwise") has
  to reach the first part in it, going by the longest name, unless no piece of that is fitted. Any
  number before it is ignored ("the 24 output gear teeth"). "An Allen key" is a tool, and "the spare
  bearing" needs no reach.
- A name isn't worked on if it's a tool or a material ("Use a bearing puller", "Apply bearing grease
  to the shaft"), a verb ("and seal the hole"), in a statement ("Removing the cover exposes the
  seal") or in passing ("Measure the play in the bearings"). "Check the seal is out" only has to
  reach the seal.

## New pieces
- "The new …" means the pieces on the bench that were fitted new, if there are any, in a step that
  fits, discards or works on them, and after "Replace … with". So do "both new", "each new" and "its
  new". A greater number is flagged, and moves nothing. "Discard the old bearings" leaves them out,
  unless they're all that's there.
- Where there are both new pieces and old ones, "it" and "them" are those that have just moved, and
  "the other" is an old one. If nothing says which, a new one is removed or refitted first, and an
  old one is discarded or replaced first.
- After a new piece is removed or discarded, "it" is that piece. So "Remove the new shim. Refit it."
  orders no second shim, and is flagged if a used shim can't go back.
- In a list to fit, a name that comes anywhere after a new one needs its own "the", "a", number or
  "new". Otherwise it's flagged and doesn't move, even with "old" or "its". That covers lists with
  "then", "with" or "using", and "Oil new bearings and key. Fit them."

## Lists and joined parts
- Parts that share a verb ("Remove the cover screws, then the cover") move in the order written.
- A list goes on past "also", "next", "finally", a condition of one word ("if worn") and names that
  aren't listed. If the step moves parts, such a name is flagged. With no "the", that's only if a
  part comes after it, or it follows "and" and either ends the sentence or is like a part's name.
- In a step that removes, discards or replaces, a second part is flagged and stays where it is after
  "or" or "plus", after a place or a tool ("from its bore and the gasket"), or in "with its washer
  intact". So is the part in "…, discarding the gasket" or "… while removing it", after any verb.
  There's no flag if no piece could be meant, as in "from the shaft and the gear" with the gear off.
- Plain "with" joins a listed part to a step that moves parts, so "Replace the plug with its washer"
  renews both. Anything else there is a tool. So is a name with extra words, unless it follows "its"
  or ends in a word such as "intact". "With the cover off", "… in place", "flush with" and "in line
  with" join nothing.
- "Together with", "along with", "complete with", "including" and "and with it" join parts to any
  step, even work. If it moves parts, a name there that's neither listed nor untracked is flagged,
  and the listed parts still move.
- "Using" joins new parts to a fitting or to "Replace". Any other name there is a tool, such as the
  seal in "using a new gasket and the seal", or "a new paper gasket".
- A joined part can only come before the verb if it opens the sentence, with its comma, and that's
  the first command.
- Joined parts that don't block each other come off outermost first, and then as written. So "Remove
  the cover screws with the drain plug" spills the oil, and the other order doesn't.

## "It" and "them"
- A step that would move "it" is flagged if that stands for nothing. "One" and "ones" follow the
  same rules as "it".
- "Them" repeats the earlier number, or its lack of one. After "Remove the remaining screws",
  "Discard them" takes every screw on the bench.
- After joined parts, "it" is the part before "with", and "them" is all of them. After parts that
  share a verb, "it" is the last one. So is "them" if that has several pieces, and otherwise it's
  all of them.
- The one part that a sentence has named is meant even in "Before you refit the cover, discard it",
  and "If the seal leaks, report it" has to reach the seal. But a step that moves "it" is flagged if
  that part is a tool or a bystander ("With the cover off, …", "Taking care not to damage the seal,
  …"), only places something else ("the hose behind the cover"), comes after another "it", has the
  wrong number, or has a longer or shorter name ("the seal lip", "the washer").
- After a command in the same sentence, a place, a tool or a bystander doesn't get in the way. So
  "Remove the key, taking care not to damage the seal, and discard it" discards the key. But the
  second half of "Remove the key and, if the seal is worn, replace it" is flagged.
- A name that only repeats the earlier part ("Oil a new seal. If the seal is clean, fit it") means
  the same pieces.
- A part isn't skipped if the step moves it too ("With a new washer, refit it"), and a tool such as
  "a bearing puller" isn't a part. Work on a doubtful "it" has no flag, but a step that then moves
  it does, even in the next sentence.

## Prohibitions, purposes and reminders
- A prohibition covers its lists of verbs and parts, and ends at "then", "but", "so" or a semicolon.
  A command after a comma ends it too ("Do not reuse the seal, fit a new one"), unless the list goes
  on to "or" and another verb.
- "You need not …", "You will not need to …" and "Taking care not to …" are prohibitions. "Do not
  forget to …" is a command, and the "not" in a condition ("If it does not turn, …") only reaches to
  the comma or the next command.
- A command to avoid something ("Avoid …", "Take care to avoid …") is a prohibition. Until it has a
  "to" and a verb, any command ends it, even with no comma, and so does "by using …". "To avoid …,"
  isn't one. After "Avoid using a hook to remove the seal", or "Do not use …", "it" is the seal
  until the sentence ends.
- "To remove …," and "before you remove …" move nothing, and nor does "to avoid having to remove …",
  wherever it is in the sentence. "In order to remove …," and "Use a drift to refit …" move the
  part.
- In a sentence with a command, "by removing" or "after removing" a part that's all fitted is
  flagged, and moves nothing. There's no flag if the sentence itself has just put the part back. A
  prohibition isn't a command there, and word lists tell a command from a statement.
- A command after "make sure you", "be sure you" or "ensure you", with or without "that", reads as
  the bare command, even if it's "avoid". "See that you …", "Make sure you have removed the seal",
  "To ensure you refit it" and "The marks ensure you refit it" aren't commands.

## Fittings for later, and holders
- Only "in order to", "how to", "on reassembly" and "during reassembly" put a fitting off. If it's
  of a new piece, as any "replace" is, the step is flagged, since that would go unordered. A removal
  with any of these words still takes place.
- "In order to" and "how to" reach over "and", as far as a comma, "then" or "but". An opening "On
  reassembly," reaches to ";", "but" or "now". After a command, it covers that command, and only
  goes past a comma or "then" for what else is done to "it".
- A fitting is just work if the first place after its verb is a vice, vise, tray, pallet, jig, stand
  or bag, and isn't a listed part. So "Press the bearings into the housing in a vice" fits them, and
  "Press the bearings in on a jig" doesn't. Parts in a list with no place of their own share their
  neighbor's.
- In looking for that place, "in position" and "on the bench" are passed over, and "from the tray"
  and "with the gearbox on a stand" don't count. "The tray marked B" and "the vice jaws" are
  holders, but "the stand pipe" isn't.

## Fluids
- A step has a flag for each fluid that it spills, even if it's out of reach too. The flag names the
  drain, and the fluid is then empty, as it is after a flagged "Drain the oil". The sentence panel
  says what a flagged step drains or fills, after its flags.
- Two fluids can share a drain. A drain that's also under `held by` only counts as the drain.
- Filling is flagged, but takes place, if a piece that drains or holds the fluid is off, if its
  filler is on, or if the step gives another number or unit. Filling a full one is flagged, and does
  nothing. So is replacing, renewing or changing one. Other talk of it, such as "Top up the oil",
  reads as if it were untracked.
- Only "fill" and "refill" fill, and the fluid has to be named, or be "it". Filling a listed part
  ("Fill the seal with oil") is just work on that part. "Fill with oil" may need a comma after an
  opening phrase.
- Words before a fluid's name are ignored. Words after it mostly make it something else, as in "the
  oil filter".
- Draining an empty fluid has no flag. "To drain the oil, …" does nothing, but a later "to" starts a
  command, as in "Remove the filler plug to refill the oil".
- After a fluid is drained or filled, and until a part is named, "it" is the fluid for "drain",
  "fill", "change", "replace" and "discard". For other verbs it's still the part before that, as in
  "Remove the plug, drain the oil and refit it".
- An amount is a number with a common unit or the fluid's own, or any number straight after the verb
  or "with". So "with 90 oil" gives one, and "SAE 90 oil" doesn't. One in a later clause ("… and add
  1 L more") isn't checked, and the period in ".5 L" ends the sentence.
- A step's number is compared by its value, and its unit in any case. "1.80 l" and "1.8L" are 1.8 L.

## Spoiled pieces
- `spoiled by` may be given more than once. An unknown name, or the part's own, is a mistake. Two
  parts may spoil each other.
- Where only some of a part's fitted pieces are spoiled, those count as coming off first. But a good
  piece does in a step about "the new" one, or about "it" or "them" when that was just fitted new,
  whether the step removes, discards or replaces it. A drafted "Remove one bearing" doesn't say
  which.
- A draft takes off the spoiled pieces in the file's order, and then goes on as if I'd written those
  steps. Before each, it takes off whatever is in the way, and one piece of the drain of any full
  fluid that would spill. What those steps spoil comes off too.
- If a spoiled piece can't come off without a spill, the parts file is accepted, and the draft is
  refused with that part's name.
- If an empty fluid's filler spoils anything, the draft takes it off before any part goes back, and
  not just before the filling.

## Drafts and finished instructions
- A draft goes in the last section that's headed "Reassembly", or in a new one at the end. It starts
  from the machine at that point, and is refused while a step above it is flagged. Text that's
  already in the section is replaced only after a question, and undo brings it back. Deeper headings
  belong to the section, which ends at a heading of its own level or higher.
- After taking off what's spoiled, a draft refits the last part that came off first, and discards
  old pieces that it can't use. The fillers of empty fluids wait. Then, for each empty fluid in the
  file's order, it removes the filler if that's on, fills, and puts back the filler or a new one. It
  does so even if no part is off.
- Each line becomes one numbered step of the instructions, which replace any file that's there.
- After the parts, the order list has each fluid that's filled, in the file's order, with its exact
  total and no trailing zeros.

## The screen and the files
- The bench is shown as it is after the sentence that the caret is in, and names each empty fluid.
- The procedure is saved every second and at exit. If another program has changed it, it's only
  overwritten on request. If it can't be saved at exit, it's printed and the exit code is 1.
- Ctrl-S looks at the file even if nothing has been typed, and creates it again if it's gone.
  Quitting with nothing typed leaves the file alone.
- A procedure with CR LF line endings keeps them. A byte order mark is dropped.
- The parts file is read once, at the start. A mistake in it stops the program with the line's
  number.
