# Take Apart, Put Back

A terminal editor for repair manuals. You write the removal in plain sentences. It shows which parts
are on the bench at the caret, flags steps that reach through something still fitted or spill the
oil, drafts the reassembly, and writes the finished instructions with a list of what to order.

    stet build
    cp examples/seal-change.txt tmp/repair.txt
    tmp/main examples/oiled-gearbox.parts tmp/repair.txt tmp/repair.md

The three files are the parts, the procedure (created if it's missing, and saved as you type) and
the finished instructions. Press Down to watch the bench fill. Then press Ctrl-D to draft the
reassembly, Ctrl-P and Enter to write the instructions, and Ctrl-Q to quit. F1 lists the other keys,
and F2 counts every part at the caret and says whether each fluid is full. examples/gearbox.parts is
the same gearbox with its oil untracked.

The finished steps are numbered afresh, and your own numbers are dropped. A reference such as
"Repeat step 3" isn't updated, so check it against the finished instructions.

## The parts file

    machine: GX-200 reduction gearbox
    untracked: sealant, burrs

    part: cover screw
      quantity: 4
      blocks: cover
      note: 25 Nm, in a cross pattern

    part: cover
      blocks: seal

    part: seal
      replace: yes
      number: GX-1120

Only `part` is required, and names it in the singular. Give `plural` if that's irregular. `blocks`
lists what can't be reached while the part is fitted, `replace: yes` means that a used piece can't
go back, `number` is for the order list, and `note` is added to the drafted step that fits the part.
`untracked` lists things that a step may remove or work on without their being counted.

### Parts that are spoiled by opening a joint

    part: gasket
      replace: yes
      spoiled by: cover

`spoiled by` lists other parts, as `blocks` does, and needs `replace: yes`. When any piece of one of
those comes off, the pieces of this part that are fitted at that moment are spoiled, even new ones. A
piece that's fitted afterwards is good until that happens again.

A draft starts by taking off the spoiled pieces that are still on ("Remove the gasket."). It then
renews them as if you'd written that step, so they're ordered too. If you've closed the machine over
one, the draft opens it again, and drains any fluid that would spill. It also renews what its own
steps spoil, such as the washer under a filler plug. If a spoiled piece can't come off without a spill,
there's no draft, and the status line names the part.

- Only the draft changes. No step is flagged for leaving a spoiled piece on, and you can finish with
  one on. So if you write the reassembly yourself, renewing it is up to you.
- Where only some of a part's fitted pieces are spoiled, those count as coming off first. But "Remove
  the new bearing" takes off a good piece before a spoiled one, and so does "it" for a piece that was
  just fitted new. So do "discard" and "replace". If you mean the new one, say so: "Remove a bearing"
  is taken for the spoiled one. A drafted "Remove one bearing" doesn't say which that is.

## The sentences

| Write | Or | It means |
|-|-|-|
| Remove the four cover screws. | unscrew, withdraw, take off, lift out | machine to bench |
| Pry the seal out. | lever, drift, draw, scrape, peel, cut; with off, out, away or from | machine to bench |
| Discard the seal. | scrap, bin, throw away; throw, put or drop in "the bin" or "the scrap bin" | bench to bin |
| Refit two of the cover screws. | fit, install, put back, press in | bench to machine |
| Fit a new seal. | | a new piece, which goes on the order list |
| Refit the new bearings. | | those on the bench that were fitted new, if there are any, so a trial fit orders no more |
| Fit new bearings and key. | | the key is flagged, and doesn't move: write "the key" or "a new key" |
| Mount the cover in a soft-jawed vice. | any fitting whose first place is a vice, vise, tray, pallet, jig, stand or bag | just work on the cover, unless that place is a listed part |
| Note how to refit the key. | in order to refit; on reassembly, during reassembly | only speaks of later: nothing moves |
| Fit a new key on reassembly. | replace | the same, and it's flagged, since the key would go unordered: write a step or a note |
| Replace the seal. | renew | the old one out and a new one in |
| Remove the plug with its washer. | together with, along with, complete with, including | both move: off outermost first, on innermost first |
| Refit the cover using a new gasket. | Using a new gasket, refit the cover. | as after "with", in a step that fits; a part that isn't called new is a tool |
| Remove the seal from its bore and the gasket. | or the gasket; discarding the gasket; with its gasket intact | the seal comes off, and the gasket is flagged |
| Inspect the seal. | any other verb, even with up, down or over; apply … to | nothing moves, but it has to be within reach |
| Grease the seal lip. | the inner seal, or any words after the name | the same, but there's no flag if no piece is fitted |
| Wipe off the seal. | clean, wash, blow, dry; with off, out, free or clear | nothing moves, but it has to be within reach |
| Ease out the seal. | any other verb with off, out or away, except leave and keep | nothing moves, and it's flagged if one is fitted: write "remove" |
| Lever the seal free. | pull it clear | the same |

Steps can be joined, as in "Remove and discard the seal, then fit a new one." "&" and "+" mean
"and", and a word such as "gently" changes nothing. Only commands are read, so "The seal must be
discarded" moves nothing. A part's name turns cyan when a step about it has been understood, and the
panel below the text says what that step moved. Headings (`#`), text in parentheses, and lines that
start with `Note:`, `Caution:` or `Warning:` are for the reader alone.

A command after "make sure you", "be sure you" or "ensure you", with or without "that", reads as the
bare command. A check such as "Make sure you have removed the seal" moves nothing.

A prohibition ("Do not loosen, remove or discard the cover, the seal or the gasket") moves nothing
and isn't flagged. "Avoid using a screwdriver to remove the seal" is one too. A command after "then",
"but", "so" or a semicolon is still read, as are those in "Taking care not to pull out the seal,
remove the cover" and "To avoid damage, remove the seal."

"To avoid having to remove the seal, …" leaves the seal alone. "Drain the oil by removing the plug"
and "After removing the plug, …" move nothing, and are flagged if the part is all fitted: write
"remove". A statement such as "The seal is reached by removing the cover" isn't flagged.

"It" and "them" mean the last parts that a command was about, in this sentence or the one before.
But where a sentence has named just one part, as in "If the seal is worn, replace it", "Check that the
seal …" or "Look at the seal …", they mean that part. Any other step that would skip a part in its own
sentence, to move one from an earlier sentence, is flagged and moves nothing. So is the second half of
"Remove the key and, if the seal is worn, replace it". A place, a tool or a bystander doesn't get in
the way there, so "Remove the key, taking care not to damage the seal, and discard it" discards the key.

The reading has limits:
- Even with one part named, a step that moves "it" is flagged if that part is a tool or a bystander
  ("With the cover off, …", "Taking care not to damage the seal, …"), only places something else ("the
  hose behind the cover"), comes after another "it", has the wrong number ("the bearings … it"), or has
  a longer or shorter name ("the seal lip", "the washer"). Otherwise it's taken to be meant, even in
  "Before you refit the cover, discard it". "If the seal leaks, report it" has to reach the seal.
- Only listed parts that come before "it" in its own sentence count. After "Remove the key.", both "If
  the hose is worn, replace it" and "Replace it if the seal is worn" renew the key.
- A sentence has to be on one line. A line that starts with a small letter is flagged, and moves
  nothing, if the one just above starts with a capital (after any number or bullet), isn't a heading,
  and doesn't end in ".", "!", "?" or ":". That holds in a prohibition or a remark too. Any other
  break is missed, such as one before a capital, a digit or a bullet, or below a line that starts
  with a small letter, and each line is then read by itself.
- A part that's only mentioned in passing ("Measure the play in the bearings") isn't checked.
- Extra words around a name are taken to be about that part, unless the longer name is listed. "Clean
  the bearing housing" has to reach the bearings until "bearing housing" is under `untracked`, and
  so does "Clean the pump bearing". A step that moves such a name ("Remove the cover plate") is
  flagged, and moves nothing.
- A name ends at a small word such as "back", or at one that ends in "ly". So "Remove the cover back
  plate" and "Remove the cover supply pipe" take the cover off, until those names are listed.
- Only "in order to", "how to", "on reassembly" and "during reassembly" put a fitting off. "Mark them
  to refit them in the same places" and "Refit it at reassembly" count as refitting now, as "Use a
  drift to refit the key" does. "Heat the key in order to refit it" doesn't, so give that its own step.
- Only those seven words name a holder, and only after the verb. "Mount the cover in a fixture" and
  "In a vice, mount the cover" fit it. So does "Press the bearings into the housing in a vice", whose
  first place is the housing, while "Press the bearings in on a jig" doesn't.
- "Tap the seal home" needs reach, but fits nothing. Say "in", "into" or "onto".
- A statement that starts as a command could ("Oil on the seal lip means a leak") is taken for one.
  Put it in a `Note:`. A name that reads as a verb ("… and seal the same way") isn't checked.
- "Pull the bearings" alone moves nothing. Say "off", "out", "away" or "from". With "take" or an
  unknown verb, "from" isn't enough.
- A listed part after plain "with" is never taken for a tool, and anything else is. So is a name with
  extra words, unless it follows "its" or ends in a word such as "intact". After "together with" and
  the like, a step that moves parts is flagged for a name that isn't listed. "With the cover off" and
  "with the cover in place" only describe the machine.
- "Using a new gasket," and "With a new gasket," only join from before the verb if they open the
  sentence, with their comma, and the fitting is its first command. "Using a new paper gasket" is a
  tool, like any name with extra words.
- Only those three reminders lead up to a command. "See that you replace the seal", "…, making sure
  you replace the seal" and "Make sure the seal is replaced" move nothing, and order nothing.
- Only "removing" is checked after "by" or "after", so "by unscrewing the plug" moves nothing and
  isn't flagged. Word lists tell a command from a statement there, and may get it wrong.
- "To avoid the need to remove the seal, …" is read as a step that removes the seal. Write "To avoid
  having to remove …".
- A verb that the editor doesn't know needs "the" or a number. "Heat bearing" reads like "Spare
  bearing", and isn't checked. After an opening phrase it needs a comma too ("Using a torch, heat the
  bearing"). So does a verb that's also a noun, before a bare name ("Using a drift, fit bearings").

## Fluids

The parts file may list any number of fluids, among the parts:

    fluid: oil
      amount: 1.8 L
      drain: drain plug
      held by: cover, cover screw
      filler: filler plug
      number: GX-9000
      note: ISO VG 220

Only `amount` and `drain` are required. An amount is a number above zero, with up to three decimals,
and one word for its unit. `held by` lists the parts that can't come off while the fluid is in. A
filler is a single piece that nothing blocks, with no other role for any fluid. `number` is for the
order list, and `note` is added to the drafted step that fills it.

A fluid is either full or empty, and starts full. The bench panel names each one that's empty.

| Write | Or | It means |
|-|-|-|
| Remove the drain plug. | any verb that takes a piece of it off | the oil is empty |
| Remove the cover screws. | any piece that it's held by | flagged while the oil is full, and it's then empty |
| Drain the oil. | | the same |
| Refill the oil. | Fill the gearbox with 1.8 L of fresh oil. | the oil is full, and goes on the order list |
| Change the oil. | replace, renew | flagged, and does nothing: write the steps |
| Fill the seal with oil. | any listed part | just work on the seal |
| Top up the oil. | check, discard, or any other talk of it | nothing, as if it were untracked |

A filling is flagged if a piece that drains or holds the fluid is off, if its filler is on, if it
gives another number or unit, or if the fluid is full already. A draft puts the parts back, and then
fills each empty fluid through its filler. Instructions can't be finished with a fluid empty.

This reading has limits too. The panel below the text says when a fluid is drained or filled.
- Only "fill" and "refill" fill, and the fluid has to be named, or be "it" just after it was. "Pour
  in the oil", "Add 1 L of oil" and "Fill the gearbox" do nothing, aren't flagged and order nothing.
- Whatever isn't a listed part is taken for the machine, so "Fill a jug with oil" fills the oil. And
  "Fill the housing with oil" doesn't if the housing is a listed part. Write "Fill with oil".
- Words before the name are ignored, so "penetrating oil" is the oil until it's under `untracked`.
  Words after it mostly make it something else, as in "the oil filter".
- Units aren't converted, so "1800 ml" and "1.8 litres" are flagged where the file says "1.8 L".
- An amount is a number with a common unit or the fluid's own, or any number straight after the verb
  or "with". So write "SAE 90 oil", and not "with 90 oil". One in parentheses, or in a later clause
  ("… and add 1 L more"), isn't checked. Write "0.5 L", since the period in ".5 L" ends the sentence.
- "Fill with oil" may need a comma after an opening phrase ("Using a funnel, fill with oil").

## Limits

The editor knows a fixed set of phrasings, and can misread others. So read the panel below the text
as you write, and check the draft and the order list.

### Mistakes that give no flag

- Some counts move the wrong pieces, or too few: "the other", "the remaining", "all", "then the other"
  and "on each side". Give the number, as in "Replace both bearings". Write "a through bolt" too, since
  "one through bolt" can be taken for the last part that you named.
- "It" and "them" can miss. "Them" after two sentences only means the second one's parts, and "Discard
  it" is dropped after an untracked name. After "Remove the key.", both "If the hose is worn, replace
  it" and "Replace it if the seal is worn" renew the key. Name the part.
- A list can lose its parts after an aside, as in "the seal and, if they are pitted, the bearings" or
  "the seal [12] and the bearings". Put the aside in parentheses.
- Some text that's no step is carried out: "It is not recommended to …", "Rather than …", "To avoid
  the need to …", "Do \*\*not\*\* …", bullets under "Do not:", and lines that start with "> Note:" or
  "Note 1:". Write a plain "Do not …" in each sentence, or start the line with `Note:`.
- "After you", "but first" and "after refitting" can hide a spill or a closed filler. Write the steps
  in the order in which they're done.
- "Pry open the cover", "Please heat …", "You must heat …" and "Heat bearing" aren't checked, and "4.Replace",
  "4.1" and "#1" can hide a step too. Start with the verb, put "the" and the part straight after it,
  and number a step as "4." with a space.
- Slackening counts as removing, as in "Unscrew the screws slightly". Write "loosen".
- "Change", "swap", "put in", "must be replaced" and "making sure you replace" order no part. Write
  "Replace the seal" or "Fit a new seal". "Pull the bearings", "Repeat for the gasket" and "by
  unscrewing the plug" move nothing, so write "Remove …".
- "Mark them to refit them …", "Refit it at reassembly", "Mount the cover in a fixture" and "In a vice,
  mount the cover" all fit the part now. Write "in order to refit", "on reassembly" or "Clamp the cover".
- A name ends at a small word such as "back", or at one that ends in "ly". So "Remove the cover back
  plate" takes the cover off, until that name is in the parts file.
- "Half fill", "Fill a jug with oil" and "Fill with oil (3 L)" are each a whole filling, while "Pour in
  the oil" and "Fill the gearbox" are none. Write "Fill with 1.8 L of oil", and put other uses of the
  oil in a `Note:`.
- Only a draft renews spoiled pieces. If you write the reassembly yourself, you can finish with one on.
- The finished steps are numbered afresh, so check any reference such as "Repeat step 3".
- Ctrl-Y pastes only the last cut, so paste before you cut again, or get the text back with Ctrl-Z.
- Text that couldn't be saved is lost if the terminal is closed. If you see "NOT SAVED", press Ctrl-S,
  or quit with Ctrl-Q and have your text printed.

### False flags and refusals

- A name that starts with a verb or a word in "ly", such as "drive shaft" or "supply hose", can get a
  false flag. Put "the" before it.
- Extra words around a name are taken to be about that part, so "Clean the bearing housing" has to
  reach the bearings. List the longer name under `untracked`. The same goes for "penetrating oil".
- A statement that starts as a command could, such as "Oil on the seal lip means a leak", is taken for
  one. Put it in a `Note:`.
- Units aren't converted, so write an amount as the parts file does.
- A second job in one file gets no draft. Give each job a file of its own.

## What's proved and what's tested

Each sentence is turned into moves, such as "two screws from the machine to the bench", drainings and
fillings. The proofs start from those, so none of them says that a sentence was understood. A misread
sentence can give a wrong draft or order list with no flag.

Proved about the counts, for any parts and any moves:
- For each part, the numbers fitted, on the bench and discarded add up to the stock plus the
  replacements. None is negative, and nothing comes back out of the bin.
- A move shifts just the number of pieces that it names, between the places that it names, and moves
  no other part. If the pieces aren't there, or there's no room for them, no count changes.
- A move empties a fluid just when it takes off a piece that drains or holds it.
- A removal spoils all the fitted pieces of each part that's `spoiled by` it. It takes its own spoiled
  pieces first, or last if it's marked as being about new ones, and no other move changes how many
  there are. Which steps get that mark is only tested.

Proved about faults:
- A move is at fault just when:
  - its pieces aren't there, or there's no room for them
  - it has to reach past a fitted part that's listed as blocking it
  - it fits a cover over a missing piece
  - it refits a piece that has to be replaced, or
  - it takes off a piece that holds a full fluid.
- A filling is at fault just when the fluid is full, a piece that drains or holds it is off, or its
  filler is on. Checking the amount that a step gives is only tested.
- Until there's a fault, every piece that drains or holds a full fluid is fitted.
- A procedure with any fault has at least one flagged step. It's only tested that every faulty step
  gets a flag of its own, and that a sound step gets none.

Proved about the plan for a draft. Its removals, refitting and fillings are planned separately, and
joining them into one list, in full and in order, is only tested.
- A draft only starts from steps that have no fault.
- It never fits a cover before what lies beneath it.
- It reuses only pieces from the bench, and none with `replace: yes`. For any other part, it never
  throws a piece away to fit a new one.
- It has no fault, and ends with every part fitted, the bench clear and every fluid full, as long as
  each part's stock and new pieces add up to less than 2^63.
- It leaves no spoiled piece on, going by their number. Which pieces are spoiled isn't tracked, so if
  one of your steps takes off a good piece without saying that it's the new one, the draft can leave
  a spoiled one on.
- With no `spoiled by` line, it takes nothing off before it puts the parts back, and isn't refused for
  a spoiled piece. With one, it's only tested that it takes off no more than it must, and that it
  gives up on a spoiled piece only if that can't come off without a spill.

Proved about a parts file that's accepted:
- No parts block each other in a circle.
- Parts that a step joins, as in "the plug with its washer", are sorted so that none comes off before
  one that blocks it, or goes on after one. Following that order, and fitting the new pieces of a
  joined "Replace" in reverse, are only tested.
- Each filler is a single piece that nothing blocks, with no other role for any fluid.

Proved about the finished instructions:
- They're produced just when no step is flagged, every part is fitted, the bench is clear and every
  fluid is full. A spoiled piece may still be on.
- The parts to order are those that the moves fit new, each once and in that number. Each fluid that's
  filled is listed once, for as many fillings as it has. Working out its total, and writing out the
  list and the steps, are only tested.
- They're only saved after a check that their file isn't the parts file or the procedure. The check
  itself is only tested, and misses a symbolic link to a file that doesn't exist yet.

Checked on every draft: its sentences read back as exactly the planned moves and fillings, with no
flag. If they don't, there's no draft.

Only tested: reading the parts file, turning sentences into moves, the counts at the caret, the
wording of flags and of the finished text, the screen, and saving.
- Generated procedures on generated machines are compared with a separate piece-by-piece model. They
  remove, discard, refit, replace and work on parts, with a number, without one, or as "it" and
  "them". Whether each sentence is flagged, and every count after it, has to match, even after a
  flagged step. Drafts and joined parts are compared too.
- The model knows which pieces were fitted new. Which ones "the new" means, and so that a trial fit
  orders no more, is only tested, against the model and in many phrasings.
- The model also follows the finished instructions, and has to end with a whole machine, having used
  just the parts on the order list. Its machines have five parts, of up to three pieces each.
- A second model adds two fluids to those machines. Flags and levels have to match at every sentence.
  It follows the finished instructions too, and has to spill nothing, end full, and pour in just what
  was ordered. Fillings and their amounts are tried in many phrasings on the gearbox with oil.
- The models also get `spoiled by` lines. The number of spoiled pieces has to match at every sentence,
  with the same flags and counts. A draft has to take off just the pieces that the model says it must,
  and end with none spoiled. New pieces are taken off in many phrasings, and a draft still has to take
  off every original one.
- Generated parts files with no fluid or `spoiled by` are only refused if their parts block each other
  in a circle.
- Verbs with their particles and adverbs, words after a name, "&" and "+", and prohibitions with
  their lists are tried in many phrasings on the sample gearbox. So are asides, step numbers,
  contractions, commas that are left out, words before a name, lists, counts and repeated verbs,
  and "fit" as a noun, the bin, broken lines, second parts, names after "new", "avoid", and "by
  removing".
- Where a sentence names one part, "it" is compared with that name spelled out. After drawn clauses
  that name other parts, it must never move the last sentence's part. Fittings for later have to move
  nothing, and a fitting into a holder is compared with inspecting, "using" with "with", and "make sure
  you" with the bare command. None of these rules is proved.
- Generated headings of any level check which text a draft replaces.
- Saving is tried with signals, a full or failing disk, two editors at once, and another program
  that writes or deletes the file between saves or before Ctrl-S.
