# Take Apart, Put Back

This is a terminal editor for people who write repair manuals. You describe a machine in a parts
file, and write how to take it apart in plain sentences, such as "Remove the four cover screws."

As you write, the editor shows which parts are on the bench. It flags a step that reaches through
something still fitted, or that would spill the oil. When the removal is done, it drafts the
reassembly, and writes the finished instructions with a list of what to order.

## A repair from start to end

Build the program, and open the sample repair of a gearbox:

    stet build
    cp examples/seal-change.txt tmp/repair.txt
    tmp/main examples/oiled-gearbox.parts tmp/repair.txt tmp/repair.md

The three files are the parts, the procedure and the finished instructions. The procedure is created
if it's missing, and is saved as you type. examples/gearbox.parts is the same gearbox with its oil
untracked.

1. Press Down a few times. The bench on the right fills as the caret passes each step, and the panel
   below says what that sentence moved. A part's name is cyan once a step about it has been
   understood.
2. Press Ctrl-End and type `Remove the cover.` The step turns red, and the panel says "No cover is
   fitted." That's a flag. Press Ctrl-U to clear the line again.
3. Press Ctrl-D. The editor adds a Reassembly section, which puts the parts back from the inside
   out, fits new ones where it has to, and refills the oil.
4. Press Ctrl-P to see the instructions, Enter to write them, and Ctrl-Q to quit.

The file tmp/repair.md now has 19 numbered steps, below this list:

    - 1 sealing washer, part number GX-1003
    - 1 gasket, part number GX-1110
    - 1 seal, part number GX-1120
    - 1 circlip, part number GX-1210
    - 1.8 L of oil, part number GX-9000

Instructions can only be finished when no step is flagged, every part is fitted, the bench is clear
and every fluid is full. F1 lists the other keys, and F2 counts every part and fluid at the caret.

## What's proved and what's tested

The editor turns each sentence into moves, such as "two screws from the machine to the bench". The
proofs start from those moves, so none of them says that a sentence was understood. A misread
sentence can give a wrong draft or order list with no flag, as [Limits](#limits) explains.

These things are proved, for any parts and any moves:

- **No piece appears or vanishes.** For each part, the numbers fitted, on the bench and discarded
  add up to the stock plus the replacements, and none is negative. A move shifts just the pieces
  that it names, or none if they aren't there or have no room. Nothing comes back out of the bin.
- **Faults are noticed.** A move is at fault just when its pieces aren't there or have no room, it
  reaches past a fitted part that's listed as blocking it, it fits a cover over a missing piece, it
  refits a piece that has to be replaced, or it takes off a piece that holds a full fluid. A
  procedure with any fault has at least one flagged step.
- **Fluids are followed.** A move empties a fluid just when it takes off a piece that drains or
  holds it. A filling is at fault just when the fluid is full, such a piece is off, or the filler is
  on. Until there's a fault, every such piece of a full fluid is fitted.
- **Spoiled pieces are counted.** A removal spoils every fitted piece of each part that's
  `spoiled by` it. It takes its own spoiled pieces first, or last if it's marked as being about new
  ones.
- **The plan for a draft is sound.** It only starts from steps with no fault, and never fits a cover
  before what lies beneath it. It reuses only pieces from the bench, and none that has to be
  replaced, and it never scraps a good piece to fit a new one. It has no fault, and ends with every
  part fitted, the bench clear, every fluid full and no piece counted as spoiled, as long as each
  part's stock and new pieces add up to less than 2^63.
- **The order list has the right counts.** It has each part that the moves fit new, once and in that
  number, and each fluid that's filled, with its number of fillings. Instructions are produced just
  when the procedure is finished, as described above.
- **An accepted parts file makes sense.** No parts block each other in a circle, and each filler is
  a single piece that nothing blocks, with no other role. Parts that a step joins are sorted so that
  none comes off before one that blocks it, or goes on after one.

Two things are checked each time. A draft's sentences have to read back as exactly the planned
moves, with no flag, or there's no draft. And instructions are only saved after a check that their
file isn't the parts file or the procedure, though that misses a symbolic link to a file that
doesn't exist yet.

Everything else is only tested. That includes:

- reading the parts file and the sentences, with their amounts, and which pieces "it" and "the new"
  mean
- that each faulty step gets a flag of its own, that a sound step gets none, and that joined parts
  move in their sorted order
- joining a draft's removals, refitting and fillings into one list, taking off no more than it must,
  and giving up only if a spoiled piece can't come off without a spill
- a fluid's total, the wording of flags and instructions, the screen and its counts, and saving.

The tests compare generated repairs, on machines of five parts and two fluids, with slow models that
follow each piece by itself (src/*_model.tests). Other tests try many phrasings on the sample
gearbox, and try saving with signals, a failing disk and other programs that write the same file.

## The parts file

    machine: GX-200 reduction gearbox
    untracked: sealant, burrs

    part: cover screw
      quantity: 4
      blocks: cover
      note: 25 Nm, in a cross pattern

    part: cover
      blocks: gasket

    part: gasket
      replace: yes
      spoiled by: cover
      number: GX-1110

    part: drain plug
    part: filler plug

    fluid: oil
      amount: 1.8 L
      drain: drain plug
      held by: cover, cover screw
      filler: filler plug

A part only needs its `part` line, which names it in the singular. Give `plural` if that's
irregular. `blocks` lists what can't be reached while the part is fitted, and `replace: yes` means
that a used piece can't go back. `number` is for the order list, and `note` is added to the drafted
step that fits the part. `untracked` lists things that a step may remove or work on without their
being counted.

`spoiled by` lists other parts, and needs `replace: yes`. When any piece of one of those comes off,
the pieces of this part that are fitted at that moment are spoiled, even new ones. That flags
nothing, but a draft takes them off and renews them. If you've closed the machine over one, the
draft opens it again, even if that orders a washer or the oil twice.

A fluid needs an `amount` and a `drain`, and may have a `number` and a `note` too. The amount is a
number above zero, with up to three decimals, and one word for its unit. `held by` lists the parts
that can't come off while the fluid is in. A `filler` has to be off for a filling. It's a single
piece that nothing blocks, with no other role for any fluid.

## Writing steps

Only commands are read, so "The seal must be discarded" moves nothing. Headings (`#`), text in
parentheses, and lines that start with `Note:`, `Caution:` or `Warning:` are for the reader alone.
Keep each sentence on one line.

- **To take a part off,** write "Remove the four cover screws". "Unscrew", "withdraw", "take off",
  "lift out" and "pry out" work too. Vaguer words, such as "ease out" or "lever free", are flagged.
- **To throw it away,** write "Discard the seal", or use "scrap", "throw away" or "put in the bin".
- **To put it back,** write "Refit two of the cover screws", or use "fit", "install", "put back" or
  "press in". A part that you mount in a vice or a tray, or only say to refit later, stays off.
- **To order a new one,** write "Fit a new seal". "Replace the seal" and "Renew the seal" also take
  the old one out. After a trial fit, "Refit the new bearings" orders no more.
- **To work on a part,** use any other verb, as in "Inspect the seal" or "Grease the seal lip".
  Nothing moves, but the part has to be within reach.
- **To drain a fluid,** remove its drain. A fluid starts full, and until it's empty, "Drain the oil"
  is flagged, and so is taking off a part that holds it.
- **To fill it,** refit all that keeps it in and remove its filler. Then write "Refill the oil" or
  "Fill the gearbox with 1.8 L of oil", which orders it too. "Change the oil" is flagged, so write
  the steps.

Steps can be joined, as in "Remove and discard the seal, then fit a new one." So can parts, as in
"Remove the plug with its washer" and "Refit the cover using a new gasket." Joined parts come off
outermost first, and go on innermost first.

"It" and "them" mean the last parts that a command was about, in this sentence or the one before.
But where a sentence has named just one part, as in "If the seal is worn, replace it", they mean
that part. A step is flagged if it isn't clear which is meant. If you take off a new piece that's
beside a spoiled one, call it "the new" one, or the draft can leave the spoiled one on.

A prohibition, such as "Do not remove the cover" or "Avoid using a screwdriver to remove the seal",
moves nothing. A command after it is still read, as in "Do not reuse the seal; replace it."

NOTES.md has the finer points of wording.

## Limits

The editor knows a fixed set of phrasings, and can misread others. So read the panel below the text
as you write, and check the draft and the order list.

### Mistakes that give no flag

- Some counts move the wrong pieces, or too few: "the other", "the remaining", "all", "then the
  other" and "on each side". Give the number, as in "Replace both bearings". Write "a through bolt"
  too, since "one through bolt" can be taken for the last part that you named.
- "It" and "them" can miss. "Them" after two sentences only means the second one's parts, and
  "Discard it" is dropped after an untracked name. After "Remove the key.", both "If the hose is
  worn, replace it" and "Replace it if the seal is worn" renew the key. Name the part.
- A list can lose its parts after an aside, as in "the seal and, if they are pitted, the bearings"
  or "the seal [12] and the bearings". Put the aside in parentheses.
- Some text that's no step is carried out: "It is not recommended to …", "Rather than …", "To avoid
  the need to …", "Do \*\*not\*\* …", bullets under "Do not:", and lines that start with "> Note:"
  or "Note 1:". Write a plain "Do not …" in each sentence, or start the line with `Note:`.
- "After you", "but first" and "after refitting" can hide a spill or a closed filler. Write the
  steps in the order in which they're done.
- "Pry open the cover", "Please heat …", "You must heat …" and "Heat bearing" aren't checked, and
  "4.Replace", "4.1" and "#1" can hide a step too. Start with the verb, put "the" and the part
  straight after it, and number a step as "4." with a space.
- Slackening counts as removing, as in "Unscrew the screws slightly". Write "loosen".
- "Change", "swap", "put in", "must be replaced" and "making sure you replace" order no part. Write
  "Replace the seal" or "Fit a new seal". "Pull the bearings", "Repeat for the gasket" and "by
  unscrewing the plug" move nothing, so write "Remove …".
- "Mark them to refit them …", "Refit it at reassembly", "Mount the cover in a fixture" and "In a
  vice, mount the cover" all fit the part now. Write "in order to refit", "on reassembly" or "Clamp
  the cover".
- A name ends at a small word such as "back", or at one that ends in "ly". So "Remove the cover back
  plate" takes the cover off, until that name is in the parts file.
- "Half fill", "Fill a jug with oil" and "Fill with oil (3 L)" are each a whole filling, while "Pour
  in the oil" and "Fill the gearbox" are none. Write "Fill with 1.8 L of oil", and put other uses of
  the oil in a `Note:`.
- Only a draft renews spoiled pieces. If you write the reassembly yourself, you can finish with one
  on.
- The finished steps are numbered afresh, so check any reference such as "Repeat step 3".
- Ctrl-Y pastes only the last cut, so paste before you cut again, or get the text back with Ctrl-Z.
- Text that couldn't be saved is lost if the terminal is closed. If you see "NOT SAVED", press
  Ctrl-S, or quit with Ctrl-Q and have your text printed.

### False flags and refusals

- A name that starts with a verb or a word in "ly", such as "drive shaft" or "supply hose", can get
  a false flag. Put "the" before it.
- Extra words around a name are taken to be about that part, so "Clean the bearing housing" has to
  reach the bearings. List the longer name under `untracked`. The same goes for "penetrating oil".
- A statement that starts as a command could, such as "Oil on the seal lip means a leak", is taken
  for one. Put it in a `Note:`.
- Units aren't converted, so write an amount as the parts file does.
- A second job in one file gets no draft. Give each job a file of its own.
