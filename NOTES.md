# Notes

## Open questions about the spec
None.

## Rules that must always hold
1. Every step in a ceremony descends from a step that I taught, or from an event in the village's
   chronicle.
2. Whether a custom works depends on the actions still performed, whatever people believe about them.
3. A step whose benefit the villagers can plainly see is never dropped through forgetfulness.
4. On each visit, however long I slept before it, I get just one lesson, and one chance to explain or
   repair each ceremony. An order that's refused uses up neither.
5. Watching and asking never change history. The same seed and the same accepted deeds give the same
   centuries, from one version of the game to the next.
6. A repair never stops a ceremony from working, and never brings back or keeps up a harm.
7. A step that was performed when I left is never missing from the list on my next visit. It's there
   once, in its usual place, whatever befell it in between.
8. A resumed game goes on exactly as if I had never left, so leaving never wins me a second lesson, a
   second chance or different luck.
9. Once I've saved, the file that the last "Saved in" named still opens however the game is stopped,
   even if it's killed. It has every deed that was answered without "Could not save".
10. Saving never destroys a file that isn't this game's, or what another game has saved.
11. A save opens in every later version. A file that's cut short, damaged or not a save is refused and
    left alone, and never opens as some other history.
12. The village's history is the same whether I sleep through its centuries at once or one at a time.
13. No two people of one year share a name, and the person in an incident has the same name in the
    chronicle, the trace and the keeper's answer.
14. The chronicle says that a custom began to do good "again" just if it had worked since the lesson
    that began it, counting that lesson's day.

## Other rules that a player would notice

### Lessons and visits
- Teaching a craft afresh begins a new custom in place of the old, and spends the one chance with it.
  A ceremony can't be explained or repaired on the day it's taught.
- A step left out of a lesson can't be repaired into being. The craft has to be taught afresh.
- A lost step that I taught is always listed, and so can be repaired. One that began with an incident is
  listed for one visit: the next after I left it being performed, or the one on which I stop it. It
  can't be repaired after that. One that came and went while I was under isn't listed.
- In a ceremony, a step's number doesn't change during a visit. In a lesson, `drop` renumbers the steps
  after it.
- Typing `teach` or `watch` ends the watch of the ceremony before, even if the craft is misspelled or
  the order is refused. Step numbers are then refused until a lesson is open or a ceremony is watched.
- The centuries that I sleep through have no visits. So the chimneys, `chronicle` and the list of lost
  steps all go by the day that I left. `chronicle` ignores anything after it but `all`.
- The N of `sleep N` is digits alone, so "+3" and "3." are refused. A bad N is refused as such even in a
  lesson. It changes nothing, and leaves a watch or the lesson open.
- The end of the input is the same as `quit`. A lesson that wasn't finished with `done` is not taught.

### My own words
- My words, in a reason or an added step, are trimmed once, as I type them, and then repeated without
  being interpreted. A reason that's left with no words takes the usual ones, even if it had mine
  before. Trimming leaves out just these:
  - Any of . , : ; ! ? and … at either end.
  - Each matching pair of quotes around the whole, single or double, straight or curly. A pair stays if
    the same quote comes inside too, unless that's an apostrophe between two letters.
  - One leading "because" in an explanation, or "or else" or "lest" in a warning, whatever punctuation
    follows it. What remains is trimmed of marks and quotes again.
- An explanation that I begin with "because of" keeps its "because" wherever it would make no sense
  without: in the reply ("that it is because of the rot"), the trace and a harmful step's keeper's
  answer. A chant leaves it out.
- `add` lowers a first capital, even a name's, unless the rest of that word has a capital too.

### The centuries
- A step is impressive if it's showy in itself, uses a precious material or is backed by a warning.
  Any other is dull. Dull steps wither faster beside grand ones, and slower if they have a story.
- A hurried step still does its job, and a gesture doesn't. Growing never stops a step from working.
- Only precious materials run out, sooner if a lavish step uses them. People don't go back when the old
  material returns.
- A repair, or a step's being put right, keeps its material if that works and can be had. Otherwise it
  takes the best that can, and the step's trace names it.
- A benefit is plain if it shows there and then, as gutting's does, and only while there is one, so a
  step that's taught with a useless material can wither. The well's candle and the fog horn aren't
  plainly useful: their good is a disaster that doesn't happen, which nobody sees.
- Six steps are harmful: the fish lowered back into the sea, the stones in the channel, the goat in the
  well, the blessed water on the seed, the torches on the cliffs and the Holy Rag. If I try to repair
  one, I'm told to drop it if it's performed at any size, and otherwise that it's better left lost,
  unless my chance is already spent. People who understand that a step does harm may give it up.
- Reformers may ban a lavish step in an overgrown ceremony.
- A ceremony takes up no new incident while it has four steps from earlier ones. If a lost step's
  incident comes again, the step returns to its old place, and its trace starts from the new incident.
- The village grows toward 12 households, plus 20 for each custom that works.

### Saving
- FILE is one word, and may be any path whose folder exists. It's used and shown just as I typed it,
  even with quotes or `~`, and with no quoting for a shell. After "Saved in FILE", later deeds, a plain
  `save`, "Could not save" and the farewell all use that name, whatever becomes of the old one.
- `save` refuses a name that exists, unless it leads to this game's file, as ./isle does to isle. A hard
  link counts as another file. After a refused or failed `save`, the game keeps the file that it had,
  though one that fails at its very end may leave a whole file under the new name.
- `save` leaves a watch or an unfinished lesson open. Neither of those is in the file.
- A deed that can't be saved still happens. The next deed or `save` tries again, and `quit` doesn't.
- Of two games with one file, the first to do a deed keeps it, even if the second does just the same
  deed. A file that has been deleted or moved away is written afresh by the first deed or `save` of
  either. A save fails if another game has been in the middle of writing the same file for five seconds.
- The farewell offers `--resume` only if the last deed was saved, and nothing has changed or removed
  the file since. Otherwise it offers `--seed`, with no other warning.
- `--resume` can't be given with `--seed`.
