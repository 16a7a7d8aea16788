# Notes

## Open questions about the spec
None.

## Rules that must always hold
1. Every step in a ceremony descends from a step that I taught, or from an event in the village's
   chronicle.
2. Whether a custom works depends on the actions still performed, whatever people believe about them.
3. A step whose benefit the villagers can plainly see is never dropped through forgetfulness.
4. On each visit I get one lesson, and one chance to explain or repair each ceremony. An order that's
   refused uses up neither.
5. Watching and asking never change history. The same seed and the same accepted deeds give the same
   centuries, from one version of the game to the next.
6. A repair never stops a ceremony from working, and never brings back or keeps up a harm.
7. A step that was performed when I left is never missing from the list on my next visit. It's there
   once, in its usual place, whatever befell it in between.
8. A resumed game goes on exactly as if I had never left, so leaving never wins me a second lesson, a
   second chance or different luck.
9. However the game is stopped, even if it's killed, its file still opens, with every deed whose reply
   I saw, unless it told me that it couldn't save.
10. Saving never destroys a file that isn't this game's, or what another game has saved.
11. A save opens in every later version. A file that's cut short, damaged or not a save is refused and
    left alone, and never opens as some other history.
12. The village's history is the same whether I sleep through its centuries at once or one at a time.
13. However long I sleep, I come up to just one lesson, and one chance with each ceremony.
14. Once I've saved, every deed that's answered without "Could not save" is in the file that the last
    "Saved in" named.
15. No two people of one year share a name.
16. The chronicle says "again" only of a custom that has worked before.

## Other rules that a player would notice
- A lesson starts from a craft that the game knows. The reasons, and any extra steps, can be in my own
  words, which the game repeats but doesn't interpret.
- For now, the game has no ending.
- A visit needn't have a lesson. A craft can be taught afresh, which replaces its ceremony and spends
  the one chance with it. A ceremony can't be explained or repaired on the day it's taught.
- A step left out of a lesson can't be repaired into being. The craft has to be taught afresh.
- A lost step that I taught is always listed, and so can be repaired. One that began with an incident is
  listed for one visit: the next after I left it being performed, or the one on which I stop it. It
  can't be repaired after that. One that came and went while I was under isn't listed.
- In a ceremony, a step's number doesn't change during a visit. In a lesson, `drop` renumbers the steps
  after it.
- The centuries that I sleep through have no visits. So the chimneys, `chronicle` and the list of lost
  steps all go by the day that I left, even in a resumed game.
- `chronicle` ignores anything after it but `all`.
- The N of `sleep N` is digits alone, so "+3" and "3." are refused. A bad N is refused as such even in a
  lesson. It changes nothing, and leaves a watch or the lesson open.
- If a lost step's incident comes again, the step returns to its old place, and its trace starts from
  the new incident.
- Typing `teach` or `watch` ends the watch of the ceremony before, even if the craft is misspelled or
  the order is refused. Step numbers are then refused until a lesson is open or a ceremony is watched.
- My own words, in a reason or an added step, are repeated as I typed them, less any of . , : ; ! ? and
  … at either end. A reason that's left with no words takes the usual ones, even if it had mine before.
- `add` lowers a first capital, even a name's, unless the rest of that word has a capital too.
- A matching pair of quotes around the whole is left out, single or double, straight or curly, even with
  those marks outside it, and so is another pair just inside it. A pair stays if the same quote comes
  inside too, unless that's an apostrophe between two letters.
- A leading "because" in an explanation, or "or else" or "lest" in a warning, isn't said twice, whatever
  punctuation follows it. What remains is trimmed in the same way, so a dash or a bracket stays.
- An explanation that I begin with "because of" keeps its "because" wherever it would make no sense
  without: in the reply ("that it is because of the rot"), the trace and a harmful step's keeper's
  answer. A chant leaves it out.
- Words are trimmed as they're typed, so those in an old save stay as that version trimmed them.
- A custom has at most one song and one warning at a time.
- A step is impressive if it's showy in itself, uses a precious material or is backed by a warning.
  Any other is dull. Dull steps wither faster beside grand ones, and slower if they have a story.
- A hurried step still does its job, and a gesture doesn't. Growing never stops a step from working.
- Only precious materials run out, sooner if a lavish step uses them. People who understand the step,
  or can see its benefit, choose a substitute that works, and others one that looks the same. They
  don't go back when the old material returns.
- A repair, or a step's being put right, keeps its material if that works and can be had. Otherwise it
  takes the best that can, and the step's trace names it.
- A benefit is plain if it shows there and then, as gutting's does. The well's candle and the fog horn
  aren't plainly useful: their good is a disaster that doesn't happen, which nobody sees.
- A benefit is plain only while there is one, so a step that's taught with a useless material can wither.
- Six steps are harmful: the fish lowered back into the sea, the stones in the channel, the goat in the
  well, the blessed water on the seed, the torches on the cliffs and the Holy Rag. A repair of one is
  refused. I'm told to drop it if it's performed at any size, and otherwise that it's better left lost,
  unless my chance is already spent. I can explain, sing, warn about or drop one like any other step.
- People who understand that a step does harm may give it up.
- Reformers may ban a lavish step in an overgrown ceremony, unless it's understood or plainly useful.
- A ceremony takes up no new incident while it has four steps from earlier ones.
- Each incident of a year befalls a different person, who has the same name in the chronicle, the trace
  and the keeper's answer. That holds in old saves too.
- A custom "began to do good again" if it had worked since the lesson that began it, counting that
  lesson's day. Otherwise it "began to do good". Teaching a craft afresh begins a new custom.
- The village grows toward 12 households, plus 20 for each custom that works.
- The end of the input is the same as `quit`. A lesson that wasn't finished with `done` is not taught.
- A deed is a lesson taught, an accepted use of a chance or a sleep of any length. Only a deed or `save`
  writes the file, and a game that's never saved writes nothing.
- FILE is one word, and may be any path. Its punctuation is kept, even quotes and `~`, and its folder
  has to exist. The farewell shows it as it is, with no quoting for a shell.
- `save` works at any time, costs nothing, and leaves a watch or an unfinished lesson open. Neither of
  those is in the file.
- `save` refuses a name that exists, unless it leads to this game's file, as ./isle does to isle. A hard
  link counts as another file. After a refused or failed `save`, the game keeps the file that it had.
- After "Saved in NAME", the game's file is NAME, as I typed it. Later deeds, a plain `save`, "Could not
  save" and the farewell all use it, whatever becomes of the old name.
- A `save` under a new name that fails at its very end may leave a whole file, which isn't this game's.
- A deed that can't be saved still happens, and its reply says so. The next deed or `save` tries again,
  and `quit` doesn't.
- A file that something else has changed can't be written, even if a second game did just the same
  deed. Of two games with one file, the first to do a deed keeps it.
- If the game's file has been deleted or moved away, the next deed or `save` writes it afresh. If two
  games had it, it goes to the one that does so first.
- A save fails if another game has been in the middle of writing the same file for five seconds.
- The farewell offers `--resume` only if the last deed was saved, and nothing has changed or removed
  the file since. Otherwise it offers `--seed`, with no other warning.
- `--resume` can't be given with `--seed`.
