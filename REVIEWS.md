# Reviews

## 2027-01-09, at fcfaca8

Three small bugs. None is in how a village's history unfolds, and none destroys a save.

### What I tried
All of it was on the built program.
- **Play.** 400 generated games of 14 visits, with sleeps of 1 to 100 centuries, 8,104 remedies and
  2,025 resumes. No step went missing, was listed twice or changed its number. No plain benefit was
  forgotten, no repair broke a ceremony, and there was no second chance. Resumed games matched, and
  `sleep N` gave the chronicle of N plain sleeps, even a century later.
- **Typing.** Odd numbers after `sleep`, the largest and smallest seeds, punctuation, `%` and emoji in
  my own words, and the game piped into itself.
- **Files.** 26 odd names. A save cut short at each byte, and with a bit changed in each byte. A file
  that's deleted, moved or replaced during play, by a pipe, a folder, a link or other contents. 150
  kills, and 100 races of four games for one file. I didn't try permissions, a full disk or a power cut.
- **Size.** 1,000 tended centuries resume in 0.06 s. A 9 MB song, 1,000 added steps and 200,000 sleeps
  all save and resume. Time grows in step with the centuries: 100,000 with six customs resume in 5 s.

### Bugs, worst first

**1. After "Saved in isle", deeds can go to another file without warning.** It takes a game that was
resumed through a link.

    printf 'save isle\nsleep\n' | tmp/main --seed 1
    ln -s isle latest
    { echo 'save isle'; sleep 1; rm latest; echo 'sleep 5'; } | tmp/main --resume latest
    tmp/main --resume isle

- Right: isle opens in the year 600. The game said "Saved in isle. From now on, all that you do is
  saved there as you do it", nothing else touched isle, and rule 9 promises every deed that was answered.
- Seen: isle opens in the year 100, and there was no "Could not save". The sleep is in a new, ordinary
  file called latest, which only the farewell mentions.
- If the link is pointed at another save and not removed, the sleep gets "Could not save in latest".
  `save isle` is then refused with "There is already something called isle", though it's this game's file.

**2. Ordinary punctuation doubles the words and quotes around my reasons.** NOTES.md says that a leading
"because" or "or else" isn't said twice, and that quotes around the whole and punctuation at the ends
are left out. After `teach fish`:

| Typed | Right | Seen |
|-|-|-|
| `warn 5 or else... the sea will rise` | one "or else" | `or else or else... the sea will rise.` |
| `explain 2 because, you see, rot starts there` | one "because" | `because because, you see, rot starts there.` |
| `sing 3 "out with the red".` | `sing: "out with the red".` | `sing: ""out with the red"".` |
| `sing 3 “out with the red”` | `sing: "out with the red".` | `sing: "“out with the red”".` |
| `sing 3 'out with the red'` | `sing: "out with the red".` | `sing: "'out with the red'".` |
| `explain 2 who eats guts?` | one mark at the end | `because who eats guts?.` |

Once the lesson is taught, the ceremony and its keeper repeat them, as in "It must be done, or else or
else... the sea will rise."

**3. The chronicle says that a custom does good "again" when it never has.** With `--seed 8`, type
`teach fish`, `drop 4`, `done`, `sleep`, `chronicle`.
- Right: the year 76 is the first time that it does any good. The reply to `done` was "It does not
  work", and the chronicle is meant to be the true record.
- Seen: "76  The custom of salting fish began to do good again."

### For the owner to decide
These follow the tickets or NOTES.md, or aren't covered by them, but could hurt a player.
- **Quitting with unsaved deeds gives no warning, and doesn't try to save.** Type `save isle` and
  `sleep 9`, delete isle, and `quit`. The village is gone, and the only sign is that the farewell offers
  `--seed`. After a "Could not save" whose cause has passed, `quit` likewise leaves the file a deed
  behind, and doesn't mention that it still holds the rest. Should `quit` try once more, or say so?
- **A moved file goes to whichever game acts next.** Resume isle in two games, `sleep 3` in the first,
  move isle away, and `sleep` in the second. The second writes a new isle with its own history, and the
  first can no longer save there. The moved file is safe.
- **A long sleep can cost the chance to repair a step.** With `--seed 1`, `teach fish` and `done`, three
  plain sleeps list the lost goose and sneeze. `sleep 3` lists neither, so they can't be traced or
  repaired, and the other steps have different numbers. The same goes for an incident that helps.
- **The farewell's `--resume FILE` can't always be typed as it's shown.** `save "isle"` makes a file with
  quotes in its name, which `--resume "isle"` in a shell won't find. `save Tam's` needs quoting too.
  `save ~/isle` gets "Could not save", with no hint that `~` isn't understood.
- **`chronicle` ignores any word but `all`.** So `chronicle all.` reads only from the last visit, and
  doesn't say so.
