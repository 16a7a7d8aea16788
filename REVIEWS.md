# Reviews

## 2027-01-09, at fcfaca8

Three small bugs. None is in how a village's history unfolds, and none destroys a save.

### What I tried
All of it was on the built program.
- **Play.** 400 generated games of 14 visits, with sleeps of 1 to 100 centuries, 8,104 remedies and
  2,025 resumes. No step went missing, was listed twice or changed its number. No plain benefit was
  forgotten, no repair broke a ceremony, and there was no second chance. Resumed games matched, and
  `sleep N` gave the chronicle of N plain sleeps, even a century later.
- **Typing.** Odd numbers after `sleep`, the largest and smallest seeds, punctuation, `%` and emoji in
  my own words, and the game piped into itself.
- **Files.** 26 odd names. A save cut short at each byte, and with a bit changed in each byte. A file
  that's deleted, moved or replaced during play, by a pipe, a folder, a link or other contents. 150
  kills, and 100 races of four games for one file. I didn't try permissions, a full disk or a power cut.
- **Size.** 1,000 tended centuries resume in 0.06 s. A 9 MB song, 1,000 added steps and 200,000 sleeps
  all save and resume. Time grows in step with the centuries: 100,000 with six customs resume in 5 s.

### Bugs, worst first

**1. After "Saved in isle", deeds can go to another file without warning.** It takes a game that was
resumed through a link.

    printf 'save isle\nsleep\n' | tmp/main --seed 1
    ln -s isle latest
    { echo 'save isle'; sleep 1; rm latest; echo 'sleep 5'; } | tmp/main --resume latest
    tmp/main --resume isle

- Right: isle opens in the year 600. The game said "Saved in isle. From now on, all that you do is
  saved there as you do it", nothing else touched isle, and rule 9 promises every deed that was answered.
- Seen: isle opens in the year 100, and there was no "Could not save". The sleep is in a new, ordinary
  file called latest, which only the farewell mentions.
- If the link is pointed at another save and not removed, the sleep gets "Could not save in latest".
  `save isle` is then refused with "There is already something called isle", though it's this game's file.

**2. Ordinary punctuation doubles the words and quotes around my reasons.** NOTES.md says that a leading
"because" or "or else" isn't said twice, and that quotes around the whole and punctuation at the ends
are left out. After `teach fish`:

| Typed | Right | Seen |
|-|-|-|
| `warn 5 or else... the sea will rise` | one "or else" | `or else or else... the sea will rise.` |
| `explain 2 because, you see, rot starts there` | one "because" | `because because, you see, rot starts there.` |
| `sing 3 "out with the red".` | `sing: "out with the red".` | `sing: ""out with the red"".` |
| `sing 3 “out with the red”` | `sing: "out with the red".` | `sing: "“out with the red”".` |
| `sing 3 'out with the red'` | `sing: "out with the red".` | `sing: "'out with the red'".` |
| `explain 2 who eats guts?` | one mark at the end | `because who eats guts?.` |

Once the lesson is taught, the ceremony and its keeper repeat them, as in "It must be done, or else or
else... the sea will rise."

**3. The chronicle says that a custom does good "again" when it never has.** With `--seed 8`, type
`teach fish`, `drop 4`, `done`, `sleep`, `chronicle`.
- Right: the year 76 is the first time that it does any good. The reply to `done` was "It does not
  work", and the chronicle is meant to be the true record.
- Seen: "76  The custom of salting fish began to do good again."

### For the owner to decide
These follow the tickets or NOTES.md, or aren't covered by them, but could hurt a player.
- **Quitting with unsaved deeds gives no warning, and doesn't try to save.** Type `save isle` and
  `sleep 9`, delete isle, and `quit`. The village is gone, and the only sign is that the farewell offers
  `--seed`. After a "Could not save" whose cause has passed, `quit` likewise leaves the file a deed
  behind, and doesn't mention that it still holds the rest. Should `quit` try once more, or say so?
- **A moved file goes to whichever game acts next.** Resume isle in two games, `sleep 3` in the first,
  move isle away, and `sleep` in the second. The second writes a new isle with its own history, and the
  first can no longer save there. The moved file is safe.
- **A long sleep can cost the chance to repair a step.** With `--seed 1`, `teach fish` and `done`, three
  plain sleeps list the lost goose and sneeze. `sleep 3` lists neither, so they can't be traced or
  repaired, and the other steps have different numbers. The same goes for an incident that helps.
- **The farewell's `--resume FILE` can't always be typed as it's shown.** `save "isle"` makes a file with
  quotes in its name, which `--resume "isle"` in a shell won't find. `save Tam's` needs quoting too.
  `save ~/isle` gets "Could not save", with no hint that `~` isn't understood.
- **`chronicle` ignores any word but `all`.** So `chronicle all.` reads only from the last visit, and
  doesn't say so.

## 2027-01-09, second review, at 9d9b706

Two small bugs, both in the wording. Neither changes a village's history or loses a save. The code is
the same as at the review above, so its three bugs still stand.

### What I tried
I looked where that review didn't, on the built program.
- **Whether the tellings agree.** In 300 generated games I watched 9,644 ceremonies, and asked about and
  traced all 82,661 steps. Each verdict and its symptoms followed from the printed steps. Each trace
  added up to the step's size and material, and to what its keeper said. The chronicle agreed about
  origins, bans, shortages and verdicts.
- **Older versions.** 300 saves made by 13bdee0 resume as the same game. The same seeds and deeds give
  what cfe4036 gave, and the same lessons and sleeps give the chronicle that f4360c5 did.
- **Permissions and a failing disk.** Read-only and unreadable files, read-only and unlistable folders,
  and a limit on file size. 1,115 runs with an I/O error, a full disk or a kill injected at one file
  call after another. Once a game had said "Saved", its file always opened, with every answered deed
  that hadn't got a "Could not save". A game that stalls while writing holds up a second for five
  seconds, and none that uses another file. I didn't cut the power, but both syncs come before the reply.
- **Typing.** Ctrl-C, Ctrl-D and a hang-up at a terminal, closed input, full output, other scripts,
  bytes that aren't UTF-8, and ordinary ways of wording a reason, a step or a material.

### Bugs, worst first

**1. An explanation that begins "because of" is read back as nonsense.** With `--seed 2`, type
`teach fish`, `done`, `sleep`, `watch fish`, `explain 4 because of the rot`, `trace 4`.
- Right: my words whole, as in `The Islander told them: "Because of the rot."` NOTES.md says that they're
  repeated as I typed them, and that a leading "because" isn't said twice. Here it isn't said at all.
- Seen: `You tell them that of the rot.`, and in the trace for good, `The Islander told them: "Of the rot."`
- The keeper of a harmful step does it too. With `--seed 24`, `teach well`, `done`, `sleep`, `watch well`,
  `explain 7 because of the dung` and `ask 7` give `The Islander told us: 'of the dung'.`

**2. The chronicle has the drowned and the newborn doing a grown villager's deeds.** Type `teach channel`,
`done`, `sleep`, `teach fish`, `done`, `sleep`, `chronicle`.
- Right: two different people, since the chronicle is the true record and not one of the keepers' myths.
- Seen, with `--seed 18`: "111 Tam Eelwright drowned in the channel", and next, "111 A boat was lost with
  all hands, and Tam Eelwright gave the crew's share of the catch back to the sea."
- Seen, with `--seed 218`: "168 Tam Dryfoot was born in the middle of the work", and next, "168 A stranger
  claimed to be the Islander, and ate for a month. Tam Dryfoot held him under to make sure."
- Those lines give such a pair with 12 of the seeds from 0 to 399.

### For the owner to decide
- **`drop` in a lesson renumbers the steps after it.** NOTES.md says that a step's number doesn't change
  during a visit. But `teach fish`, `drop 1`, `drop 3` leaves out the salting, where the first list's 3
  was the rinsing. The list is printed again each time, but only `cancel` gets a step back. Should the
  numbers stay, or is the rule only about ceremonies?
- **`add` puts a first capital into lower case, even a name's.** `add Morris dance on the quay` is performed
  as "They morris dance on the quay." That suits `add Bow to the gulls`, but NOTES.md says that my words
  are repeated as I typed them, and doesn't list this exception.
- **A failed `save` can leave a file that the game then disowns.** If the disk fails as the folder is
  synced, the first `save isle` gets "Could not save", though isle is there and opens. Another `save isle`
  gets "There is already something called isle", and isle stays at the day of the first. To see it:

      printf 'save isle\nsleep\nsave isle\n' |
        strace -o /dev/null -e inject=fsync:error=EIO:when=2 tmp/main --seed 1
