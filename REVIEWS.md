# Reviews

## 2027-01-09, at 4684fce
One bug, and it's a rare one. Nothing was found wrong in the water, the acid, the races or the plans.

### Bug: starting a finished hill again saves over a later game, with no warning
**Input.**
1. Put src/golden/finished.json and finished.txt in caves/ as hill-1.json and hill-1.txt, and start the program. It shows that finished game.
2. While it's open, copy src/golden/after-round-1.json to caves/hill-1-game-2.json, as a backup or a synced folder might. That's an unfinished game for Mill Rising, with one round played.
3. Press r, y and Enter, and wait a second.

**The right answer.** hill-1-game-2.json keeps the game that was copied in. NOTES.md says that if a later game turns up, "saving fails until that's moved". The yes was for the finished game on the screen, and the question said only "Your finished cave will be kept."

**What it did.** It replaced that file with a new game for Alder Well, with no rounds played, and showed no warning. The copied game was lost. The same file is kept, and "Not saved" is shown, if it's named hill-1-game-3.json or if the game on the screen is unfinished.

### For the owner to decide
Each of these was seen, and each could be deliberate.
- **"Your cave is saved" isn't checked again.** Delete a finished game's two files while it's on the screen, and r still says "Your finished cave will be kept". After yes, the program's copy is gone too. Should yes save the cave again first?
- **Any file with the picture's name counts as the picture.** With hill-1.txt cut to 0 bytes, the finished game opens with "Your cave is saved", and the file stays empty. Should a wrong picture be reported?
- **A folder that's deleted and put back during play can't be saved to.** The screen says `Not saved: "caves": no such file or folder` although it's there again, and quitting loses every round since. NOTES.md says that the saves fail, but there's no way to rescue the game.
- **"Can't move on" stays in place of the line of keys.** Press n on a finished hill 1 with a damaged hill-2.json. The message stays even after that file is removed, until you leave the game. r works meanwhile but isn't offered, and the ticket asks for it "wherever it works". "Not saved" hides the keys too.
- **An edited save can turn a loss into a win,** as README.md warns. With `spring` changed to "middle" in finished.json, the screen says that you won, and the picture says that a rival did.

### What else was tried
- **The built program, on a terminal:** the ticket's cases 1 to 4; r, y, n and q in one burst, repeated, paused and with Alt or Ctrl; windows from 60 by 20 to 900 by 250; and the largest hill number.
- **Stopping it:** five signals in a race, at the question and on each side of choosing the new spring; Ctrl-Z; a closed terminal; and a kill a second after a round, with the terminal hung.
- **Its files:** writes that fail and then work again while a hill is started again, two copies at once, a save cut short, links, and a folder that also holds a pipe and a name that isn't UTF-8.
- **Whole games, in a test that isn't committed:** hills 1 to 90, with random turns, acid and Tab. Every sampled save read back the same, and every sampled frame showed all of its signs, widths and marks at 80 by 24.
