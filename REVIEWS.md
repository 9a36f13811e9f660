# Reviews
Both bugs below have since been mended. So have the points for the owner, apart from those that README.md lists as limits.

## 2027-01-09, at 4684fce
One bug, and it's a rare one. Nothing was found wrong in the water, the acid, the races or the plans.

### Bug: starting a finished hill again saves over a later game, with no warning
**Input.**
1. Put src/golden/finished.json and finished.txt in caves/ as hill-1.json and hill-1.txt, and start the program. It shows that finished game.
2. While it's open, copy src/golden/after-round-1.json to caves/hill-1-game-2.json, as a backup or a synced folder might. That's an unfinished game for Mill Rising, with one round played.
3. Press r, y and Enter, and wait a second.

**The right answer.** hill-1-game-2.json keeps the game that was copied in. NOTES.md says that if a later game turns up, "saving fails until that's moved". The yes was for the finished game on the screen, and the question said only "Your finished cave will be kept."

**What it did.** It replaced that file with a new game for Alder Well, with no rounds played, and showed no warning. The copied game was lost. The same file is kept, and "Not saved" is shown, if it's named hill-1-game-3.json or if the game on the screen is unfinished.

### For the owner to decide
Each of these was seen, and each could be deliberate.
- **"Your cave is saved" isn't checked again.** Delete a finished game's two files while it's on the screen, and r still says "Your finished cave will be kept". After yes, the program's copy is gone too. Should yes save the cave again first?
- **Any file with the picture's name counts as the picture.** With hill-1.txt cut to 0 bytes, the finished game opens with "Your cave is saved", and the file stays empty. Should a wrong picture be reported?
- **A folder that's deleted and put back during play can't be saved to.** The screen says `Not saved: "caves": no such file or folder` although it's there again, and quitting loses every round since. NOTES.md says that the saves fail, but there's no way to rescue the game.
- **"Can't move on" stays in place of the line of keys.** Press n on a finished hill 1 with a damaged hill-2.json. The message stays even after that file is removed, until you leave the game. r works meanwhile but isn't offered, and the ticket asks for it "wherever it works". "Not saved" hides the keys too.
- **An edited save can turn a loss into a win,** as README.md warns. With `spring` changed to "middle" in finished.json, the screen says that you won, and the picture says that a rival did.

### What else was tried
- **The built program, on a terminal:** the ticket's cases 1 to 4; r, y, n and q in one burst, repeated, paused and with Alt or Ctrl; windows from 60 by 20 to 900 by 250; and the largest hill number.
- **Stopping it:** five signals in a race, at the question and on each side of choosing the new spring; Ctrl-Z; a closed terminal; and a kill a second after a round, with the terminal hung.
- **Its files:** writes that fail and then work again while a hill is started again, two copies at once, a save cut short, links, and a folder that also holds a pipe and a name that isn't UTF-8.
- **Whole games, in a test that isn't committed:** hills 1 to 90, with random turns, acid and Tab. Every sampled save read back the same, and every sampled frame showed all of its signs, widths and marks at 80 by 24.

## 2027-01-09, at 42a1bbb
A second look at the same code, where the review above didn't go. One more bug, which is also rare.

### Bug: Ctrl-Z just after a round leaves it unsaved, so a much later kill loses it
**Input.**
1. Put src/golden/after-round-1.json in caves/ as hill-1.json, and start the program from a shell.
2. Press Enter and play round 2. Press Ctrl-Z a tenth of a second after "Round 3 of 16" appears.
3. Wait five seconds, `kill -9` the program, and start it again.

**The right answer.** It opens at round 3. Rule 7 in NOTES.md says that a round that ended a second ago survives the program being killed, if the disk works.

**What it did.** It opened at round 2, in three tries of three. The round was still unsaved with Ctrl-Z at 0.2 seconds, and was saved with Ctrl-Z at 0.4 seconds, or with none. Two other cases go the same way:
- After a game's last round, the result and the final cave are lost. A game that had shown "Fern Keld runs" had no picture, and opened in the middle of round 15.
- After r, y, ← and Enter, the hill opens at the old game, although NOTES.md says that the new one "is saved within a second of my choice".

A plain `kill` or a closed terminal does save a suspended game.

### For the owner to decide
Each of these was seen, and each could be deliberate.
- **Quitting doesn't notice that an unfinished game's file has gone.** Open after-round-1.json as above. Delete the file or its folder, or cut the file short, and press q. It exits with 0 and no message, and saves nothing, so the last good copy is lost. NOTES.md says that the game is saved on quitting. Should q save it again, or say that it can't?
- **n moves on while the window is too small.** Open a finished hill 1 at 70 by 20, where it says that the game is waiting, and press n. A larger window then shows hill 2. Nothing is lost, but r does nothing there. Should n wait too?
- **Capital letters are ignored.** With Caps Lock on, R doesn't ask and Y doesn't answer, and nothing says why.
- **With NO_COLOR set, the white route and the blue water look like any other crack.** Only the numbers hint at the route, and README.md doesn't say that color is needed.

### What else was tried
- **Old saves:** five earlier releases were built, and made 120 saves, most in mid-race. Today's program opened them all, and the races that were played on all ended.
- **Damaged saves:** all 12,393 changes of one digit in a mid-race save. All but 45 were refused, and those played to the end of the round. Also a byte-order mark, CRLF, the same game twice, deep nesting, and a pipe or a folder in a save's place.
- **Starting it:** some 30 odd options and folders, including links, and with its input or output redirected or piped into itself.
- **The terminal:** 16 and 256 colors, pasted keys, keypad keys, a terminal's replies, and Space or Tab held down at up to 420 by 110. Also `fg`, `bg`, three signals and leaving the shell after Ctrl-Z in a race.
- **The screen, in a test that isn't committed:** whole games on hills 100 to 199, at up to 179 columns, both falling and waiting. No sampled frame had a label missing, or one over a spring's name.
- **The water:** one more unit in any crack, in every round of 180 bots' games, never cost that crack water. So the exception in README.md didn't turn up in 208,375 tries.
- **The advice:** a bot that just follows the plans, with no delay and two tries (water plan only, or cave plan first), won Mill Rising on all of hills 1 to 100, and each of the other springs on 93.
