# Notes

## Open questions
None.

## Rules that must always hold
1. As much water leaves each junction as enters it, so all the rain comes out at the springs.
2. A crack never narrows.
3. A drop widens the rock by no more than the whole units of acid that it carries.
4. A crack that I widen gets a larger share of its junction in later rounds, where it has a neighbor to take that from.
5. I win only when my spring has captured the water and has a cave.
6. My final cave is saved, and no later game overwrites it.
7. I never leave a game unsaved without being told. If the disk works, a round that ended a second ago survives a kill, and suspending never leaves unsaved a round's end, a result or a restarted hill's first round that the screen has shown.
8. Every game that has been saved so far still opens, even one saved in mid-race.
9. At a junction where I'm waiting, my keys act in the order that I press them, however quickly.
10. A forecast is exactly what my spring would show if its marks, and nothing else, were dug.
11. The marks never add up to more acid than I have.
12. Showing or switching plans never changes the rock, my acid or the race.
13. Nothing is started again without my yes.
14. A hill that I start again plays exactly as it would in a new folder.
15. Starting one hill again never changes another hill.
16. A save never replaces a game that I wasn't playing.

## Other rules
These are the ones that neither SPEC.md nor README.md gives.

### The hill
- A hill's number always gives the same cracks, which start 1 to 3 wide. Each spring starts with at least 28% of the water, and can be reached from at least four sinkholes.
- Each of the five sinkholes gets the same rain. A junction shares its water by how easily each crack, and the easiest way on from it, lets water through. That goes with the cube of the width.
- A cave counts whoever dug it.

### Races
- A crack that's 9 wide takes no acid, and acid that isn't spent is lost. A rival carries 3, or 4 after coming second, or 5 after coming first.
- Widening speeds a drop at once. A round ends when all three drops are out, and runs four times as fast once mine is.
- Once I steer a waiting drop, my next turn is for the junction below. A turn that no crack takes changes nothing. One that's chosen while I'm falling can be changed until I've left the junction, and until then Space widens the crack that I'm in.

### Plans
- Tab works only between rounds or in a race. My choice is saved with the game. New games, and those saved before there were plans, start on the cave plan, whose advice points me to Tab once I have a cave.
- The water plan's route is the one whose marks would leave my spring the most water, counted exactly and not in percent. Of equals, it's the one that needs the least digging before its marks, and then the one that turns further left where they first differ.
- In a race, that route is worked out afresh, from the crack that I'm in, only when I enter a crack that's off it, switch to it or reopen the game. The cave plan's route moves as cracks are widened.
- Each unit of my acid in turn is marked on the route's narrowest crack, counting the marks so far, and on the earliest of equals. Nothing goes past 9, so acid may be left over. In a race, the route includes the crack that I'm in, and the widths are as they now are. With no way to my spring, or once I'm out, there are no marks.

### The screen
- A marked crack shows its width and its mark, even if it's 6 or wider. What a forecast leaves to dig is by any route.
- The change in a spring's shown percentage appears only between rounds, even after reopening. There's none before round 1, and a game that was saved without it shows none until its next round ends.
- While I'm paused or the window is too small, the race stands still, and Tab and r do nothing. While r's question is open, only its answers and q work, and it waits if the window is too small.
- "Not saved" stays until a save works, and is never shown with "Your cave is saved". "Can't move on" goes five seconds after the last n that couldn't open the next hill. Each takes a row from the top of the hill, so the springs, the line below them and the line of keys can still be read.

### Saving
- The game is saved after each round, before that's shown, and on quitting, Ctrl-Z or a signal, even in mid-race. A kill, or a signal while the terminal is hung, can lose the race that's running.
- A save that fails is tried again. If the last one fails after a signal, the program says so, and still ends by that signal.
- A save may replace only an unfinished game that this run opened or wrote in that file, even by a write that was reported as failed. A copy of the very game that's being saved counts as mine, and needs no writing, even on a full disk.
- A later game of the hill, or a picture with no finished game, also makes saving fail until it's moved. But a finished game's own save and picture are put back even beside a later game. Its picture is also put back when it's opened.
- n and y leave a finished game only once its cave is saved (rule 6). If that fails, they show "Not saved", and I have to press them again. An unfinished game is started again even if saving it fails.
- After yes, I choose a spring, starting on the one that I had. Until I've chosen, the old game is the one that's saved, or put back. The new one is saved as soon as I choose.

### Opening
- Only one copy of the program can use a folder at a time. If the folder is moved during play, the saves follow it. The folder can be a link, but the files in it can't.
- A damaged save is refused and left alone. If a hill's latest game is deleted or put back to an earlier round, and its picture is still there, the hill won't open until the picture is moved.
