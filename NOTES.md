# Notes

## Open questions
None.

## Rules that must always hold
1. As much water leaves each junction as enters it, so all the rain comes out at the springs.
2. A crack never narrows.
3. A drop widens the rock by no more than the whole units of acid that it carries.
4. A crack that I widen gets a larger share of its junction in later rounds, where it has a neighbor to take that from.
5. I win only when my spring has captured the water and has a cave.
6. My final cave is saved, and no later game overwrites it.
7. A round that ended a second ago survives the program being killed, if the disk works.
8. Every game that has been saved so far still opens, even one saved in mid-race.
9. At a junction where I'm waiting, my keys act in the order that I press them, however quickly.
10. A forecast is exactly what my spring would show if its marks, and nothing else, were dug.
11. The marks never add up to more acid than I have.
12. Showing or switching plans never changes the rock, my acid or the race.
13. Nothing is started again without my yes.
14. A hill that I start again plays exactly as it would in a new folder.
15. Starting one hill again never changes another hill.
16. A save never replaces a game that I wasn't playing.
17. I never leave a game unsaved without being told.
18. Once the screen shows a round's end, a game's result or a restarted hill's first round, suspending never leaves that unsaved, if the disk works.

## Other rules
- Fresh cracks are 1 to 3 wide. One that's 9 wide is no longer a tight place, and takes no acid.
- Each of the five sinkholes gets the same rain, and water only runs downhill. A junction shares its water by how easily each crack, and the easiest way on from it, lets water through. That goes with the cube of the width.
- Once I steer a waiting drop, at a junction or a sinkhole, it's in the crack that I chose. The next Space widens that crack, and the next turn is for the junction below it. Space before the turn widens the crack above, and so does Space after a turn that no crack takes.
- A turn that's chosen while I'm falling can be changed until I've left the junction, and until then Space widens the crack that I'm in.
- Tab switches plans between rounds or in a race. It does nothing while I'm choosing a spring, or paused, or once the game is over. My choice is saved whenever the game is. New games, and those saved before there were plans, start on the cave plan.
- The cave plan is the route that needs the least digging. The water plan is the one whose marks would leave my spring the most water, counted exactly and not in percent. Of equals, it's the one that needs the least digging before its marks, and then the one that turns further left where they first differ.
- Each unit of my acid in turn is marked on the route's narrowest crack, counting the marks so far, and on the earliest of equals. Nothing goes past 9, so acid may be left over. A marked crack shows its width and its mark, even if it's 6 or wider.
- Between rounds, each sinkhole shows my spring's percentage after its marks, or × if it has no route. For the chosen one, I'm also told what my spring would have left to dig, by any route. Forecasts leave out the rivals' digging.
- In a race, the marks are spread over the crack that I'm in and the white cracks ahead, from the acid that I have left and the widths as they now are. While I wait at a junction, I'm in the crack above. With no way to my spring, or once I'm out, there are no marks.
- In a race, the water plan's route stays put while I follow it, whatever is widened. It's worked out afresh, starting with the crack that I'm in, when I enter a crack that's off it, switch to it or reopen the game. The cave plan's route moves as cracks are widened.
- Between rounds, each spring shows how the last round changed its shown percentage, even after reopening. There's no change shown before round 1, in a race or once the game is over, and a game that was saved before this was kept shows none until its next round ends.
- Once I have a cave, the cave plan's advice points me to Tab.
- Widening speeds a drop at once, but changes the flow only when the round ends, which is when all three drops are out.
- Once my drop is out, and not before, the race runs four times as fast.
- Acid that isn't spent is lost. A rival carries 3, or 4 after coming second, or 5 after coming first. The player wins a dead heat.
- A spring runs when it has over half of the water and a cave. A cave counts whoever dug it.
- I lose if a rival's spring runs first, and draw if the rains end with no spring running.
- A hill's number always gives the same cracks. Each spring starts with at least 28% of the water, and can be reached from at least four sinkholes.
- Percentages are rounded up, so 51% always means more than half, and they may add up to over 100.
- The game is saved after each round, before that's shown, and on quitting, Ctrl-Z or a signal, even in mid-race. A race needn't be saved while it runs, so a kill, or a signal while the terminal is hung, can lose that one race.
- Between rounds, or once the game is over, r asks "Start this hill again?". It does nothing in a race, or while I'm paused or choosing a spring. y says yes, n or Esc says no, q saves and quits, and other keys do nothing. While the window is too small, r does nothing and the question waits.
- After yes, I choose a spring on the fresh hill, starting on the one that I had. Until I've chosen, the old game is still the hill's. The new one is saved as soon as I choose, and from then on like any other.
- Starting again replaces an unfinished game. A finished one keeps its file and its picture, whether won, lost or drawn, and the new game takes the hill's next number. A hill always opens at its highest number.
- A finished game isn't started again until its cave is saved (rule 6), so if that save fails, yes only shows why. An unfinished one is started again even if saving fails, and its save is tried again until I've chosen a spring.
- If a hill's latest game is deleted or put back to an earlier round, and its picture is still there, the hill won't open until the picture is moved. If another game, finished or not, a later game, a picture or a damaged file turns up in the way of the game that I'm playing, saving fails until that's moved.
- A save may replace only what this run opened or wrote in that file, including a write that was reported as failed. So an earlier round from this run that's put back is replaced, and one from before this run isn't. A copy of the very game that's being saved counts as mine.
- A finished game whose picture has gone gets a new one when it's opened. Whenever I leave a finished game, a signal included, its save and its picture are put back if they've gone, even beside a later game. If that fails, n and y show "Not saved" and stay on that game until I press them again.
- Quitting puts a missing save back, even if I've played nothing. That includes the old game, if I've started again and haven't chosen a spring. A game that's already saved just as I leave it needs no writing, even on a full disk.
- If the last save fails, as when a damaged save or another game is in the way or the folder has gone, the program says that it can't save. It exits with 1, unless a signal stopped it, when it still ends by that signal.
- A save that fails is tried again, and "Not saved" stays until one works. "Can't move on" goes five seconds after the last n that couldn't open the next hill. Each takes a row from the top of the hill, so the springs, the line below them and the line of keys can still be read. The screen never says both "Not saved" and "Your cave is saved".
- Only one copy of the program can use a folder at a time. If the folder is moved during play, the saves follow it, and if it's deleted they fail. The folder can be a link, but the files in it can't.
- A damaged file is refused and left alone. So is one that breaks the rules: its cracks have to be its hill's own, no narrower than they were, and no wider than the acid allows.
- The race stands still while the window is too small.
