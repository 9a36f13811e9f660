# Notes

## Open questions
- SPEC.md doesn't say when a spring "runs". Here it has to get more than half of the hill's water, and have a cave that leads to it from a sinkhole.
- It doesn't say whether the player can lose. Here a rival's spring can run first, or the rains can end.

## Rules that must always hold
1. As much water leaves each junction as enters it, so all the rain comes out at the springs.
2. A crack never narrows.
3. A drop widens the rock by no more than the whole units of acid that it carries.
4. A crack that I widen draws more of the water in later rounds, at its neighbors' cost.
5. I win only when my spring has captured the water and has a cave.
6. My final cave is saved, and no later game overwrites it.
