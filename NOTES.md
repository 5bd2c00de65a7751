# Notes

## Open questions
- SPEC.md doesn't say whether a diagonal step counts. Here it doesn't, so a cave can be played with four directions or with eight.
- SPEC.md gives no size. The package is meant for anything from one screen to some thousands of cells on a side.

## What must always hold
1. I can walk from the entrance to every floor cell, or else I get no cave and am told why.
2. A cell that I locked is exactly as I drew it.
3. The outer wall is solid, so nobody walks off the map.
4. The same seed and settings give the same cave, cell for cell, as the plain version does.
5. The entrance and the exit are two different floor cells, and no cell is a longer walk from the entrance than the exit.
6. I'm not refused a cave whose chambers could have been joined.
