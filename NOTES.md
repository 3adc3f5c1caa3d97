# Notes

## Open questions
- **What if both groups list the same position?** A whole region around it would be equally far from both, so there is no line to draw. The file is refused.
- **What if the ignored islet is all that its group has?** The report then has no second line, and all of that group's area changes sides.
- **How large may a coordinate be?** The spec doesn't say. Anything beyond ±1,000,000,000 m, 25 times around the Earth, is refused as a mistake. That's the range in which the exact comparisons fit the machine's numbers.

## Rules that must always hold
1. Every turning point is exactly as far from one group as from the other.
2. The points named for a stretch are the nearest ones all along it.
3. No part of the line inside the study area is left out. In particular, a closed loop around an isolated islet is never dropped.
4. The groups' areas add up to the whole study area, both exactly and as printed.
5. Ignoring an islet never gains its own group any area, and what that group loses the other gains.
