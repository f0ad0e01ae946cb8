# Notes

## Open questions
- SPEC.md speaks of a "fraction" of the demands, and doesn't say whether it stops at 1. It doesn't
  here: a share of 3/2 tells a planner that every demand could grow by half.
- SPEC.md doesn't say whether a link runs one way or both. A link is one-way unless it's marked
  two-way, and then both directions share its one capacity.

## Rules that must always hold
1. No link is given more than its capacity, by even the smallest fraction.
2. Every demand gets exactly the same share of what it asked for.
3. Every route is a real path, from its demand's source to its destination.
4. No plan, however it was found, carries a larger share than the bound.
5. The bound is as close to the share as I asked for, unless I limited the work.
6. The highest prices are on the links that hold the share back.
