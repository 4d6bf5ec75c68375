# Notes

## Open questions about the spec
- How hard should a puzzle be? The spec names experienced solvers, and three kinds of reasoning.
  The solver uses those, and the ban on pools, and never tries a guess to see where it leads.
- What if no placing of the numbers lets the solver finish? Some maps have none, so the maker may
  also regrow the islands around the place where the solver is stuck.

## Rules that must always hold
1. Each island contains one number, and that number is how many cells it has.
2. Different islands never share an edge.
3. The water is all connected, and has no two-by-two block.
4. I never have to guess: a puzzle is printed only if reasoning settles every cell, so it has
   exactly one answer.
5. The key shows the answer to my puzzle, and no snapshot shows anything that turns out wrong.
6. The same options and seed give me the same puzzle again.
