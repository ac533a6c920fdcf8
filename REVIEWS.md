# Reviews

## 2027-01-08, at 1782a80

No bug found.

### What was tried
- 10,000 random sets of trees and timelines, each run with and without `--steps`, against a new model of README.md's rules. All the output matched. They had nested switches, held-back branches, blocks that give up, swapped arguments, each kind of line end, and names like `only`, `is` and `fails`.
- About 40 ways to write `--steps`: the first and last step and one past each, signs, spaces, other scripts' digits, and numbers too large for 64 bits.
- Odd text: statements in comments, `#` and `step` in titles, control characters, a byte-order mark, files that aren't UTF-8, a value in two kinds, several cycles, and the edges of `within`'s number and of a condition's depth.
- Files that are empty, cut short, given twice, linked, piped or of the wrong sort, the program's own output as input, and a full disk for the output.
- Large input: 200,000 trees in a chain or a cycle, 200,000 mistakes, 100,000 facts or outcomes in a step, and 100,000 steps through a choice of 1,000 branches or 3,000 nested `within`s. None took more than 3 seconds.

### For the owner to decide
None of these breaks a rule, but each could hurt a user.

1. **`--summary` and `--steps` can hide an ignored outcome.** With `tree t { do throw(keeper) }` and the timeline `step  step throw(bowler) succeeds  step`, only step 2's listing says that the outcome was ignored. `--summary` and `--steps 3` just show `1-3 still running`, so a slip in the timeline looks like a stuck fielder. Should the summary mention ignored outcomes?
2. **A narrowed summary doesn't mark what didn't run in the range.** This is NOTES.md's open question. In README.md's sweeper example, `--steps 3` runs 3 of the 12 lines, but ends with `Unvisited: 1 of 12 lines`, under the heading `Summary of step 3`. README.md explains that, and the output doesn't.
3. **The last of a repeated option wins, with no warning.** `--steps 2 --steps 5` prints only step 5, `--steps x --steps 5` is accepted, and `-t a -t b` follows only `b`. A designer could expect both. Should these be refused?
4. **A small file that passes `check` can still take gigabytes.** README.md warns of this, and a ticket chose to set no limit. Take a tree that waits on 200 copies of `ball_coming` joined by `or`, and 18 more that each use the one before twice. That's under 4 KB, and `show` takes 6.5 GB.
5. **`--steps` saves no memory,** since every run in the whole timeline is kept. A tree of 100 waits that all succeed at once, with 300,000 steps, takes 586 MB for `--steps 1`. README.md doesn't say that memory grows with the timeline.
