# Reviews

## 2027-01-08, at 1782a80

No bug found.

### What was tried
- 10,000 random sets of trees and timelines, each run with and without `--steps`, against a new model of README.md's rules. All the output matched. They had nested switches, held-back branches, blocks that give up, swapped arguments, each kind of line end, and names like `only`, `is` and `fails`.
- About 40 ways to write `--steps`: the first and last step and one past each, signs, spaces, other scripts' digits, and numbers too large for 64 bits.
- Odd text: statements in comments, `#` and `step` in titles, control characters, a byte-order mark, files that aren't UTF-8, a value in two kinds, several cycles, and the edges of `within`'s number and of a condition's depth.
- Files that are empty, cut short, given twice, linked, piped or of the wrong sort, the program's own output as input, and a full disk for the output.
- Large input: 200,000 trees in a chain or a cycle, 200,000 mistakes, 100,000 facts or outcomes in a step, and 100,000 steps through a choice of 1,000 branches or 3,000 nested `within`s. None took more than 3 seconds.

### For the owner to decide
None of these breaks a rule, but each could hurt a user.

1. **`--summary` and `--steps` can hide an ignored outcome.** With `tree t { do throw(keeper) }` and the timeline `step  step throw(bowler) succeeds  step`, only step 2's listing says that the outcome was ignored. `--summary` and `--steps 3` just show `1-3 still running`, so a slip in the timeline looks like a stuck fielder. Should the summary mention ignored outcomes?
2. **A narrowed summary doesn't mark what didn't run in the range.** This is NOTES.md's open question. In README.md's sweeper example, `--steps 3` runs 3 of the 12 lines, but ends with `Unvisited: 1 of 12 lines`, under the heading `Summary of step 3`. README.md explains that, and the output doesn't.
3. **The last of a repeated option wins, with no warning.** `--steps 2 --steps 5` prints only step 5, `--steps x --steps 5` is accepted, and `-t a -t b` follows only `b`. A designer could expect both. Should these be refused?
4. **A small file that passes `check` can still take gigabytes.** README.md warns of this, and a ticket chose to set no limit. Take a tree that waits on 200 copies of `ball_coming` joined by `or`, and 18 more that each use the one before twice. That's under 4 KB, and `show` takes 6.5 GB.
5. **`--steps` saves no memory,** since every run in the whole timeline is kept. A tree of 100 waits that all succeed at once, with 300,000 steps, takes 586 MB for `--steps 1`. README.md doesn't say that memory grows with the timeline.

## 2027-01-08, at d1de7f0

No bug found. This review looked where the one above didn't, and used the release build.

### What was tried
- The 24 given cases, which all pass, and the code against the wording of the last three tickets.
- 30,000 damaged sets of two tree files and a timeline, often with several mistakes at once, against a new parser and checker. They agreed on what's refused, and on each mistake's file, line and column. Each of the 1,845 cycles that were reported was a real one.
- A reader, and a piped timeline, that each stall for over two minutes, a non-blocking pipe, a terminal, and stopping and resuming the program. No output was lost. SIGINT, SIGTERM and SIGHUP end it at once, and never with exit code 0.
- Slips on the command line, such as swapped files or `--steps 3 5`. File names with a line break, a leading dash or bytes that aren't UTF-8, and titles with quotes, emoji or right-to-left text.
- Other sorts of large input: 20,000 files, 100,000 kinds, 30,000 parameters, 100,000 branches held back, 5,000,000 steps, and a tree of 1,000,000 lines with 1,000,000 steps. None took more than 2 seconds, but see point 4. The deepest condition runs in a stack of 256 KB.

### For the owner to decide
None of these breaks a rule, but each could hurt a user. The five points above are still open.

1. **A spare tree can be followed in place of the fielder.** Give examples/common.bt and `tree go_home { do walk_in }  tree fielder(end: End) { use return_ball(end) }`, with no `--tree`. `run` follows `go_home`, since `fielder` has a parameter, and ends with `Unvisited: 0 of 2 lines`. That's README.md's rule, and the rows name the tree, but the last line looks like full coverage. Should `--tree` be needed when another unused tree has parameters?
2. **A quoted `#` in a title silently drops the rest of its line.** In `step "Ball "#2" is hit" ball_coming is true`, the title ends at the second quote and a comment begins. The step is headed `Step 2: Ball `, the fact is never set, and the exit code is 0. Should a `#` directly after a title be refused? README.md doesn't say that a title can't hold a `"`.
3. **An `only while` that can't start holds its whole branch back.** Take `interruptible choice { when ball_coming { only while not called_off { do chase } } otherwise { do walk_in } }`, with both facts true in step 1 and `called_off is false` in step 2. The fielder keeps walking in, though both conditions now hold. The tickets ask for this, and the step notes `held back`. Should README.md advise `when ball_coming and not called_off`?
4. **A very large kind is slow, and makes long messages.** With 100,000 timeline entries that name one of its values, a kind of 10,000 values takes 1 second, and one of 100,000 takes 17. Each wrong argument lists every value, so 1,000 of them printed 90 MB for the smaller kind. A real game is unlikely to come near either.
