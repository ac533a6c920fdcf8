# Notes

## Rules that always hold
1. An interruptible choice switches to a higher branch in the first step in which that branch's condition holds, unless the branch has failed and its condition hasn't been false since. Then it never does. Nor does it switch inside an `only while` or a `within` that's due. Nothing interrupts a fielder but a switch, or a block that gives up.
2. An action that's stopped, by a switch or by giving up or both at once, is canceled exactly once. No action ends twice, or is dropped without ending.
3. A sequence resumes at its unfinished child, unless it's a block that's due or is inside one. Then it starts no other child. It never repeats or skips one.
4. Each use of a shared tree has its own progress and its own arguments, and counts its own steps, from the latest start of its own `within`.
5. Every command refuses files with a wrong argument, an unknown name, a tree that uses itself or a tree that expands to more than 1,000,000 lines, before anything runs.
6. A line is marked unvisited only if it never ran, and every line that never ran is marked. That's over the whole timeline, even with `--steps`.
7. No step ends inside an `only while` whose condition is false, or inside a `within` whose time is up. Neither gives up unless it's due.
8. `--steps` only selects. A step that's printed reads exactly as it does without it, and the summary lists every run that shares a step with the range, and no other, with the same steps and ending.
9. No value that's given to an option is dropped: it's used, or the command is refused. Reading a `#` in `--tree` as the start of a comment counts as using the value.
10. Every ignored outcome is either listed in a printed step or counted in the summary, and never both.

## Other rules
- A kind that doesn't exist is reported where a parameter names it, and not at the calls that use that parameter.
- A step can't give the same fact or action twice, and a timeline needs at least one step.
- An action that's running when the timeline ends is shown as still running, and isn't canceled.
- An empty block succeeds at once, but a choice needs at least one branch.
- `not` binds tightest, then `and`, then `or`. A condition that's nested 1,000 deep or more is refused.
- A line ends with LF, CR LF or CR. Unicode's line and paragraph separators are refused, even in a comment, unless they're in a step's title.
- Names are ASCII letters, digits and `_`, and aren't keywords. Kinds, facts, actions and trees can't share a name, nor can two values of one kind or two parameters of one declaration. A parameter can't be named like a value.
- The number in a `within` may have leading zeros, which aren't printed. `1,000` and `1.5` are wrong numbers, reported where they begin. A missing `steps` is reported where it should be.
- The printed tree has one row for each statement, with its arguments filled in, and no comments or braces.
- If several sets of trees use themselves, only one of those cycles is reported at a time.
- The numbers in `--steps` may have leading zeros, which aren't printed, and any number of digits. The heading names the range even if that's the whole timeline.
- A malformed `--steps` is refused before any file is read. One that begins past the last step is only reported if the files have no mistakes.
