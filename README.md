# fielder

A cricket game's designers write the decisions of its computer-controlled fielders as behavior trees. This command lets them see what a tree does without playing the game. It checks the tree files, follows a timeline of what happens on the field, and prints what the fielder does at each step. Then it marks the lines that never ran.

## A first example

The fielder in examples/slip.bt crouches until a catch is on, and then dives and appeals:

```
fact catch_on
action crouch  action dive  action appeal

tree slip {
  interruptible choice {
    when catch_on { do dive  do appeal }
    otherwise { do crouch }
  }
}
```

In examples/edge.timeline, the catch comes in the second step:

```
step "The bowler runs in"

step "Edged"
  catch_on is true
```

Build the command with `stet release -o out/fielder`, and run it:

    out/fielder run examples/slip.bt --timeline examples/edge.timeline

```
Step 1: The bowler runs in
  Fielder: crouch started
> examples/slip.bt:4  tree slip               started
> examples/slip.bt:5    interruptible choice  started
  examples/slip.bt:6      when catch_on       condition is false
  examples/slip.bt:6        do dive
  examples/slip.bt:6        do appeal
> examples/slip.bt:7      otherwise           started
> examples/slip.bt:7        do crouch         started

Step 2: Edged
  Given: catch_on is true
  Fielder: crouch canceled, dive started
> examples/slip.bt:4  tree slip
> examples/slip.bt:5    interruptible choice
> examples/slip.bt:6      when catch_on       started
> examples/slip.bt:6        do dive           started
  examples/slip.bt:6        do appeal
  examples/slip.bt:7      otherwise           interrupted
  examples/slip.bt:7        do crouch         canceled

Summary of 2 steps
  examples/slip.bt:4  tree slip               1-2 still running
  examples/slip.bt:5    interruptible choice  1-2 still running
  examples/slip.bt:6      when catch_on       2 still running
  examples/slip.bt:6        do dive           2 still running
! examples/slip.bt:6        do appeal         unvisited
  examples/slip.bt:7      otherwise           1-2 interrupted
  examples/slip.bt:7        do crouch         1-2 canceled
Unvisited: 1 of 7 lines
```

The lines marked `>` are running. In step 2, the higher branch takes over, so `crouch` is canceled and `dive` starts. The timeline never says `dive succeeds`, so the fielder never appeals, and the summary marks that line with `!`.

## Commands

Each command takes one or more tree files.

- `fielder run FILE... --timeline FILE` follows a timeline. With `--summary` it prints only the summary, and with `--steps 3-5` it prints only those steps and their summary.
- `fielder check FILE...` looks for mistakes.
- `fielder show FILE...` prints a tree with its shared trees expanded.

The exit code is 1 for mistakes in a file, which are listed as `file:line:column: message`, and 2 for a wrong command line, a file that can't be read or output that can't be written. Giving `--timeline` (or `-t`), `--tree` or `--steps` more than once is a wrong command line, even with the same value.

### Which tree is followed

`show` and `run` use the one tree that has no parameters and that no other uses, unless `--tree` names another, as in `--tree 'return_ball(keeper)'`. So if your fielder has parameters, always name it. Without `--tree`, a spare tree with no parameters is followed in its place.

`--tree` is read like a call in a tree file, so a `#` in it begins a comment, and `--tree 't#2'` follows `t`. That counts as using the value, so it isn't refused.

## Tree files

```
kind End = keeper | bowler      # the values that an argument can have
fact catch_on                   # something that's true or false
fact gloves_ready(end: End)
action dive                     # something that takes time, and succeeds or fails
action throw(end: End)

tree return_ball(end: End) {
  wait until gloves_ready(end)
  do throw(end)
}

tree slip {
  interruptible choice {
    when catch_on { do dive }
    otherwise { use return_ball(keeper) }
  }
}
```

All the files on the command line share their names, in any order. Line breaks and indentation don't matter. The message for a wrong value lists the first 50 values of the kind that's needed, and counts any others.

| Statement | What it does |
|-|-|
| `do ACTION` | Starts an action, and waits until a later step of the timeline finishes it. |
| `wait until CONDITION` | Succeeds as soon as the condition holds. |
| `use TREE` | Runs a shared tree. Each use has its own progress. |
| `sequence { … }` | Runs its children in order, resuming at the unfinished one, and fails if one fails. The body of a tree, a `when` or an `otherwise` is a sequence too. |
| `choice { … }` | Tries its children in order until one succeeds, and fails if none does. It stays with the child that's running. |
| `interruptible choice { … }` | The same, but it switches as soon as a higher branch's condition holds, unless that branch is held back or the choice is in a block that's due, and cancels what was running. Its children are all `when` or `otherwise`. |
| `when CONDITION { … }` | A branch of a choice, which only starts if the condition holds. |
| `otherwise { … }` | A choice's last branch, with no condition. |
| `only while CONDITION { … }` | A sequence that gives up when the condition is false. If it's false already, the block doesn't start, and counts as a failure. |
| `within N steps { … }` | A sequence that gives up N steps after it starts. N is in digits, from 1 to 1000000, and `step` will do for `steps`. |

A condition joins facts with `not`, `and`, `or` and parentheses.

A tree may expand to at most 1,000,000 lines, counted as `show` prints them. A larger one is a mistake for every command, whichever tree is to be followed. Each tree that's over the limit, and uses no tree that is, is reported at its name, in the order of the files and their lines. Sizes are only reported when the tree files have no other mistake. The length of a line isn't limited, and memory also grows with each use's copy of a condition, so a long condition that's used very often can exhaust it in a tree that's within the limit.

### Switching

An interruptible choice switches to the highest branch above the running one whose condition holds and that isn't held back. That branch starts in the same step.

- The running action or wait is canceled, exactly once, and the blocks between it and the choice are `interrupted`.
- If it finishes in that very step, it isn't canceled. The choice still switches.
- An interrupted branch loses its progress, and starts from its top the next time.
- If nested choices could both switch in one step, the outer one does.

### A branch that fails is held back

When a branch of an interruptible choice starts and then fails, at once or later, it doesn't interrupt again until its condition has been false. False in the step of the failure counts.

```
interruptible choice {
  when batter_short { do shy }
  otherwise { do back_up  do reset }
}
```

| Step | Given | Fielder |
|-|-|-|
| 1 | `batter_short is true` | `shy` starts. |
| 2 | `shy fails` | `back_up` starts, and the first branch is held back. |
| 3 | | `back_up` carries on, though `batter_short` is still true. |
| 4 | `batter_short is false` | `back_up` carries on, and the first branch is released. |
| 5 | `batter_short is true` | `back_up` is canceled, and `shy` starts. |

- Only the value of the whole condition matters, so a change to some other fact doesn't release a branch.
- The highest other branch that's ready still takes over, in that choice or in one nested inside it.
- Only interrupting is held back. A choice that starts afresh, or moves on after a branch fails, tries its branches in order, held back or not.
- Each use of a shared tree keeps track of this for itself.
- In `when a { only while b { … } }`, a false `b` fails the branch, which is then held back until `a` has been false. Writing `when a and b` avoids that.

### Giving up

This fielder leaves the ball if they're called off, and throws to the bowler if the keeper takes too long. It's examples/sweeper.bt:

```
tree sweeper {
  choice {
    sequence {
      only while not called_off { do chase  do pick_up }
      choice {
        within 2 steps { wait until gloves_ready(keeper)  do throw(keeper) }
        do throw(bowler)
      }
    }
    do walk_in
  }
}
```

In examples/called_off.timeline, they're called off in step 2. They pick the next ball up in step 6, and the keeper never gets back.

    out/fielder run examples/common.bt examples/sweeper.bt --timeline examples/called_off.timeline --summary

```
Summary of 8 steps
  examples/sweeper.bt:1   tree sweeper                               1-3 succeeded, 4-8 still running
  examples/sweeper.bt:2     choice                                   1-3 succeeded, 4-8 still running
  examples/sweeper.bt:3       sequence                               1-2 failed, 4-8 still running
  examples/sweeper.bt:4         only while not called_off            1-2 gave up, 4-6 succeeded
  examples/sweeper.bt:4           do chase                           1-2 canceled, 4-5 succeeded
  examples/sweeper.bt:4           do pick_up                         5-6 succeeded
  examples/sweeper.bt:5         choice                               6-8 still running
  examples/sweeper.bt:6           within 2 steps                     6-8 timed out
  examples/sweeper.bt:6             wait until gloves_ready(keeper)  6-8 canceled
! examples/sweeper.bt:6             do throw(keeper)                 unvisited
  examples/sweeper.bt:7           do throw(bowler)                   8 still running
  examples/sweeper.bt:10      do walk_in                             2-3 succeeded
Unvisited: 1 of 12 lines
```

An `only while` is **due** in the first step after its start in which its condition is false. A `within N steps` that started in step S is due in step S + N. Every start counts afresh, and a switch inside it doesn't restart the count. In the step in which a block is due:

- Nothing inside it is tried or started, so no choice inside it switches.
- If the running action or wait doesn't finish in that step, it's canceled, and the block gives up.
- If it does finish, its ending passes outward, up to the first block that would go on to another child. If that ends the due block, it simply succeeds or fails. Otherwise it gives up.
- A block that gives up ends as `gave up` (`only while`) or `timed out` (`within`), and the blocks still running inside it are `interrupted`.
- To the block around it that's a failure, and the fielder goes on in the same step. A branch that fails this way is held back like any other.
- Of nested blocks that are due together, only the outermost can give up. If a choice around it switches in that step, the switch wins, and the block is `interrupted`.

A plain `when` never gives up: it carries on when its condition stops holding. `only`, `while`, `within` and `steps` can be used as names.

## Timelines

```
step "The title is optional"
  gloves_ready(keeper) is true

step
  throw(keeper) fails           # or succeeds
  catch_on is true              # or false
```

A title is on one line, and ends at its second quote. There are no escapes, so it can't hold a quote. A `#` inside a title is text, and a `#` directly after its closing quote is a mistake: a comment needs a space before it there. Any other `#` begins a comment. That includes one after a title and a space, whatever follows it, so `step "Ball " #2" is hit" catch_on is true` sets no fact.

Every fact starts false, and keeps its value until a step changes it. In each step, the facts and outcomes arrive together, and then the fielder goes as far as it can. When the whole tree ends, it starts again from its top in the next step.

## Reading the output

In each step, `>` marks the active path, and the notes say what happened to each line. Here's part of the third step that's printed for examples/common.bt and examples/cover.bt, with examples/drive.timeline:

```
Step 3: It's in the air
  Given: catch_on is true
  Fielder: chase canceled, dive started
> examples/cover.bt:1    tree cover
> examples/cover.bt:2      interruptible choice
> examples/cover.bt:3        when catch_on                            started
> examples/cover.bt:3          do dive                                started
  examples/cover.bt:4        when ball_coming and not called_off      interrupted
  examples/cover.bt:5          do chase                               canceled
```

If a step ends with a choice still running a lower branch, a held-back `when` that has no other note gets `held back, as it already failed`. That isn't a visit, and adds nothing to the summary.

The summary gives the steps in which each line ran, and how it ended. `!` marks a line that never started, such as a `when` or an `only while` whose condition was only ever false.

```
  examples/cover.bt:5          do chase                               2-3 canceled, 4-5 succeeded
  examples/cover.bt:6          choice                                 5-8 succeeded
! examples/cover.bt:7            when batter_short(bowler)            unvisited
```

An outcome for an action that wasn't already running is ignored, and isn't kept for later. Its step lists it under `Ignored, as it wasn't running`. If `--summary` or `--steps` leaves out any such steps, a line directly under the summary's heading counts their ignored outcomes, and names the first. It isn't a mistake, so the exit code is still 0, and one timeline can serve several trees.

```
Summary of 3 steps
  Ignored in steps not shown: 1 outcome, first in step 2: throw(bowler) succeeds
```

### Looking at a few steps

`run --steps A-B` prints only steps A to B, both included, and `--steps A` prints only step A. The fielder still plays the whole timeline, so each step reads just as it does without the option. Here's the step in which the sweeper picks the ball up:

    out/fielder run examples/common.bt examples/sweeper.bt --timeline examples/called_off.timeline --steps 6

```
Step 6: The keeper isn't back
  Given: pick_up succeeds
  Fielder: pick_up succeeded
> examples/sweeper.bt:1   tree sweeper
> examples/sweeper.bt:2     choice
> examples/sweeper.bt:3       sequence
  examples/sweeper.bt:4         only while not called_off            succeeded
  examples/sweeper.bt:4           do chase
  examples/sweeper.bt:4           do pick_up                         succeeded
> examples/sweeper.bt:5         choice                               started
> examples/sweeper.bt:6           within 2 steps                     started
> examples/sweeper.bt:6             wait until gloves_ready(keeper)  started
  examples/sweeper.bt:6             do throw(keeper)
  examples/sweeper.bt:7           do throw(bowler)
  examples/sweeper.bt:10      do walk_in

Summary of step 6
  examples/sweeper.bt:1   tree sweeper                               4-8 still running
  examples/sweeper.bt:2     choice                                   4-8 still running
  examples/sweeper.bt:3       sequence                               4-8 still running
  examples/sweeper.bt:4         only while not called_off            4-6 succeeded
  examples/sweeper.bt:4           do chase
  examples/sweeper.bt:4           do pick_up                         5-6 succeeded
  examples/sweeper.bt:5         choice                               6-8 still running
  examples/sweeper.bt:6           within 2 steps                     6-8 timed out
  examples/sweeper.bt:6             wait until gloves_ready(keeper)  6-8 canceled
! examples/sweeper.bt:6             do throw(keeper)                 unvisited
  examples/sweeper.bt:7           do throw(bowler)
  examples/sweeper.bt:10      do walk_in
Unvisited: 1 of 12 lines
```

- Each row of the summary lists only the runs that share a step with the range. They're listed whole, even if they began before it or ended after it.
- A line that ran only outside the range, like `do chase` here, has nothing beside it. `!`, `unvisited` and the count on the last line are still for lines that never ran in the whole timeline.
- With `--summary` as well, only that summary is printed.
- Memory grows with the timeline, even with `--steps`, since all its steps and every run of each line are kept.
- If B is past the timeline's last step, the range ends at that step, and the heading says so.
- A and B are in digits, with A at least 1 and B at least A. Anything else is a wrong command line, and so is an A that's past the last step.

## What's proved, and what's tested

`stet prove --thorough` checks the proofs, and `stet test --thorough --scripts` runs the tests. A proof holds for every input, but these don't rule out a crash, such as from running out of memory.

### Proved

- **Checking** (src/library.stet). Tree files are refused if they have an unknown name, a name of the wrong sort, or arguments of the wrong number or kind. So are files that declare a kind, fact, action or tree twice, or have a tree that expands to more than 1,000,000 lines.
- **Shared trees** (src/expand.stet). Each use gets its own copy of the whole body, with that use's arguments, and so has its own progress.
- **Taking a step** (src/engine.stet and src/engine/advance.stet). Each step goes on from where the last one stopped, and never loops forever. Facts last until they're changed, and a running action ends with the outcome that it's given. A `when` or an `only while` only starts, and a wait only succeeds, if its condition holds.
- **Order.** Unless a choice switches or a block is due, the fielder stays on an unfinished action or wait, and sequences and choices try their children in order.
- **Switching.** An interruptible choice switches to the highest branch above the running one whose condition holds and that isn't held back, unless a choice around it switches or a block around it is due. A branch above the running one is held back exactly when it has failed and its condition hasn't been false since.
- **Giving up.** The outermost block that's due ends in that step, as "Giving up" describes, and no other block gives up. No step ends inside an `only while` whose condition is false, or a `within` whose time is up.
- **Canceling.** Only a switch or a block that's due cancels an action or a wait. It's then canceled exactly once, unless it finished in that step. No action or wait ends twice, or is dropped without ending.
- **The record behind the summary** (src/history.stet). It has each line's starts and endings, and no others, so a line is unvisited exactly when it never started. For a range of steps, it gives just the runs that share a step with the range, unaltered.
- **Ignored outcomes** (src/ignored.stet). An outcome is ignored exactly when its action wasn't running as the step began. Counting a step adds each outcome that it ignored, once.

### Only tested

- Reading the files and the command line is only tested. That includes how a condition is grouped, checking each entry of a timeline, and following the tree that you meant.
- So is refusing a tree that uses itself, which expanding relies on to come to an end. The same goes for refusing a repeated value or a parameter that's named like a value, and for accepting files that have no mistake.
- Passing each part's answer to the next, such as a step to the fielder and its result to the record, is only tested.
- So is all that's printed, including the marks, the messages and the steps that `--steps` selects, and that each ignored outcome is either listed or counted, and never both.

That no block ends twice, or without starting, is checked as the program runs.

The tests in src/end_to_end/ run the whole command, with a file for each subject. Besides examples, they compare all that `show` and `run` print with a separate, plain model (src/model.tests), on random trees, timelines and ranges of steps. They also try planted mistakes, damaged files and little memory. The scripts in test/ try very large input, and output that can't be written.
