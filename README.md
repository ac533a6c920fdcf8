# fielder

Reads the behavior trees of computer-controlled cricket fielders, checks them, and follows a timeline of facts and action outcomes. It prints the tree with the active path at each step, and then marks the lines that never ran.

Build it with `stet release -o out/fielder`. Then:

    out/fielder check examples/common.bt examples/cover.bt
    out/fielder show examples/common.bt --tree 'return_ball(keeper)'
    out/fielder run examples/common.bt examples/cover.bt --timeline examples/drive.timeline

`check` looks for mistakes, `show` prints a tree with its shared trees expanded, and `run` follows a timeline. `run --summary` prints only the summary. `show` and `run` use the one tree that has no parameters and that no other uses, unless `--tree` names another.

The exit code is 1 for mistakes in a file, which are listed as `file:line:column: message`, and 2 for a wrong command line or a file that can't be read.

## Tree files

```
kind End = keeper | bowler      # the values that an argument can have
fact catch_on                   # something that's true or false
fact gloves_ready(end: End)
action dive                     # something that takes time, and succeeds or fails
action throw(end: End)

tree return_ball(end: End) {
  wait until gloves_ready(end)
  do throw(end)
}

tree slip {
  interruptible choice {
    when catch_on { do dive }
    otherwise { use return_ball(keeper) }
  }
}
```

All the files on the command line share their names, in any order. Line breaks and indentation don't matter.

| Statement | What it does |
|-|-|
| `do ACTION` | Starts an action, and waits until a later step of the timeline finishes it. |
| `wait until CONDITION` | Succeeds as soon as the condition holds. |
| `use TREE` | Runs a shared tree. Each use has its own progress. |
| `sequence { … }` | Runs its children in order, resuming at the unfinished one, and fails if one fails. The body of a tree, a `when` or an `otherwise` is a sequence too. |
| `choice { … }` | Tries its children in order until one succeeds, and fails if none does. It stays with the child that's running. |
| `interruptible choice { … }` | The same, but it switches as soon as a higher branch's condition holds, and cancels what was running. Its children are all `when` or `otherwise`. |
| `when CONDITION { … }` | A branch of a choice, which only starts if the condition holds. |
| `otherwise { … }` | A choice's last branch, with no condition. |

A condition joins facts with `not`, `and`, `or` and parentheses.

## Timelines

```
step "The title is optional"
  gloves_ready(keeper) is true

step
  throw(keeper) fails           # or succeeds
  catch_on is true              # or false
```

Every fact starts false, and keeps its value until a step changes it. In each step, the facts and outcomes arrive together, and then the fielder goes as far as it can.

## Reading the output

In each step, `>` marks the active path, and the notes say what happened to each line. Here's part of the example's third step:

```
Step 3: It's in the air
  Given: catch_on is true
  Fielder: chase canceled, dive started
> examples/cover.bt:1    tree cover
> examples/cover.bt:2      interruptible choice
> examples/cover.bt:3        when catch_on                            started
> examples/cover.bt:3          do dive                                started
  examples/cover.bt:4        when ball_coming and not called_off      interrupted
  examples/cover.bt:5          do chase                               canceled
```

The summary gives the steps in which each line ran, and how it ended. `!` marks a line that never started.

```
  examples/cover.bt:5          do chase                               2-3 canceled, 4-5 succeeded
  examples/cover.bt:6          choice                                 5-8 succeeded
! examples/cover.bt:7            when batter_short(bowler)            unvisited
```

## What's proved, and what's tested

These are proved of the function that takes one step, for every expanded tree and all facts and outcomes (src/engine.stet):

- If a higher branch of an interruptible choice has a condition that holds, the highest such branch is the first thing to start in that step. Nothing else cancels or interrupts anything.
- The action or wait that it takes over from is canceled exactly once, before anything starts, unless it finished in that step. None ends twice, or is dropped without ending.
- Unless it's interrupted, the fielder stays on an unfinished action or wait, and never goes back to an earlier line until the tree has ended. A sequence's child starts only at the sequence's start or on the success of the child before it, and a sequence succeeds only after its last child.
- A step never loops forever.

It's also proved that the record behind the summary has a line as unvisited exactly when no step started it (src/history.stet).

The rest is only tested: parsing, the checks of names and arguments, giving each use its own copy and arguments, whether a condition holds, applying a timeline's steps, how choices and failures move on, and the printed text. Besides examples, the command is compared with a separate, plain behavior tree on random trees and timelines, and is run on damaged and very large input. That no line ends twice or without starting is also checked at run time.
