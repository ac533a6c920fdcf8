// What `run` prints when a branch that has failed is held back.
import server/scenarios
import ./machine { expect_run }

test "a branch that fails at once is noted as held back, and the one below it goes on"
    with scenarios {
  trees = `
    fact ball_coming  fact catch_on
    action dive  action chase  action pick_up
    tree cover {
      interruptible choice {
        when ball_coming { choice { when catch_on { do dive } } }
        otherwise { do chase  do pick_up }
      }
    }
    `
  steps = `
    step
    step ball_coming is true
    step
    step chase succeeds
    `
  expect_run(
    trees,
    steps,
    "",
    """
      Step 1
        Fielder: chase started
      > f.bt:3  tree cover              started
      > f.bt:4    interruptible choice  started
        f.bt:5      when ball_coming    condition is false
        f.bt:5        choice
        f.bt:5          when catch_on
        f.bt:5            do dive
      > f.bt:6      otherwise           started
      > f.bt:6        do chase          started
        f.bt:6        do pick_up

      Step 2
        Given: ball_coming is true
        Fielder: chase canceled, chase started
      > f.bt:3  tree cover
      > f.bt:4    interruptible choice
        f.bt:5      when ball_coming    started, failed
        f.bt:5        choice            started, failed
        f.bt:5          when catch_on   condition is false
        f.bt:5            do dive
      > f.bt:6      otherwise           interrupted, started
      > f.bt:6        do chase          canceled, started
        f.bt:6        do pick_up

      Step 3
      > f.bt:3  tree cover
      > f.bt:4    interruptible choice
        f.bt:5      when ball_coming    held back, as it already failed
        f.bt:5        choice
        f.bt:5          when catch_on
        f.bt:5            do dive
      > f.bt:6      otherwise
      > f.bt:6        do chase          still running
        f.bt:6        do pick_up

      Step 4
        Given: chase succeeds
        Fielder: chase succeeded, pick_up started
      > f.bt:3  tree cover
      > f.bt:4    interruptible choice
        f.bt:5      when ball_coming    held back, as it already failed
        f.bt:5        choice
        f.bt:5          when catch_on
        f.bt:5            do dive
      > f.bt:6      otherwise
        f.bt:6        do chase          succeeded
      > f.bt:6        do pick_up        started

      Summary of 4 steps
        f.bt:3  tree cover              1-4 still running
        f.bt:4    interruptible choice  1-4 still running
        f.bt:5      when ball_coming    2 failed
        f.bt:5        choice            2 failed
      ! f.bt:5          when catch_on   unvisited
      ! f.bt:5            do dive       unvisited
        f.bt:6      otherwise           1-2 interrupted, 2-4 still running
        f.bt:6        do chase          1-2 canceled, 2-4 succeeded
        f.bt:6        do pick_up        4 still running
      Unvisited: 2 of 9 lines

      """,
  )
}

const shy_or_back_up = `
  fact batter_short
  action shy  action back_up  action reset
  tree mid_on {
    interruptible choice {
      when batter_short { do shy }
      otherwise { do back_up  do reset }
    }
  }
  `

test "a branch is noted as held back until its condition is false" with scenarios {
  steps = `
    step batter_short is true
    step shy fails
    step
    step batter_short is false
    step batter_short is true
    step shy fails  batter_short is false
    step batter_short is true
    `
  expect_run(
    shy_or_back_up,
    steps,
    "",
    """
      Step 1
        Given: batter_short is true
        Fielder: shy started
      > f.bt:3  tree mid_on             started
      > f.bt:4    interruptible choice  started
      > f.bt:5      when batter_short   started
      > f.bt:5        do shy            started
        f.bt:6      otherwise
        f.bt:6        do back_up
        f.bt:6        do reset

      Step 2
        Given: shy fails
        Fielder: shy failed, back_up started
      > f.bt:3  tree mid_on
      > f.bt:4    interruptible choice
        f.bt:5      when batter_short   failed
        f.bt:5        do shy            failed
      > f.bt:6      otherwise           started
      > f.bt:6        do back_up        started
        f.bt:6        do reset

      Step 3
      > f.bt:3  tree mid_on
      > f.bt:4    interruptible choice
        f.bt:5      when batter_short   held back, as it already failed
        f.bt:5        do shy
      > f.bt:6      otherwise
      > f.bt:6        do back_up        still running
        f.bt:6        do reset

      Step 4
        Given: batter_short is false
      > f.bt:3  tree mid_on
      > f.bt:4    interruptible choice
        f.bt:5      when batter_short
        f.bt:5        do shy
      > f.bt:6      otherwise
      > f.bt:6        do back_up        still running
        f.bt:6        do reset

      Step 5
        Given: batter_short is true
        Fielder: back_up canceled, shy started
      > f.bt:3  tree mid_on
      > f.bt:4    interruptible choice
      > f.bt:5      when batter_short   started
      > f.bt:5        do shy            started
        f.bt:6      otherwise           interrupted
        f.bt:6        do back_up        canceled
        f.bt:6        do reset

      Step 6
        Given: batter_short is false, shy fails
        Fielder: shy failed, back_up started
      > f.bt:3  tree mid_on
      > f.bt:4    interruptible choice
        f.bt:5      when batter_short   failed
        f.bt:5        do shy            failed
      > f.bt:6      otherwise           started
      > f.bt:6        do back_up        started
        f.bt:6        do reset

      Step 7
        Given: batter_short is true
        Fielder: back_up canceled, shy started
      > f.bt:3  tree mid_on
      > f.bt:4    interruptible choice
      > f.bt:5      when batter_short   started
      > f.bt:5        do shy            started
        f.bt:6      otherwise           interrupted
        f.bt:6        do back_up        canceled
        f.bt:6        do reset

      Summary of 7 steps
        f.bt:3  tree mid_on             1-7 still running
        f.bt:4    interruptible choice  1-7 still running
        f.bt:5      when batter_short   1-2 failed, 5-6 failed, 7 still running
        f.bt:5        do shy            1-2 failed, 5-6 failed, 7 still running
        f.bt:6      otherwise           2-5 interrupted, 6-7 interrupted
        f.bt:6        do back_up        2-5 canceled, 6-7 canceled
      ! f.bt:6        do reset          unvisited
      Unvisited: 1 of 7 lines

      """,
  )
}

test "a tree that starts again tries a held-back branch" with scenarios {
  steps = `
    step batter_short is true
    step shy fails
    step back_up succeeds
    step reset succeeds
    step
    `
  expect_run(
    shy_or_back_up,
    steps,
    "--summary",
    """
      Summary of 5 steps
        f.bt:3  tree mid_on             1-4 succeeded, 5 still running
        f.bt:4    interruptible choice  1-4 succeeded, 5 still running
        f.bt:5      when batter_short   1-2 failed, 5 still running
        f.bt:5        do shy            1-2 failed, 5 still running
        f.bt:6      otherwise           2-4 succeeded
        f.bt:6        do back_up        2-3 succeeded
        f.bt:6        do reset          3-4 succeeded
      Unvisited: 0 of 7 lines

      """,
  )
}

test "lower and nested branches take over past one that's held back" with scenarios {
  trees = `
    fact catch_on  fact ball_coming  fact called_in
    action dive  action chase  action come_in  action walk_in
    tree cover {
      interruptible choice {
        when catch_on { do dive }
        when ball_coming { do chase }
        otherwise {
          interruptible choice {
            when called_in { do come_in }
            otherwise { do walk_in }
          }
        }
      }
    }
    `
  steps = `
    step catch_on is true
    step dive fails
    step called_in is true
    step ball_coming is true
    step chase fails
    step catch_on is false
    step catch_on is true
    step dive fails
    `
  expect_run(
    trees,
    steps,
    "--summary",
    """
      Summary of 8 steps
        f.bt:3   tree cover                  1-8 still running
        f.bt:4     interruptible choice      1-8 still running
        f.bt:5       when catch_on           1-2 failed, 7-8 failed
        f.bt:5         do dive               1-2 failed, 7-8 failed
        f.bt:6       when ball_coming        4-5 failed, 8 still running
        f.bt:6         do chase              4-5 failed, 8 still running
        f.bt:7       otherwise               2-4 interrupted, 5-7 interrupted
        f.bt:8         interruptible choice  2-4 interrupted, 5-7 interrupted
        f.bt:9           when called_in      3-4 interrupted, 5-7 interrupted
        f.bt:9             do come_in        3-4 canceled, 5-7 canceled
        f.bt:10          otherwise           2-3 interrupted
        f.bt:10            do walk_in        2-3 canceled
      Unvisited: 0 of 12 lines

      """,
  )
}

test "a branch that's held back in one use of a tree isn't in another" with scenarios {
  trees = `
    kind End = keeper | bowler
    fact batter_short(end: End)
    action shy(end: End)  action back_up(end: End)
    tree guard(end: End) {
      interruptible choice {
        when batter_short(end) { do shy(end) }
        otherwise { do back_up(end) }
      }
    }
    tree mid_on {
      use guard(bowler)
      use guard(bowler)
    }
    `
  steps = `
    step batter_short(bowler) is true
    step shy(bowler) fails
    step
    step back_up(bowler) succeeds
    step shy(bowler) succeeds
    `
  expect_run(
    trees,
    steps,
    "--summary",
    """
      Summary of 5 steps
        f.bt:10  tree mid_on                      1-5 succeeded
        f.bt:11    use guard(bowler)              1-4 succeeded
        f.bt:5       interruptible choice         1-4 succeeded
        f.bt:6         when batter_short(bowler)  1-2 failed
        f.bt:6           do shy(bowler)           1-2 failed
        f.bt:7         otherwise                  2-4 succeeded
        f.bt:7           do back_up(bowler)       2-4 succeeded
        f.bt:12    use guard(bowler)              4-5 succeeded
        f.bt:5       interruptible choice         4-5 succeeded
        f.bt:6         when batter_short(bowler)  4-5 succeeded
        f.bt:6           do shy(bowler)           4-5 succeeded
      ! f.bt:7         otherwise                  unvisited
      ! f.bt:7           do back_up(bowler)       unvisited
      Unvisited: 2 of 13 lines

      """,
  )
}

test "an `only while` that can't start holds its whole branch back" with scenarios {
  trees = `
    fact ball_coming  fact called_off
    action chase  action walk_in
    tree cover {
      interruptible choice {
        when ball_coming { only while not called_off { do chase } }
        otherwise { do walk_in }
      }
    }
    `
  steps = `
    step ball_coming is true  called_off is true
    step called_off is false
    `
  expect_run(
    trees,
    steps,
    "--steps 2",
    """
      Step 2
        Given: called_off is false
      > f.bt:3  tree cover
      > f.bt:4    interruptible choice
        f.bt:5      when ball_coming             held back, as it already failed
        f.bt:5        only while not called_off
        f.bt:5          do chase
      > f.bt:6      otherwise
      > f.bt:6        do walk_in                 still running

      Summary of step 2
        f.bt:3  tree cover                       1-2 still running
        f.bt:4    interruptible choice           1-2 still running
        f.bt:5      when ball_coming
      ! f.bt:5        only while not called_off  unvisited
      ! f.bt:5          do chase                 unvisited
        f.bt:6      otherwise                    1-2 still running
        f.bt:6        do walk_in                 1-2 still running
      Unvisited: 2 of 7 lines

      """,
  )
}
