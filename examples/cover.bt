tree cover {
  interruptible choice {
    when catch_on { do dive }
    when ball_coming and not called_off {
      do chase
      choice {
        when batter_short(bowler) { use return_ball(bowler) }
        otherwise { use return_ball(keeper) }
      }
    }
    otherwise { do walk_in }
  }
}
