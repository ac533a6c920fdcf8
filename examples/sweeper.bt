tree sweeper {
  choice {
    sequence {
      only while not called_off { do chase  do pick_up }
      choice {
        within 2 steps { wait until gloves_ready(keeper)  do throw(keeper) }
        do throw(bowler)
      }
    }
    do walk_in
  }
}
