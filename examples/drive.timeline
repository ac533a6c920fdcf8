step "The bowler runs in"

step "Driven toward cover"
  ball_coming is true

step "It's in the air"
  catch_on is true

step "Dropped"
  dive fails
  catch_on is false

step
  chase succeeds

step "The keeper isn't back yet"
  pick_up succeeds

step
  gloves_ready(keeper) is true

step
  throw(keeper) succeeds
