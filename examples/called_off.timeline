step "Driven into the gap"

step "Mine!"
  called_off is true

step
  walk_in succeeds

step "The next ball"
  called_off is false

step
  chase succeeds

step "The keeper isn't back"
  pick_up succeeds

step

step "Still not back"
