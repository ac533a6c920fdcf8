step "The bowler runs in"

step "Edged"
  catch_on is true
