# What every fielder can know and do.
kind End = keeper | bowler

fact catch_on
fact ball_coming
fact called_off
fact batter_short(end: End)
fact gloves_ready(end: End)

action walk_in
action dive
action chase
action pick_up
action throw(end: End)

tree return_ball(end: End) {
  do pick_up
  wait until gloves_ready(end)
  do throw(end)
}
