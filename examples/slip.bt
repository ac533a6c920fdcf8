fact catch_on
action crouch  action dive  action appeal

tree slip {
  interruptible choice {
    when catch_on { do dive  do appeal }
    otherwise { do crouch }
  }
}
