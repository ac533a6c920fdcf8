expect StepRange.read("3-5") == StepRange { first: 3, last: 5 }
expect StepRange.read("3") == StepRange { first: 3, last: 3 }
expect StepRange.read("1-1") == StepRange { first: 1, last: 1 }
expect StepRange.read("009-10") == StepRange { first: 9, last: 10 }

test "anything but one or two numbers in order, from 1 up, is refused" {
  expect StepRange.read(each("0", "0-0", "3-0", "10-9", "99999999999999999999-3")) is none
}

test "a range has only digits and one dash" {
  wrong = ["", "-", "3-", "-3", "1-2-3", "1--2", "+1", "1-+2", " 1", "1 - 2", "1,000", "1.5", "1–2"]
  for text in wrong { expect StepRange.read(text) is none }
}

test "a range ends at the last step, however far past it B is" {
  range = StepRange.read(each("5-6", "5-7", "5-99999999999999999999")) else panic("it's refused")
  expect range.fitted_to(6) == StepRange { first: 5, last: 6 }
  expect range.fitted_to(5) == StepRange { first: 5, last: 5 }
  expect range.fitted_to(4) fails PastTheEnd { step_count: 4 }
}
