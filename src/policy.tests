const one_night = Term { days: 14, value: :nights(1) }
const half = Term { days: 3, value: :percent(50) }

test "terms are put in order, and a repeated one counts once" {
  expect Policy([half, one_night, half], none).cancellation.steps == [one_night, half]
}

test "a no-show without a term of its own costs what the last term does" {
  expect Policy([half, one_night], none).no_show == :percent(50)
  expect Policy([half, one_night], :free).no_show == :free
  expect Policy([], none).no_show == :free
}

test "two penalties for one deadline are refused, even if one of them changes nothing" {
  free = Term { days: 3, value: :free }
  expect Policy([free, half], none) fails Conflict { days: 3 }
  expect Policy([half, one_night, free], none) fails Conflict { days: 3 }
}
