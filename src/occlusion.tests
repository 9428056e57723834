test "a corner counts its solid neighbors" {
  expect of_corner(false, false, false) == 0
  expect of_corner(false, false, true) == 1
  expect of_corner(true, false, false) == 1
  expect of_corner(false, true, false) == 1
  expect of_corner(true, false, true) == 2
  expect of_corner(false, true, true) == 2
}

test "two solid sides occlude a corner fully, whatever the diagonal holds" {
  expect of_corner(true, true, each(false, true)) == 3
}

test "a quad is split along its lighter diagonal" {
  expect split([3, 1, 0, 1]) == :from_1
  expect split([1, 3, 1, 0]) == :from_0
}

test "four equal corners always get the same split" (value: Occlusion) {
  expect split([value; 4]) == :from_0
}

test "the split matters unless the shadow is one even ramp" {
  expect not split_matters([2, 2, 2, 2]) and not split_matters([0, 0, 2, 2])
  expect split_matters([0, 0, 0, 1]) and split_matters([1, 2, 1, 2])
}
