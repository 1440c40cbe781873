fn median_of(differences: [Int]) -> HalfMinutes? {
  var evidence = Evidence()
  for difference in differences { evidence.add(difference, 1) }
  evidence.median()
}

test "the median is the middle difference, or halfway between the middle two" {
  expect median_of([4]) == 8
  expect median_of([90, 3, 4]) == 8
  expect median_of([4, 5]) == 9
  expect median_of([1, 599]) == 600
  expect median_of([5, 5, 5, 5]) == 10
}

test "differences of zero or less count for nothing" {
  expect median_of([]) is none
  expect median_of([0, -3]) is none
  expect median_of([0, -3, -599, 6]) == 12
}
