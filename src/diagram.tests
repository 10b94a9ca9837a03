test "each strand needs exactly two ends" {
  check_labels([])
  check_labels([-7, 0, 0, -7])
  expect check_labels([1, 1, 2, 3]) fails :loose_strand(2)
  expect check_labels([1, 1, 1, 1]) fails :overused_label(1)
  expect check_labels([1, 1, 1, 2]) fails :loose_strand(2)
}
