test "the spec's examples" {
  expect apportion(5, [5, 3, 2]) == [3, 1, 1]
  expect apportion(17, [300, 200]) == [10, 7]
}

test "halves round up" {
  expect apportion(1, [1, 1]) == [1, 0]
  expect apportion(2, [1, 1, 1, 1]) == [1, 0, 1, 0]
}

test "a product over 64 bits is exact, at a half and just below one" {
  expect apportion(499_999_999_999, [250_000_000_000, 250_000_000_000])
    == [250_000_000_000, 249_999_999_999]
  expect apportion(499_999_999_998, [250_000_000_000, 249_999_999_999])
    == [249_999_999_999, 249_999_999_999]
}
