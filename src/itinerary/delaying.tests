// Returns the day of each call after a delay.
fn delay(voyages: [Int], at: Size, days: Int) -> List<Int> {
  itinerary_of(voyages).delayed(at, days).calls.map(call => Int(call.departed))
}

test "a delay moves a call and the later ones, as far back as the call before them" {
  expect delay([1, 1, 1], 1, 5) == [0, 6, 7] and delay([1, 1, 1], 0, -5) == [-5, -4, -3]
  expect delay([1, 1, 1], 1, -1) == [0, 0, 1] and delay([1], 0, 1) == [1]
  expect delay([1, 1, 1], each(1, 2), -2) fails :calls_overlap
}

test "a delay moves no call that a voyage ends with" {
  expect delay([1, 1, 2, 2], 2, 5) == [0, 1, 7, 8]
  expect delay([1, 1, 2, 2], each(0, 1), each(-1, 1)) fails :moves_boundary
  expect delay([1, 1, 2, 2], 1, -2) fails :calls_overlap
}
