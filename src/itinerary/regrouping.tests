fn regroup(
  voyages: [Int],
  voyage: Int,
  next: Int,
  kind: Kind,
  cargoes: [(Size, Size?)] = [],
) -> List<Int> {
  before = try_itinerary(voyages, cargoes) else panic("the test's itinerary is valid")
  before.regrouped(Change { voyage, next, kind }).calls.map(call => call.voyage)
}

test "a split gives the later calls to a new voyage" {
  expect regroup([1, 1, 1, 2], 1, 3, :split(10)) == [1, 3, 3, 2]
  expect regroup([1, 1, 1, 2], 1, 3, :split(12)) fails :empty_voyage
  expect regroup([1, 1, 1, 2], 1, 3, :split(each(13, 99))) fails :call_outside_voyages
  expect regroup([1, 1, 1, 2], 1, each(1, 2), :split(10)) fails :voyage_exists
  expect regroup([], 1, 3, :split(10)) fails :unknown_voyage
}

test "a join needs two voyages, one straight after the other" {
  expect regroup([1, 3, 3, 2], 1, 3, :join) == [1, 1, 1, 2]
  expect regroup([1, 3, 3, 2], 3, 2, :join, [(1, 2)]) == [1, 3, 3, 3]
  expect regroup([1, 3, 3, 2], 1, each(1, 2), :join) fails :not_consecutive
  expect regroup([1, 3, 3, 2], 3, 1, :join) fails :not_consecutive
  expect regroup([1, 3, 3, 2], 1, 4, :join) fails :unknown_voyage
}

test "a boundary moves either way, and leaves each voyage a call" {
  expect regroup([1, 1, 2, 2, 3], 1, 2, :move_boundary(10)) == [1, 2, 2, 2, 3]
  expect regroup([1, 1, 2, 2, 3], 1, 2, :move_boundary(12)) == [1, 1, 1, 2, 3]
  expect regroup([1, 1, 2, 2, 3], 1, 2, :move_boundary(11)) fails :same_boundary
  expect regroup([1, 1, 2, 2, 3], 1, 2, :move_boundary(13)) fails :empty_voyage
  expect regroup([1, 1, 2, 2, 3], 1, 2, :move_boundary(14)) fails :call_outside_voyages
}

test "a boundary can't be drawn between a cargo's loading and its discharge" {
  expect regroup([1, 1, 1, 1, 1], 1, 2, :split(each(11, 12)), [(1, 3)]) fails :separates_cargo
  expect regroup([1, 1, 1, 1, 1], 1, 2, :split(10), [(1, 3)]) == [1, 2, 2, 2, 2]
  expect regroup([1, 1, 1, 1, 1], 1, 2, :split(13), [(1, 3)]) == [1, 1, 1, 1, 2]
  expect regroup([1, 2, 2, 2], 1, 2, :move_boundary(11), [(1, 2)]) fails :separates_cargo

  // A whole cargo may cross to the other voyage.
  expect regroup([1, 2, 2, 2], 1, 2, :move_boundary(12), [(1, 2)]) == [1, 1, 1, 2]
}

test "a cargo that's aboard is in the latest voyage, and no boundary is drawn after its loading" {
  expect try_itinerary([1, 2, 2], [(each(1, 2), none)]) is not none
  expect try_itinerary([1, 2, 2], [(each(0, 3), none)]) is none

  aboard: List<(Size, Size?)> = [(3, none)]
  expect regroup([1, 1, 2, 2, 2, 2], 2, 3, :split(each(13, 14)), aboard) fails :separates_cargo
  expect regroup([1, 1, 2, 2, 2], 1, 2, :move_boundary(13), aboard) fails :separates_cargo
  expect regroup([1, 1, 2, 2], 2, 3, :split(12), aboard) == [1, 1, 2, 3]
  expect regroup([1, 1, 2, 2], 1, 2, :move_boundary(12), aboard) == [1, 1, 1, 2]
  expect regroup([1, 1, 2, 2], 1, 2, :join, aboard) == [1, 1, 1, 1]
  expect regroup([1, 1, 2, 2], 1, 2, :void_call(11), aboard) == [1, 2, 2]
}
