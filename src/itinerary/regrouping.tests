fn pair(first: Int, next: Int) -> VoyagePair { VoyagePair { first, next } }

fn Itinerary.voyages(self) -> List<Int> { @calls.map(call => call.voyage) }

test "a split gives the later calls to a new voyage" {
  expect itinerary_of([1, 1, 1, 2]).split(pair(1, 3), 10).voyages() == [1, 3, 3, 2]
  expect itinerary_of([1, 1, 1, 2]).split(pair(1, 3), 12) fails :empty_voyage
  expect itinerary_of([1, 1, 1, 2]).split(pair(1, 3), each(13, 99)) fails :call_outside_voyages
  expect itinerary_of([1, 1, 1, 2]).split(pair(1, each(1, 2)), 10) fails :voyage_exists
  expect itinerary_of([]).split(pair(1, 3), 10) fails :unknown_voyage
}

test "a join needs two voyages, one straight after the other" {
  expect itinerary_of([1, 3, 3, 2]).joined(pair(1, 3)).voyages() == [1, 1, 1, 2]
  expect itinerary_of([1, 3, 3, 2], [(1, 2)]).joined(pair(3, 2)).voyages() == [1, 3, 3, 3]
  expect itinerary_of([1, 3, 3, 2]).joined(pair(1, each(1, 2))) fails :not_consecutive
  expect itinerary_of([1, 3, 3, 2]).joined(pair(3, 1)) fails :not_consecutive
  expect itinerary_of([1, 3, 3, 2]).joined(pair(1, 4)) fails :unknown_voyage
}

test "a boundary moves either way, and leaves each voyage a call" {
  route = itinerary_of([1, 1, 2, 2, 3])
  expect route.with_boundary_moved(pair(1, 2), 10).voyages() == [1, 2, 2, 2, 3]
  expect route.with_boundary_moved(pair(1, 2), 12).voyages() == [1, 1, 1, 2, 3]
  expect route.with_boundary_moved(pair(1, 2), 11) fails :same_boundary
  expect route.with_boundary_moved(pair(1, 2), 13) fails :empty_voyage
  expect route.with_boundary_moved(pair(1, 2), 14) fails :call_outside_voyages
}

test "a boundary can't be drawn between a cargo's loading and its discharge" {
  one_voyage = itinerary_of([1, 1, 1, 1, 1], [(1, 3)])
  expect one_voyage.split(pair(1, 2), each(11, 12)) fails :separates_cargo
  expect one_voyage.split(pair(1, 2), 10).voyages() == [1, 2, 2, 2, 2]
  expect one_voyage.split(pair(1, 2), 13).voyages() == [1, 1, 1, 1, 2]

  // A whole cargo may cross to the other voyage.
  two_voyages = itinerary_of([1, 2, 2, 2], [(1, 2)])
  expect two_voyages.with_boundary_moved(pair(1, 2), 11) fails :separates_cargo
  expect two_voyages.with_boundary_moved(pair(1, 2), 12).voyages() == [1, 1, 1, 2]
}

test "a cargo that's aboard is in the latest voyage, and no boundary is drawn after its loading" {
  expect try_itinerary([1, 2, 2], [(each(1, 2), none)]) is not none
  expect try_itinerary([1, 2, 2], [(each(0, 3), none)]) is none

  aboard: List<(Size, Size?)> = [(3, none)]
  expect itinerary_of([1, 1, 2, 2, 2, 2], aboard)
    .split(pair(2, 3), each(13, 14)) fails :separates_cargo
  expect itinerary_of([1, 1, 2, 2, 2], aboard)
    .with_boundary_moved(pair(1, 2), 13) fails :separates_cargo

  route = itinerary_of([1, 1, 2, 2], aboard)
  expect route.split(pair(2, 3), 12).voyages() == [1, 1, 2, 3]
  expect route.with_boundary_moved(pair(1, 2), 12).voyages() == [1, 1, 1, 2]
  expect route.joined(pair(1, 2)).voyages() == [1, 1, 1, 1]
  expect route.without(1).voyages() == [1, 2, 2]
}
