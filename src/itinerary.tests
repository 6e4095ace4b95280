// Call 10 is first, then call 11, and so on. Each cargo is a pair of positions, or has no second
// while it's aboard.
fn try_itinerary(voyages: [Int], cargoes: [(Size, Size?)] = []) -> Itinerary? {
  calls = List.filled_by(voyages.size, at => Call {
    id: 10 + at,
    arrived: at,
    departed: at,
    voyage: voyages[at],
  })

  Itinerary.of(calls, cargoes.map(((loaded, discharged)) => Cargo {
    loaded,
    discharge: if discharged is some(call) { :at(call) } else { :expected(9) },
    income: 1,
    earning: :on_discharge,
  }))
}

fn regroup(
  voyages: [Int],
  voyage: Int,
  next: Int,
  kind: Kind,
  cargoes: [(Size, Size?)] = [],
) -> List<Int> {
  before = try_itinerary(voyages, cargoes) else panic("the test's itinerary is valid")
  before.regrouped(Change { voyage, next, kind }).calls.map(call => call.voyage)
}

test "an itinerary has unbroken voyages, with each cargo inside one" {
  expect try_itinerary([]) is not none and try_itinerary([2, 2, 1], [(0, 1)]) is not none
  expect try_itinerary([1, 2, 1]) is none
  expect try_itinerary([1, 1, 2], [each((1, 2), (1, 1), (1, 0), (2, 3))]) is none
}

test "an itinerary's calls are in the order of their departures" {
  first = Call { id: 1, arrived: 5, departed: 5, voyage: 1 }
  expect Itinerary.of([first, Call { ..first, id: 2 }], []) is not none
  expect Itinerary.of([first, Call { id: 2, arrived: 4, departed: 4, voyage: 1 }], []) is none
}

test "a split gives the later calls to a new voyage" {
  expect regroup([1, 1, 1, 2], 1, 3, :split(10)) == [1, 3, 3, 2]
  expect regroup([1, 1, 1, 2], 1, 3, :split(12)) fails :empty_voyage
  expect regroup([1, 1, 1, 2], 1, 3, :split(each(13, 99))) fails :call_outside_voyages
  expect regroup([1, 1, 1, 2], 1, each(1, 2), :split(10)) fails :voyage_exists
  expect regroup([], 1, 3, :split(10)) fails :unknown_voyage
}

test "a join needs two voyages, one straight after the other" {
  expect regroup([1, 3, 3, 2], 1, 3, :join) == [1, 1, 1, 2]
  expect regroup([1, 3, 3, 2], 3, 2, :join, [(1, 2)]) == [1, 3, 3, 3]
  expect regroup([1, 3, 3, 2], 1, each(1, 2), :join) fails :not_consecutive
  expect regroup([1, 3, 3, 2], 3, 1, :join) fails :not_consecutive
  expect regroup([1, 3, 3, 2], 1, 4, :join) fails :unknown_voyage
}

test "a boundary moves either way, and leaves each voyage a call" {
  expect regroup([1, 1, 2, 2, 3], 1, 2, :move_boundary(10)) == [1, 2, 2, 2, 3]
  expect regroup([1, 1, 2, 2, 3], 1, 2, :move_boundary(12)) == [1, 1, 1, 2, 3]
  expect regroup([1, 1, 2, 2, 3], 1, 2, :move_boundary(11)) fails :same_boundary
  expect regroup([1, 1, 2, 2, 3], 1, 2, :move_boundary(13)) fails :empty_voyage
  expect regroup([1, 1, 2, 2, 3], 1, 2, :move_boundary(14)) fails :call_outside_voyages
}

test "a boundary can't be drawn between a cargo's loading and its discharge" {
  expect regroup([1, 1, 1, 1, 1], 1, 2, :split(each(11, 12)), [(1, 3)]) fails :separates_cargo
  expect regroup([1, 1, 1, 1, 1], 1, 2, :split(10), [(1, 3)]) == [1, 2, 2, 2, 2]
  expect regroup([1, 1, 1, 1, 1], 1, 2, :split(13), [(1, 3)]) == [1, 1, 1, 1, 2]
  expect regroup([1, 2, 2, 2], 1, 2, :move_boundary(11), [(1, 2)]) fails :separates_cargo

  // A whole cargo may cross to the other voyage.
  expect regroup([1, 2, 2, 2], 1, 2, :move_boundary(12), [(1, 2)]) == [1, 1, 1, 2]
}

test "a cargo that's aboard is in the latest voyage, and no boundary is drawn after its loading" {
  expect try_itinerary([1, 2, 2], [(each(1, 2), none)]) is not none
  expect try_itinerary([1, 2, 2], [(each(0, 3), none)]) is none

  aboard: List<(Size, Size?)> = [(3, none)]
  expect regroup([1, 1, 2, 2, 2, 2], 2, 3, :split(each(13, 14)), aboard) fails :separates_cargo
  expect regroup([1, 1, 2, 2, 2], 1, 2, :move_boundary(13), aboard) fails :separates_cargo
  expect regroup([1, 1, 2, 2], 2, 3, :split(12), aboard) == [1, 1, 2, 3]
  expect regroup([1, 1, 2, 2], 1, 2, :move_boundary(12), aboard) == [1, 1, 1, 2]
  expect regroup([1, 1, 2, 2], 1, 2, :join, aboard) == [1, 1, 1, 1]
  expect regroup([1, 1, 2, 2], 1, 2, :void_call(11), aboard) == [1, 2, 2]
}

// Returns the day of each call after a delay.
fn delay(voyages: [Int], at: Size, days: Int) -> List<Int> {
  before = try_itinerary(voyages) else panic("the test's itinerary is valid")
  before.delayed(at, days).calls.map(call => Int(call.departed))
}

test "a delay moves a call and the later ones, as far back as the call before them" {
  expect delay([1, 1, 1], 1, 5) == [0, 6, 7] and delay([1, 1, 1], 0, -5) == [-5, -4, -3]
  expect delay([1, 1, 1], 1, -1) == [0, 0, 1] and delay([1], 0, 1) == [1]
  expect delay([1, 1, 1], each(1, 2), -2) fails :calls_overlap
}

test "a delay moves no call that a voyage ends with" {
  expect delay([1, 1, 2, 2], 2, 5) == [0, 1, 7, 8]
  expect delay([1, 1, 2, 2], each(0, 1), each(-1, 1)) fails :moves_boundary
  expect delay([1, 1, 2, 2], 1, -2) fails :calls_overlap
}
