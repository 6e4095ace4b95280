// Call 10 is first, then call 11, and so on. Each cargo is a pair of positions, or has no second
// while it's aboard.
fn try_itinerary(voyages: [Int], cargoes: [(Size, Size?)] = []) -> Itinerary? {
  calls = List.filled_by(voyages.size, at => Call {
    id: 10 + at,
    arrived: at,
    departed: at,
    voyage: voyages[at],
  })

  Itinerary.of(calls, cargoes.map(((loaded, discharged)) => Cargo {
    loaded,
    discharge: if discharged is some(call) { :at(call) } else { :expected(9) },
    income: 1,
    earning: :on_discharge,
  }))
}

fn itinerary_of(voyages: [Int], cargoes: [(Size, Size?)] = []) -> Itinerary {
  try_itinerary(voyages, cargoes) else panic("the test's itinerary is valid")
}

test "an itinerary has unbroken voyages, with each cargo inside one" {
  expect try_itinerary([]) is not none and try_itinerary([2, 2, 1], [(0, 1)]) is not none
  expect try_itinerary([1, 2, 1]) is none
  expect try_itinerary([1, 1, 2], [each((1, 2), (1, 1), (1, 0), (2, 3))]) is none
}

test "an itinerary's calls are in the order of their departures" {
  first = Call { id: 1, arrived: 5, departed: 5, voyage: 1 }
  expect Itinerary.of([first, Call { ..first, id: 2 }], []) is not none
  expect Itinerary.of([first, Call { id: 2, arrived: 4, departed: 4, voyage: 1 }], []) is none
}
