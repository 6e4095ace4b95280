// A slow, plain model of one ship's books, written from SPEC.md and NOTES.md. It goes one day at a
// time, and calls nothing of the server's. Days are counted from 0, and money is in cents.

pub const days = 59

pub data Stop { id: Int, arrived: Int, departed: Int, voyage: Int, charges: Int = 0 }
pub data Load { from: Int, to: Int, income: Int }
pub data Running { first: Int, last: Int, cents: Int }

pub data Model {
  stops: List<Stop> = [],
  loads: List<Load> = [],
  running: List<Running> = [],
  period_ends: List<Int> = [],
}

fn Model.period_of(self, day: Int) -> Int { 1 + @period_ends.count(end => end < day) }

// Returns the cargo income, port charges and daily costs of a voyage in a period.
pub fn Model.figures(self, voyage: Int, period: Int) -> [Int; 3] {
  var sums = [0, 0, 0]
  for at, stop in @stops {
    if stop.voyage != voyage or @period_of(stop.departed) != period { continue }
    sums[0] += @loads.filter(load => load.to == at).sum(load => load.income)
    sums[1] += stop.charges
  }

  for cost in @running {
    // Each day gets an equal share, and carries its odd fraction of a cent on to the next.
    var carried = 0
    for day in cost.first..=cost.last {
      share = (cost.cents + carried) / (cost.last - cost.first + 1)
      carried = (cost.cents + carried) % (cost.last - cost.first + 1)
      bound_for = @stops.find_where(stop => stop.departed >= day) else (@stops.size - 1)
      if @stops[bound_for].voyage == voyage and @period_of(day) == period { sums[2] += share }
    }
  }

  sums
}

// Whether a call is the last of any voyage but the ship's latest.
pub fn Model.is_boundary(self, at: Int) -> Bool {
  voyage = @stops[at].voyage
  @stops.find_last_where(stop => stop.voyage == voyage) == at and @stops.last()?.voyage != voyage
}

// Gives each call a voyage from the list, unless that would separate a cargo.
pub fn Model.try_regroup(edit self, voyages: [Int]) -> Bool {
  if @loads.any(load => voyages[load.from] != voyages[load.to]) { return false }
  for at, voyage in voyages { @stops[at].voyage = voyage }
  true
}
