// A slow, plain model of one ship's books, written from SPEC.md and NOTES.md. It goes one day at a
// time, and calls nothing of the server's. Days are counted from 0, and money is in cents.

pub const days = 59

pub data Stop { id: Int, arrived: Int, departed: Int, voyage: Int, charges: Int = 0 }
pub data Running { first: Int, last: Int, cents: Int }

// A cargo that's aboard has no `to`, and only then does `expected` count.
pub data Load { from: Int, to: Int?, income: Int, is_by_days: Bool, expected: Int = 0 }

pub data Model {
  stops: List<Stop> = [],
  voided: List<Stop> = [],
  loads: List<Load> = [],
  running: List<Running> = [],
  period_ends: List<Int> = [],
}

fn Model.period_of(self, day: Int) -> Int { 1 + @period_ends.count(end => end < day) }

// Each day gets an equal share, and carries its odd fraction of a cent on to the next.
fn Running.shares(self) -> List<(Int, Int)> {
  var shares = List<(Int, Int)>(), carried = 0
  for day in @first..=@last {
    shares.push((day, (@cents + carried) / (@last - @first + 1)))
    carried = (@cents + carried) % (@last - @first + 1)
  }

  shares
}

fn Model.last_day(self, load: Load) -> Int {
  if load.to is some(to) {
    @stops[to].departed
  } else {
    max(load.expected, @stops[load.from].departed)
  }
}

pub fn Model.is_overdue(self, end: Int) -> Bool {
  @loads.any(load => load.to is none and end >= @last_day(load))
}

// Returns the code that a cargo is refused with, whether it's new or corrected.
pub fn Model.refusal_for(self, load: Load) -> Text? {
  if load.to is some(to) and to <= load.from { return "discharge_not_after_loading" }
  if load.is_separated(@stops.map(stop => stop.voyage)) { return "separates_cargo" }
  none
}

// A new cargo that doesn't say how it earns does so on discharge.
pub fn Model.add_load(edit self, load: Load, names_earning: Bool) {
  @loads.push(Load { ..load, is_by_days: names_earning and load.is_by_days })
}

// A correction that doesn't say how a cargo earns replaces all but that.
pub fn Model.correct_load(edit self, at: Int, load: Load, names_earning: Bool) {
  is_by_days = if names_earning { load.is_by_days } else { @loads[at].is_by_days }
  @loads[at] = Load { ..load, is_by_days }
}

// Whether a voyage would end with the cargo still in the ship, if the calls had these voyages.
fn Load.is_separated(self, voyages: [Int]) -> Bool {
  carried = if @to is some(to) { voyages[@from..to + 1] } else { voyages[@from..] }
  carried.any(voyage => voyage != voyages[@from])
}

// Each day on which a cargo earns, with what it earns then.
pub fn Model.earnings(self, load: Load) -> List<(Int, Int)> {
  last = @last_day(load)
  if not load.is_by_days { return [(last, load.income)] }
  Running { first: @stops[load.from].arrived, last, cents: load.income }.shares()
}

// Returns the cargo income, port charges and daily costs of a voyage in a period.
pub fn Model.figures(self, voyage: Int, period: Int) -> [Int; 3] {
  var sums = [0, 0, 0]
  for load in @loads.filter(load => @stops[load.from].voyage == voyage) {
    for (day, share) in @earnings(load) {
      if @period_of(day) == period { sums[0] += share }
    }
  }

  for stop in @stops {
    if stop.voyage == voyage and @period_of(stop.departed) == period { sums[1] += stop.charges }
  }

  for cost in @running {
    for (day, share) in cost.shares() {
      bound_for = @stops.find_where(stop => stop.departed >= day) else (@stops.size - 1)
      if @stops[bound_for].voyage == voyage and @period_of(day) == period { sums[2] += share }
    }
  }

  sums
}

// Whether a call is the last of any voyage but the ship's latest.
pub fn Model.is_boundary(self, at: Int) -> Bool {
  voyage = @stops[at].voyage
  @stops.find_last_where(stop => stop.voyage == voyage) == at and @stops.last()?.voyage != voyage
}

// Gives each call a voyage from the list, unless that would separate a cargo.
pub fn Model.try_regroup(edit self, voyages: [Int]) -> Bool {
  if @loads.any(load => load.is_separated(voyages)) { return false }
  for at, voyage in voyages { @stops[at].voyage = voyage }
  true
}

// Voids a boundary call, or else returns the code that such a proposal is refused with.
pub fn Model.void_by_approval(edit self, at: Int) -> Text? {
  if not @is_boundary(at) { return "not_at_boundary" }
  if @stops[at].charges != 0 or @loads.any(load => load.from == at or load.to == at) {
    return "call_in_use"
  }

  if @stops.count(stop => stop.voyage == @stops[at].voyage) == 1 { return "empty_voyage" }
  @voided.push(@stops.remove(at))
  for edit load in @loads {
    if load.from > at { load.from -= 1 }
    if load.to is some(to) and to > at { load.to = to - 1 }
  }

  none
}

// ## What an accountant may do alone
// Each of these makes its edit, or else returns the code that it's refused with.

fn are_in_order(stops: [Stop]) -> Bool {
  for at in 1..stops.size {
    (a, b) = (stops[at - 1], stops[at])
    if a.departed > b.arrived { return false }
    if (a.arrived, a.departed, a.id) > (b.arrived, b.departed, b.id) { return false }
  }

  true
}

// The ship has to have a call, and no cargo at a later call than the new one. That one's `voyage`
// is for if it starts one.
pub fn Model.record(edit self, new: Stop, starts_voyage: Bool) -> Text? {
  var stops = (@stops + [new]).sorted_by(stop => (stop.arrived, stop.departed, stop.id))
  if not are_in_order(stops) { return "calls_overlap" }
  at = stops.find(new) else panic("it was just added")
  latest = @stops[@stops.size - 1]
  if starts_voyage {
    if at < @stops.size { return "not_latest_call" }
    if @voided.any(gone => gone.voyage == latest.voyage and new.arrived <= gone.departed) {
      return "needs_regrouping"
    }

    if @loads.any(load => load.to is none) { return "separates_cargo" }
  } else {
    // If it follows calls that left on that same day, it stays with the last of them.
    same_day = stops[..at].last_where(stop => stop.departed == new.departed)
    has_the_day = @stops.first_where(stop => stop.departed >= new.departed) else latest
    stops[at].voyage = (same_day else has_the_day).voyage
  }

  @stops = stops
  none
}

// A correction may leave out either date, or the port. "invalid" stands for a 400.
pub fn Model.correct(
  edit self,
  at: Int,
  arrived: Int?,
  departed: Int?,
  names_port: Bool = false,
) -> Text? {
  if not names_port and arrived is none and departed is none { return "invalid" }
  was = @stops[at]
  now = Stop { ..was, arrived: arrived else was.arrived, departed: departed else was.departed }
  if now.departed < now.arrived { return "invalid" }

  var stops = @stops
  stops[at] = now
  if not are_in_order(stops) { return "calls_overlap" }
  if @is_boundary(at) and now.departed != was.departed { return "needs_regrouping" }
  @stops = stops
  none
}

pub fn Model.delay(edit self, at: Int, by: Int, if_arrived: Int?) -> Text? {
  if if_arrived is some(day) and day != @stops[at].arrived { return "call_changed" }
  var stops = @stops
  for edit stop in stops[at..] {
    stop.arrived += by
    stop.departed += by
  }

  if not are_in_order(stops) { return "calls_overlap" }
  for moved in at..stops.size {
    if @is_boundary(moved) { return "needs_regrouping" }
  }

  @stops = stops
  none
}

// The ship has to have another call, and no entries.
pub fn Model.void(edit self, at: Int) -> Text? {
  is_only_call = @stops.count(stop => stop.voyage == @stops[at].voyage) == 1
  if @is_boundary(at) or is_only_call { return "needs_regrouping" }
  @voided.push(@stops.remove(at))
  none
}
