// Where a call fits among the others, when it's recorded or given other dates.
part of itinerary

// Returns the position that a new call would take, or none if the ship was in another port then. It
// can leave one port and reach the next on the same day.
pub fn Itinerary.place_for(self, arrived: DayNumber, departed: DayNumber) -> Int? {
  at = @calls.partition_point(call => (call.arrived, call.departed) <= (arrived, departed))
  if at > 0 and @calls[at - 1].departed > arrived { return none }
  if at < @calls.size and departed > @calls[at].arrived { return none }
  at
}

// Returns the voyage that has the day on which a new call at a position departs, or none if the
// ship has no calls.
pub fn Itinerary.voyage_for(self, at: Int, departed: DayNumber) -> Int? {
  previous = @calls.get(at - 1)
  if previous?.departed == departed { return previous?.voyage }
  @calls.get(at)?.voyage else previous?.voyage
}

// Whether the call at a position would keep its place with other dates.
pub fn Itinerary.can_redate(self, at: Int, arrived: DayNumber, departed: DayNumber) -> Bool {
  claim result == keeps_place(@calls, at, arrived, departed)

  call = Call { ..@calls[at], arrived, departed }
  (at == 0 or @calls[at - 1].precedes(call))
    and (at + 1 == @calls.size or call.precedes(@calls[at + 1]))
}

// With these dates a call overlaps neither neighbour, and is still listed between them.
spec fn keeps_place(calls: [Call], at: Int, arrived: Int, departed: Int) -> Bool {
  id = calls.get(at)?.id else 0
  (if calls.get(at - 1) is some(left) {
    left.departed <= arrived and (left.arrived < departed or left.id < id)
  })
    and (if calls.get(at + 1) is some(right) {
      departed <= right.arrived and (arrived < right.departed or id < right.id)
    })
}

// Calls that begin and end on the same day are in the order that they were recorded.
fn Call.precedes(self, later: Call) -> Bool {
  @departed <= later.arrived and (@arrived < later.departed or @id < later.id)
}
