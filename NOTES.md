# Notes

## Rules that must always hold
1. Every port call belongs to exactly one voyage, and a voyage is an unbroken run of calls.
2. No regrouping of any kind, and no delay, changes a ship's total costs or its income by a cent.
3. A cargo's loading and its discharge are always in the same voyage, so no voyage ends while one of its cargoes is aboard.
4. Figures reported for a closed period are never overwritten. What changes later is shown apart from them, as an adjustment.
5. Every cent is filed once. A port charge is in the voyage of its call, and a cargo's income is in the voyage that carries it. A daily cost, like income that's earned by days, is divided so that any run of its days has its share to within a cent.
6. No regrouping counts until a controller has approved it, and what takes effect is what that controller was shown. Once a voyage has a next one, its last day changes only by such an approval, and no call changes voyage without one. A call is known by its id.
7. Any dates that keep a call between its neighbours can be reached, directly or by one approval.
8. A correction never changes a call's port or dates, or how a cargo earns, unless it names them.
9. A delay moves a call and all of the ship's later calls by the same number of days, or moves none. It never changes their order. If it names an arrival, it moves nothing unless the call has that arrival then.
10. No report has the last day's income of a cargo that was aboard at that closing.
11. However often a ship has been regrouped, its books can still be closed, up to its quota of periods.

## Other rules

### Ships and accounts
- Ships' names are compared exactly, so "Petrel" and "petrel" are two ships.
- An account has one role, which never changes.
- A name, a description or a reason can't be blank.

### Calls
- Calls can't overlap, but a ship may leave one port and reach the next on the same day. That day belongs to the earlier call, so a voyage can have no days, and its `first_day` is then after its `last_day`.
- Calls that arrive and depart on the same one day are in the order that they were recorded.
- Only a ship's latest call can start a voyage. A new call that starts none goes to the voyage that has its day of departure, or if it follows calls that left on that same day, to the voyage of the last of those.
- A call can't start a voyage if it arrives on or before the departure of a call that was voided from the latest voyage. That gets `needs_regrouping`: record it plainly, and propose a split. That voyage is known by its id, so a split of it ends the refusal, as does a join into the one before it, and a moved boundary doesn't.
- A call that's not at a boundary can be given any dates that keep it between its neighbours, and stays in its voyage.
- A direct correction of a call is refused with the first of these that fits: 400 if it names nothing, has a null or has two dates in the wrong order, 404, 400 if the call that results would depart before it arrives, `calls_overlap`, or `needs_regrouping` for a boundary call's departure.
- A direct void of a call gets `call_in_use` while the call has a charge or a cargo, or is the only call of a ship with daily costs. Otherwise it gets `needs_regrouping` for a boundary call, or for a voyage's only call while the ship has another voyage.
- A ship that loses all its calls gets the same voyage back with the next one, whatever that call's dates and `starts_voyage`.
- Voided calls and entries stay in the database, and no route shows them.

### Delays
- A delay is refused with the first of these that fits: 400 for its `days` or `if_arrived_on`, 404, `call_changed`, 400 if a call would leave the years 1900 to 2999, `calls_overlap` if its first call wouldn't follow the one before it, or `needs_regrouping` if it would move a boundary call.
- `if_arrived_on` is compared with the call's arrival as it is now. So once a call is back on that day, the same delay is accepted again. A changed departure or port doesn't stop one.
- A delay moves only calls, and no voided one. A daily cost, a cargo's expected day and a pending `correct_call` have dates of their own.

### Charges and daily costs
- A port charge falls in the period in which the ship leaves that call, whenever it's recorded.
- A daily cost's running total is rounded toward zero each day, so its odd cents fall on fixed days. A negative amount is a credit, and cancels an equal cost for the same days exactly.
- A ship needs a call before it can have a daily cost.

### Cargoes
- A cargo has one loading and one discharge, so each parcel for another port is a cargo of its own. Its discharge call may be one that the ship has yet to make.
- A cargo's days run from its load call's arrival through its discharge call's departure. While it's aboard, its last day is the later of its expected day and its load call's departure. The days follow any correction to the cargo or its calls.
- Income that's earned by days is rounded as a daily cost is. Each day's income is in that day's period, and in the load call's voyage even if another bears that day's costs.
- A cargo that's aboard has its load call in the ship's latest voyage. Recording or correcting it otherwise gets `separates_cargo`. So does a call with `starts_voyage`, after its other refusals, and a split or a moved boundary that would end that voyage.
- A cargo's correction is refused as a new cargo would be, except at the quota, and after the 404 for a cargo that's voided or another ship's. The id stays, `recorded_by` becomes the sender, and the earlier version isn't kept.
- A null `discharge_call_id` or `expected_discharge_on` counts as absent. A null `earning` gets 400, as does an empty `?aboard=` or `?on=`.
- A list of cargoes goes by the books as they now stand. So `earned` through a closed period's last day includes its adjustments, and `?aboard=true` means aboard now, whatever `on` is.

### Regroupings
- In a split, the earlier part keeps the voyage's id. In a join, the earlier voyage's id is kept.
- A `correct_call` or a `void_call` is reviewed for the call's voyage and the next, which both keep their ids. An approved `correct_call` leaves the call's port alone.
- Such a proposal is refused with the first of these that fits: `not_at_boundary` for any id but a boundary call's, `calls_overlap` or `call_in_use` as a direct edit would be, `same_boundary` for an unchanged departure, or `empty_voyage` for voiding a voyage's only call.
- Several regroupings may be pending at once. Each is checked again when it's reviewed and when it's approved, and is blocked while a new proposal of it would be refused. A `correct_call` or a `void_call` is also blocked, by `not_at_boundary`, while its call doesn't lie between the same two voyages.
- A decision is final. To undo a regrouping, propose the reverse.
- A voyage that has lost all its calls is still listed, last, if a closed period's own figures had it.

### Closings
- A period can be closed once its last day is over in UTC, even with regroupings pending, and is never reopened. A ship's first period has every day up to its end.
- `cargo_overdue` comes after a closing's other refusals. A cargo may be recorded as aboard with a last day that's already closed, and then stops every closing until it's discharged, put off or voided.
- An adjustment is carried by the next report, once. The list of voyages shows all adjustments since the period closed, whether or not a report has carried them.
