# Voyage accounts

This is an HTTP service that keeps a shipowner's accounts by voyage, in Postgres. Accountants record each ship's port calls, costs and cargoes, and the service works out each voyage's profit. When the calls turn out to be grouped wrongly, an accountant proposes to regroup them, and a controller reviews the changed profits and decides. The costs and the income then follow the calls, while figures that have already been reported stay as they were.

## The terms
- A **call** is a ship's stay in one port, from the day that it arrives to the day that it departs.
- A **voyage** is an unbroken run of one ship's calls. It has the days after the previous voyage's last departure, through its own last departure. The days before a ship's first call belong to its first voyage, and those after its last call to its latest.
- A **boundary** is where one voyage ends and the next begins. The last call before it is a **boundary call**, so the latest voyage has none.
- A **charge** is a cost of one call. A **daily cost**, such as the crew's pay, is one amount that's divided over a run of days.
- A **cargo** is loaded at one call and discharged at a later call of the same voyage. Until its discharge call is recorded, it's **aboard**. It earns its income all on its last day, or evenly over its days.
- A **regrouping** splits a voyage, joins two, moves a boundary, or corrects or voids a boundary call. It only counts once a controller has approved it.
- A controller closes one ship's books through any past day. That ends a **period**, which needn't be a month, and writes its **report**. Whatever changes in that period afterward is shown apart from the report, as an **adjustment**.

## Running it
The service needs Postgres 14 or later, and creates its own tables. Put the address of an empty database in `DATABASE_URL`, and start it from the project's folder.

    stet build
    export DATABASE_URL=postgres://user:password@localhost/voyages
    export ADMIN_TOKEN=$(openssl rand -hex 16)
    tmp/main &
    until curl -s 127.0.0.1:8080/healthz > /dev/null; do sleep 1; done

To try it without a database of your own, leave out `DATABASE_URL`, and start it as `kit/bin/with-database tmp/main &`. It listens on 127.0.0.1:8080, unless `HOST` or `PORT` says otherwise. Several copies may share a database.

## An example
In the same shell, add an accountant and a controller, and take a token for each.

    api() { curl -s "127.0.0.1:8080$2" -H "Authorization: Bearer $1" ${3:+--json "$3"}; echo; }
    api $ADMIN_TOKEN /accounts '{"name": "Ann", "role": "accountant"}'
    api $ADMIN_TOKEN /accounts '{"name": "Cal", "role": "controller"}'
    ANN=$(api $ADMIN_TOKEN /accounts/2/token '{}' | cut -d'"' -f4)
    CAL=$(api $ADMIN_TOKEN /accounts/3/token '{}' | cut -d'"' -f4)

Ann records a voyage of four calls, with two cargoes, a charge and a daily cost. Cal closes January.

    api $ANN /ships '{"name": "Petrel"}'
    api $ANN /ships/1/calls '{"port": "Santos", "arrived_on": "2026-01-01", "departed_on": "2026-01-03"}'
    api $ANN /ships/1/calls '{"port": "Lisbon", "arrived_on": "2026-01-18", "departed_on": "2026-01-20"}'
    api $ANN /ships/1/calls '{"port": "Bilbao", "arrived_on": "2026-01-23", "departed_on": "2026-01-25"}'
    api $ANN /ships/1/calls '{"port": "Hull", "arrived_on": "2026-02-03", "departed_on": "2026-02-05"}'
    api $ANN /ships/1/cargoes '{"load_call_id": 1, "discharge_call_id": 2, "description": "Sugar", "income": 10000}'
    api $ANN /ships/1/cargoes '{"load_call_id": 3, "discharge_call_id": 4, "description": "Steel", "income": 4000}'
    api $ANN /ships/1/charges '{"call_id": 3, "description": "Pilot", "amount": 30.50}'
    api $ANN /ships/1/daily-costs '{"first_day": "2026-01-01", "last_day": "2026-02-05", "description": "Crew", "amount": 3600}'
    api $CAL /ships/1/periods '{"ends_on": "2026-01-31"}'

It turns out to have been two voyages, so Ann proposes a split after Lisbon. Cal reads the review, and approves it by sending back its fingerprint, which stands for exactly the figures that Cal read.

    api $ANN /ships/1/regroupings '{"change": {"type": "split", "voyage_id": 1, "last_call_id": 2}, "reason": "Two charters"}'
    REVIEW=$(api $CAL /ships/1/regroupings/1); echo "$REVIEW"
    api $CAL /ships/1/regroupings/1/approve "{$(echo "$REVIEW" | grep -o '"fingerprint":"[0-9a-f]*"')}"
    api $CAL /ships/1/voyages

Voyage 1 still shows the profit of 6869.50 that January reported, now beside an adjustment of 1130.50. The new voyage 2 has the opposite adjustment.

## Routes
Send a token as `Authorization: Bearer …`. Each write is for the one role that the table names. Anyone who is signed in may read every ship, but only an admin may list the accounts.

| Route | Who | Body, or what it shows |
|-|-|-|
| `POST /accounts` | admin | `name`, `role` (`accountant`, `controller` or `admin`) |
| `GET /accounts` | admin | Each account's `id`, `name` and `role`, in order of id |
| `POST /accounts/:id/token` | admin | Gives a new token, and ends the last one. Account 1's is `ADMIN_TOKEN`, so change that instead |
| `POST /ships`, `GET /ships` | accountant | `name` |

The rest are under `/ships/:ship_id`.

| Route | Who | Body, or what it shows |
|-|-|-|
| `POST /calls`, `GET /calls` | accountant | `port`, `arrived_on`, `departed_on`, and `starts_voyage: true` to begin a voyage |
| `PUT /calls/:id` | accountant | One or more of `port`, `arrived_on` and `departed_on`. What's left out stays as it is, so send only what you're correcting. A boundary call has to keep its departure |
| `POST /calls/:id/delay` | accountant | `days`, from -366 to 366 and not 0, and optionally `if_arrived_on`. Moves that call and each later one by so many days, and replies with how many `moved`. The call has to be in the ship's latest voyage |
| `POST /charges`, `GET /charges` | accountant | `call_id`, `description`, `amount` |
| `POST /daily-costs`, `GET /daily-costs` | accountant | `first_day`, `last_day`, `description`, and the `amount` for all those days together |
| `POST /cargoes` | accountant | `load_call_id`, either `discharge_call_id` or `expected_discharge_on`, `description`, `income`, and `earning` (`by_days`, or by default `on_discharge`) |
| `PUT /cargoes/:id` | accountant | The same. It replaces the whole cargo, as to record its discharge or put that off. If `earning` is left out, the cargo keeps its own |
| `GET /cargoes?aboard=true&on=2026-01-31` | | The cargoes, or just those that are or aren't `aboard`. With `on`, each has what it has `earned` through that day, and the `unearned` rest |
| `DELETE /calls/:id`, and the same for charges, daily costs and cargoes | accountant | Voids a mistake, unless it's a boundary call |
| `GET /voyages` | | Each voyage's calls, days and profit, with each closed period's `reported` figures and its `adjustment` |
| `POST /regroupings`, `GET /regroupings?status=pending` | accountant | `change` (below), `reason`. A `status` is `pending`, `approved` or `rejected` |
| `GET /regroupings/:id` | | The `review`: both voyages before and after, the change to the open period, and the adjustment to each closed one. Or `blocked_by`, if it's no longer possible |
| `POST /regroupings/:id/approve` | controller | The review's `fingerprint`. If the review has changed since, it's refused |
| `POST /regroupings/:id/reject` | controller | |
| `POST /periods`, `GET /periods` | controller | `ends_on`. Closes the ship's books through that day |
| `GET /periods/:number` | | That period's report, with the adjustments that it made to earlier periods |

A list has up to 100 `items`, or fewer with `?limit=`. Pass its `next` as `?after=` for more. A write that breaks a rule gets 409 with a `code`, such as `separates_cargo`, or `needs_regrouping` for a change to the calls that only an approval may make.

### Regrouping
A `change` is one of these, where `last_call_id` is the call with which `voyage_id` is to end.

    {"type": "split", "voyage_id": 1, "last_call_id": 2}
    {"type": "join", "voyage_id": 1, "next_voyage_id": 2}
    {"type": "move_boundary", "voyage_id": 1, "next_voyage_id": 2, "last_call_id": 4}
    {"type": "correct_call", "call_id": 2, "arrived_on": "2026-02-17", "departed_on": "2026-02-19"}
    {"type": "void_call", "call_id": 2}

The last two are for a boundary call. Its departure is its voyage's last day, so changing that or voiding the call takes an approval. A `correct_call` has to name both dates. A regrouping shows its type as its `kind`, beside the ids and the dates that were proposed.

### Delays
To have a delay count once, however many people report it, name the arrival that you saw, as in `{"days": 6, "if_arrived_on": "2026-02-10"}`. If the call now has another, the delay gets `call_changed`, and nothing moves.

A delay from an earlier voyage would move a boundary call, so it gets `needs_regrouping`, and no call moves. If the ship is late, delay the latest voyage's first call. Then work back through the earlier calls, with a `correct_call` for each boundary call and a `PUT` for the others.

### Cargoes that are aboard
A voyage can't end while one of its cargoes is aboard, and a closing through that cargo's last day gets `cargo_overdue`. Record its discharge first, or for a closing, put off its expected day.

### Retrying a write
Send an `Idempotency-Key` header to make a write safe to retry for 24 hours, which is how long a key lasts. Until then, its sender's repeat of a write that succeeded gets the first reply. After that it counts as a new request, so look before you retry, or give a delay `if_arrived_on`. Asking for a token ignores the key.

## Limits

### What a controller doesn't review
- An accountant alone decides where a new latest voyage starts. That ends the voyage before it, and gives the new one the later days and their costs. So it can move a closed period's daily costs, as an adjustment that no controller reviews.
- An accountant alone also records and voids entries, corrects cargoes, and corrects, delays or voids calls that aren't at a boundary. Where that touches a closed period, it shows as an adjustment.
- A call is known by its id, and the service doesn't guess whether a new call is an old one again. A call that's voided and recorded again is a new call, and goes to the voyage that then has its day of departure, which may be another.
- A review has the voyages' first and last days, but no call's port or dates. So calls can be corrected or delayed between a review and its approval, as long as that changes nothing that the review shows.
- An approved `correct_call` gives the call both of the dates that were proposed, which are shown beside its review. So it overwrites an arrival that was corrected after the proposal.
- The admin is trusted. They see every token that they hand out, so they could both propose and approve.

### Slips that are accepted
- If a call has a slip in its year, such as 2062, voiding it doesn't end the trouble. A call with `starts_voyage` gets `needs_regrouping` until a split of the latest voyage is approved, though no route shows the voided call. Correct the call's dates before you void it.
- A cargo's expected day is accepted even if it's before the loading. The cargo's last day is then its load call's departure, which can stop the next closing with `cargo_overdue` until the cargo is corrected.

### Working at the same time
- Calls are listed by their dates, so a delay between two pages can make the list skip or repeat some. Read it again from its first page.
- Writes to one ship take turns, so a ship's other writes wait for its closing. A write that waits keeps a connection to the database, so a ship that another program keeps locked can hold up the others.
- `/healthz` only shows that the server is running. It says `ok` while the database is down, when the other routes get 503.

### Sizes and times
There's one shipowner and one currency. An amount has at most two decimal places, and is at most 1,000,000,000 either way. Days are in the years 1900 to 2999. A name has up to 100 characters, and a description or a reason up to 1,000.

A ship may have 10,000 calls, 200,000 charges, 10,000 daily costs, 20,000 cargoes and 2,000 closed periods, not counting what's voided. On a ship at every quota, a review or a closing takes about 1 s, and an approval that moves nearly all 10,000 calls about 2 s. If all 20,000 cargoes earn by days in all 2,000 periods, that's about 2 s and 3 s. A delay of nearly all the calls takes about 2 s, or 5 s if all 10,000 are on one day.

A closing has the database add up all of the ship's earlier reports, so it gets slower as their adjustments pile up. It may take 10 minutes, where other requests have 30 s. It takes about 2 s when the reports have 2.5 million lines from 349 splits. With 120 million, as if each of 10,000 voyages had been regrouped before every closing, it took 100 s.

## What's proved, and what's only tested
The compiler proves the first two lists for every input. The database checks the third as the service runs. Everything else is only tested.

### Proved of the calculations
These hold whenever a calculation gives an answer.
- A split, a join or a move keeps every call, gives each the one voyage that the change asks for, and leaves every voyage an unbroken run. It never separates a cargo's loading from its discharge, or ends the voyage of a cargo that's aboard. If it fits the calls, those are the only reasons to refuse it (src/itinerary/regrouping.stet).
- A `correct_call` or a `void_call` changes just the call that lies between its two voyages. No call changes voyage, no voyage is left empty, and each charge and cargo stays with its calls (src/itinerary/regrouping.stet, src/changes.stet).
- While the call still lies between those voyages, a `correct_call` is accepted if it has a new departure and keeps the call between its neighbours, and is refused otherwise. A `void_call` is only refused if the call has a charge or a cargo, or is its voyage's only one (the same two files).
- A delay moves a call and all the later ones by the same days, and changes nothing else. Calls that were in order and didn't overlap stay so, and no boundary call moves. The calculation only refuses a delay if its first call wouldn't follow the one before, or if one of its calls is at a boundary (src/itinerary/delaying.stet).
- A ship's ledger, which has its money by voyage and period, adds up to its charges, its daily costs and its cargo income, each to the cent, however the calls are grouped. So no regrouping or delay alters those totals (src/books.stet, src/changes.stet).
- In that ledger, each voyage has, in each period, exactly the charges of its calls, what the cargoes that they loaded earned in that period, and the cost of each of its days (src/books.stet). Any run of days bears its share of a daily cost to within a cent (src/daily.stet).
- A cargo earns all of its income on its last day, or else by days from its load call's arrival, and any run of those days then has its share to within a cent (src/itinerary/earning.stet).
- The report that closes a period, added to the earlier reports, equals the ledger for every closed period (src/ledger.stet).
- A review has the ids of both voyages' calls before and after, the change to their figures in the open period, and the adjustment to each closed period that changes. Which period it takes to be the open one is only tested. Its fingerprint is the SHA-256 of all that it shows, so two different reviews only share one if SHA-256 collides (src/review.stet).

### Proved of the steps that a request takes
What each step's SQL reads, locks or writes is only tested.
- An approval locks the ship, and then loads the proposed change, the calls and the books. It only saves that change to those calls, and only if their review has the fingerprint that the controller sent. A pending regrouping is shown with the review worked out in the same way (src/regroupings.stet).
- Only an approval saves a regrouping. The only other writes to calls are recording, correcting and voiding one, and a delay (src/main.stet).
- A direct correction or void writes nothing if it asks to change a boundary call's departure, or to void that call (src/calls.stet).
- A delay locks the ship before it loads the calls. It saves at most once, with the days that were sent and the ids of that call and all the later ones, which `moved` counts. It only does so if the calculation allows it, none of them is a boundary call, and the call has the arrival that the delay names, if it names one (src/delays.stet).
- Recording a call adds no next voyage while a cargo is aboard (src/calls.stet).
- A period can't be closed through the last day of a cargo that's aboard, or later. So at a closing, such a cargo hasn't yet earned all of its income, if it has any (src/periods.stet).

### Checked by the database
It checks these at each commit, whichever route or program wrote it (src/database/rules.stet).
- Each call has a voyage, each voyage is an unbroken run, and calls don't overlap.
- A cargo is in one voyage, and is loaded before it's discharged. One that's aboard is in the ship's latest voyage, and stops any new closing through its last day.
- No charge or cargo is on a voided call, and a ship with daily costs has a call.
- A boundary call is only voided, or given another departure, in the transaction that approves just that.
- No call is deleted. A voyage's only call isn't voided while the ship has another voyage.
- Periods are in order. A closed period's report never changes, and a decided regrouping is never edited.

The database doesn't know who may regroup. Another program can move calls between voyages within those rules, or delete a regrouping along with the record of its approval. It can also get past the rule about boundary calls, by voiding one or changing its place in the order while it moves the next voyage's calls in the same transaction.

### Only tested
- For accounts, only tests check their list, and that the steps for a leaked token end every token that an intruder had.
- For calls, they check which voyage a new one goes to, and when it may start one. They check that a direct correction leaves alone a call's voyage and whatever it doesn't name, and is accepted whenever it should be.
- For delays, they check the limits on days and years, and the statement that moves the calls.
- For cargoes, they check which are accepted, what correcting one writes and keeps, and the list's filters and its `earned`.
- For regroupings, they check that a stored proposal is the change that was asked for, when one is shown as blocked, and a review's totals and its voyages' first and last days.
- For closings, they check what a closing hands to its calculation, and that this doesn't grow with the ship's regroupings.
- For every route, they check loading and saving rows, which `code` a refusal gets, the figures in replies other than a review, roles, and writes that race or are cut off.

The tests also send random requests, and compare the server with a plain model of the money and of each edit to the calls and cargoes. They look for a way for an accountant alone to move a voyage's last day. The scripts in test/ run the built server on a ship at every quota, and on one that has been split 349 times.

## Looking after it

### If an admin's token leaks
Changing `ADMIN_TOKEN` isn't enough. Whoever had an admin's token may have added accounts, and may have taken a token for any account but the first, even one that you know.

1. Stop every copy of the server.
2. Start one with a new `ADMIN_TOKEN`, where only you can reach it, such as on 127.0.0.1 at a PORT that no proxy forwards to. Otherwise an admin whose token you haven't replaced yet can undo your work.
3. List the accounts with `GET /accounts`, following `next` to the last page.
4. Send `POST /accounts/:id/token` for each of them but account 1, whatever its name or role. Hand out the new tokens of the accounts that you know, and throw the others away. Those accounts stay listed, but nobody can use them.
5. Stop that copy, and start the usual ones with the new `ADMIN_TOKEN`.

That doesn't undo anything that was written to the books.

### Upgrading
A new release brings the database up to date when it starts. To upgrade from a release that had no cargoes aboard, stop its copies first. That release can't read such a cargo, it would close a period without the income that's earned by days, and it won't start again after the upgrade.

### Changing the program
NOTES.md has the rules that must always hold, and the finer rules that this page leaves out. AGENTS.md says how the code and its tests are laid out.
