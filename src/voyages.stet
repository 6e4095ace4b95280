// A ship's profit by voyage, as its calls are grouped now.
import json { Json }
import server/db { Tx }
import server/http { SignedIn }
import server/verbs { Verbs }
import ./access
import ./figures { Figures, Outline }
import ./ledger { Ledger }
import ./records

pub fn add_routes(edit router: http.Router<Text>) {
  router.query("GET /ships/:ship_id/voyages", show_voyages)
}

data Statement is Json { voyages: List<VoyageView>, total: Figures }

// `total` is `open_period`, plus what was reported and the adjustment for each closed period.
data VoyageView is Json {
  id: Int,
  outline: Outline,
  total: Figures,
  open_period: Figures,
  closed_periods: List<ClosedPart>,
}

// `adjustment` is all that has changed since the period was closed.
data ClosedPart is Json { period: Int, reported: Figures, adjustment: Figures }

fn show_voyages(reader: SignedIn<Text>, edit tx: Tx, ship_id: Int) -> Statement {
  ship = access.find_ship(reader, edit tx, ship_id)
  route = records.load_itinerary(edit tx, ship)
  books = records.load_books(edit tx, ship, route)
  reported = records.load_first_reported(edit tx, ship)
  statement(figures.outlines(route), books.ledger(route), reported, books.open_period())
}

fn statement(
  take outlines: Map<Int, Outline>,
  now: Ledger,
  reported: Ledger,
  open: Int,
) -> Statement {
  (lines, reported_lines) = (figures.lines(now), figures.lines(reported))
  adjustments = now.since(reported)

  // A voyage that has lost all its calls is still listed, last, if a closed period reported it.
  var closed_periods = Map<Int, Set<Int>>()
  for line in reported_lines + lines {
    _ = outlines.get_or_insert(line.voyage_id, Outline {})
    if line.period < open {
      closed_periods.get_or_insert(line.voyage_id, Set()).add(line.period)
    }
  }

  by_voyage = lines.group_by(line => line.voyage_id)
  voyages = outlines.map((id, outline) => VoyageView {
    id,
    outline,
    total: figures.total(by_voyage.get(id) else []),
    open_period: Figures.of(now, id, open),
    closed_periods: (closed_periods.get(id)?.keys() else []).sorted().map(period => ClosedPart {
      period,
      reported: Figures.of(reported, id, period),
      adjustment: Figures.of(adjustments, id, period),
    }),
  })

  Statement { voyages, total: figures.total(lines) }
}
