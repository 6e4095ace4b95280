// A ship's profit by voyage, as its calls are grouped now.
import json { Json }
import server/db { Tx }
import server/http { SignedIn }
import server/verbs { Verbs }
import ./access
import ./figures { Figures, Outline }
import ./records

pub fn add_routes(edit router: http.Router<Text>) {
  router.query("GET /ships/:ship_id/voyages", show_voyages)
}

data Statement is Json { voyages: List<VoyageView>, total: Figures }
data VoyageView is Json { id: Int, outline: Outline, total: Figures }

fn show_voyages(reader: SignedIn<Text>, edit tx: Tx, ship_id: Int) -> Statement {
  ship = access.find_ship(reader, edit tx, ship_id)
  route = records.load_itinerary(edit tx, ship)
  lines = figures.lines(records.load_books(edit tx, ship, route).ledger(route))
  by_voyage = lines.group_by(line => line.voyage_id)
  voyages = figures.outlines(route).map((id, outline) => VoyageView {
    id,
    outline,
    total: figures.total(by_voyage.get(id) else []),
  })

  Statement { voyages, total: figures.total(lines) }
}
