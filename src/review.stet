// What a regrouping does to the profits, for the controller who has to decide on it.
import codec
import json { Json }
import sha256
import ./books { Snapshot }
import ./changes { Change }
import ./figures { Figures, Line, Outline }
import ./itinerary { Itinerary }
import ./ledger { Account, Ledger }

// The fingerprint changes if anything else in the review does.
pub data Review { voyages: List<Effect>, fingerprint: Text }
pub Review is Json { is_saved = true }

// `change` is `open_period_change` plus the adjustments.
pub data Effect is Json {
  voyage_id: Int,
  before: Standing,
  after: Standing,
  change: Figures,
  open_period_change: Figures,
  closed_period_adjustments: List<Line>,
}

pub data Standing { outline: Outline, total: Figures }

pub fn Review.of(change: Change, before: Snapshot, after: Snapshot) -> Review {
  // A review is its effects, and their fingerprint. It shows nothing that the fingerprint leaves
  // out.
  claim result == Review {
    voyages: result.voyages,
    fingerprint: codec.hex(sha256.sha256(json.encode(result.voyages))),
  }

  // It has both voyages, each with its calls before and after, and the money that it gains or
  // loses.
  claim result.voyages.size == 2
    and result.voyages[0].voyage_id == change.voyage_id
    and result.voyages[1].voyage_id == change.next_voyage_id

  claim every effect in result.voyages {
    figures.lists_calls(effect.before.outline, before.route.calls, effect.voyage_id)
      and figures.lists_calls(effect.after.outline, after.route.calls, effect.voyage_id)
  }

  claim every effect in result.voyages {
    effect.shows(
      after.books.ledger(after.route).since(before.books.ledger(before.route)),
      before.books.open_period(),
    )
  }

  (old_ledger, new_ledger) = (before.ledger(), after.ledger())
  (old_lines, new_lines) = (figures.lines(old_ledger), figures.lines(new_ledger))
  moved = new_ledger.since(old_ledger)
  moved_lines = figures.lines(moved)
  open = before.books.open_period()

  voyages = [change.voyage_id, change.next_voyage_id].map(voyage_id => Effect {
    voyage_id,
    before: standing(voyage_id, before.route, old_lines),
    after: standing(voyage_id, after.route, new_lines),
    change: figures.total(moved_lines.filter(line => line.voyage_id == voyage_id)),
    open_period_change: Figures.of(moved, voyage_id, open),
    closed_period_adjustments: closed_lines(moved_lines, voyage_id, open),
  })

  Review { fingerprint: codec.hex(sha256.sha256(json.encode(voyages))), voyages }
}

fn closed_lines(lines: [Line], voyage_id: Int, open: Int) -> List<Line> {
  claim every line in result {
    lines.has(line) and line.voyage_id == voyage_id and line.period < open
  }

  claim every period: Int {
    if period < open and figures.has_line(lines, voyage_id, period) {
      figures.has_line(result, voyage_id, period)
    }
  }

  lines.filter(line => line.voyage_id == voyage_id and line.period < open)
}

// Each cent that moves in the open period or a closed one is shown under that period, and no other.
spec fn Effect.shows(self, moved: Ledger, open: Int) -> Bool {
  @open_period_change.are_of(moved, @voyage_id, open)
    and (every line in @closed_period_adjustments {
      line.voyage_id == @voyage_id
        and line.period < open
        and line.figures.are_of(moved, @voyage_id, line.period)
    })
    and (every account: Account {
      if account.voyage == @voyage_id and account.period < open and moved.balance(account) != 0 {
        figures.has_line(@closed_period_adjustments, account.voyage, account.period)
      }
    })
}

fn standing(voyage_id: Int, route: Itinerary, lines: [Line]) -> Standing {
  Standing {
    outline: figures.outlines(route).get(voyage_id) else Outline {},
    total: figures.total(lines.filter(line => line.voyage_id == voyage_id)),
  }
}

// So two reviews with one fingerprint show the same, unless SHA-256 collides: the JSON that's
// hashed leaves nothing out, and nor does the hex.
pub proof fn json_has_every_effect(a: List<Effect>, b: List<Effect>) {
  claim if json.encode(a) == json.encode(b) {
    json.try_decode<List<Effect>>(json.encode(a)) == a and a == b
  }
}

pub proof fn hex_has_the_whole_hash(a: [u8; 32], b: [u8; 32]) {
  claim if codec.hex(a) == codec.hex(b) { a == b }
}
