// Why a change to the calls can't be made. Proposals, direct edits and delays share these words.
import error

pub table Refusal      | code: Literal          | words: Literal {
  unknown_voyage       | "unknown_voyage"       | "The ship has no such voyage now."
  voyage_exists        | "voyage_exists"        | "That split has already been made."
  not_consecutive      | "not_consecutive"      | "The next voyage has to come straight after the first."
  call_outside_voyages | "call_outside_voyages" | "That call isn't in a voyage that's being changed."
  empty_voyage         | "empty_voyage"         | "That would leave the next voyage with no calls."
  only_call            | "empty_voyage"         | "That's the voyage's only call. Propose a join first."
  same_boundary        | "same_boundary"        | "The voyage already ends with that call."
  same_departure       | "same_boundary"        | "The call already departs on that day."
  separates_cargo      | "separates_cargo"      | "That would separate a cargo's loading from its discharge."
  not_at_boundary      | "not_at_boundary"      | "That call isn't at the boundary between the two voyages."
  calls_overlap        | "calls_overlap"        | "A call has to stay between the calls before and after it."
  call_in_use          | "call_in_use"          | "Void the entries that depend on this call first."
}

pub fn Refusal.conflict(self) -> error.Error { error.conflict("{@words}", code: "{@code}") }

// Refuses what an accountant can't do alone, but could propose.
pub fn needs_regrouping(why: Literal) -> error.Error {
  error.conflict("{why}", code: "needs_regrouping")
}
