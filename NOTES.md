# Notes

## Open questions about the spec
Each has the answer that the program gives today.

- **Does the controller's review come before a regrouping counts, or after?** Before. An accountant proposes a regrouping, and nothing moves until a controller approves it.
- **Whose are the days at sea between two voyages?** The later voyage's, as in discharge-to-discharge accounting. A voyage runs from the day after the previous one's last departure through its own last departure.
- **Whose are the days before a ship's first call, and after its last?** The first voyage's and the last one's, so that no cost is left without a voyage.
- **What is a period, and who closes it?** A controller closes one ship's books through any past day. The spec doesn't say that periods are months, or that the whole fleet closes together.
- **Which period does a cargo's income fall in, if it's at sea when a period ends?** All of it falls in the period in which the ship leaves the discharge port. It isn't spread over the days.
- **Is there more than one currency, or more than one shipowner?** No. Amounts are in the one currency of the books, and everyone who is signed in may read every ship.

## Rules that must always hold
1. Every port call belongs to exactly one voyage, and a voyage is an unbroken run of calls.
2. Regrouping never changes a ship's total costs, or its income, by a cent.
3. A cargo's loading and its discharge are always in the same voyage.
4. Figures reported for a closed period are never overwritten. What changes later is shown apart from them, as an adjustment.
5. A port charge is in the voyage of its call, a cargo's income is in the voyage that carried it, and a daily cost is divided by days.
6. No regrouping counts until a controller has approved it, and what takes effect is what that controller was shown.
