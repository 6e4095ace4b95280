# Reviews

## 2027-01-09, of 0adc9b7
**No bug found.**

### What was tried
- README.md's example, odd amounts, dates, text and query strings, strangers, wrong roles, and repeats with an `Idempotency-Key`.
- 400 ships with 150 random steps each, against a separate model that goes day by day. They had every kind of edit, delay, regrouping and closing, with many calls on one day, credits and odd cents. Every refusal, review, report and list of voyages agreed.
- Twelve callers on two ships and two copies of the server, one of which was killed 24 times. No write was lost or counted twice, none of 399 reports changed, and no reply was a 5xx.
- Two ships near every quota, among 400 others. The slowest request took 5.4 s, to delay 10,000 calls that were on one day.
- Upgrades from f16befd and e94becb, with a closed period, an approved regrouping and a pending one. Reports and reviews stayed the same, and the pending one could be approved.

### For the owner to decide
Each of these was seen, and could hurt a user. README.md or NOTES.md allows it, except where that's said. Dates are in 2026, and the ship has calls of 5–7 January, 10–12 February, 15–17 February and 1–2 March.

1. **An accountant alone can get the effect of a split, even in a closed period.** Give the ship one voyage and a daily cost of 9,000 for January to March, and close March. Delay the last call by -2, void it, and record it again for 1–2 March with `starts_voyage`. The first voyage's costs fall to 4,800, and a new one bears 4,200. That shows as an adjustment, but no controller reviews it. Without the delay, the new call gets `needs_regrouping`. Should starting a voyage need an approval when it moves a closed period's money?
2. **Recording a discharge without `earning` takes back what the cargo had earned.** A cargo of 780,000, `by_days`, is loaded at the first call and expected on 12 February, so January reports 540,000. A `PUT` that gives its discharge call and leaves out `earning` gets 204, and January gets an adjustment of -540,000. The earlier version of the cargo isn't kept. Should a correction have to say how the cargo earns?
3. **A ship can't be delayed once its next voyage has been entered,** except from a call in that voyage. If the third call starts a voyage, a delay of the first by 6 gets `needs_regrouping`. The ticket has no such refusal, and it's NOTES.md's open question. README.md's way round works, and took five requests here.
4. **An approval can overwrite a later correction of an arrival.** With the second call at a boundary, propose a `correct_call` for 10–13 February and read its review. Then correct its arrival to the 8th by `PUT`. The old fingerprint is accepted, and the arrival goes back to the 10th with no warning.
5. **Calls can move a long way between a review and its approval.** Read the review of a split at the second call, and delay the third by 200. With no figure in the review changed, the old fingerprint is accepted, though the new voyage's calls are now in September. README.md said that only of ports and arrivals.
6. **A slip in a year stops new voyages after it's voided.** Record a call in 2062 and void it. A call of 1–2 April with `starts_voyage` then gets `needs_regrouping`, over a call that no route shows. It takes an approved split to get past that.
7. **A slip in a cargo's expected day files all its income in a closed period.** With January closed, a cargo that's loaded at the first call and expected on 12 February 2025 is accepted. While it's still aboard, the list of voyages has its whole income as January's adjustment. The next closing gets `cargo_overdue`, so no report has it.
8. **Another program with the database's password can get past two rules.** Voiding a boundary call and moving the next voyage's calls 30 days earlier, in one transaction, commits with no approval. So does deleting an approved regrouping, which loses its review and who approved it. README.md said that a decided regrouping never changes. No route does either.
