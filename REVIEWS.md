# Reviews

## 2027-01-09, of 0adc9b7
**No bug found.**

### What was tried
- README.md's example, odd amounts, dates, text and query strings, strangers, wrong roles, and repeats with an `Idempotency-Key`.
- 400 ships with 150 random steps each, against a separate model that goes day by day. They had every kind of edit, delay, regrouping and closing, with many calls on one day, credits and odd cents. Every refusal, review, report and list of voyages agreed.
- Twelve callers on two ships and two copies of the server, one of which was killed 24 times. No write was lost or counted twice, none of 399 reports changed, and no reply was a 5xx.
- Two ships near every quota, among 400 others. The slowest request took 5.4 s, to delay 10,000 calls that were on one day.
- Upgrades from f16befd and e94becb, with a closed period, an approved regrouping and a pending one. Reports and reviews stayed the same, and the pending one could be approved.

### For the owner to decide
Each of these was seen, and could hurt a user. README.md or NOTES.md allows it, except where that's said. Dates are in 2026, and the ship has calls of 5–7 January, 10–12 February, 15–17 February and 1–2 March.

1. **An accountant alone can get the effect of a split, even in a closed period.** Give the ship one voyage and a daily cost of 9,000 for January to March, and close March. Delay the last call by -2, void it, and record it again for 1–2 March with `starts_voyage`. The first voyage's costs fall to 4,800, and a new one bears 4,200. That shows as an adjustment, but no controller reviews it. Without the delay, the new call gets `needs_regrouping`. Should starting a voyage need an approval when it moves a closed period's money?
2. **Recording a discharge without `earning` takes back what the cargo had earned.** A cargo of 780,000, `by_days`, is loaded at the first call and expected on 12 February, so January reports 540,000. A `PUT` that gives its discharge call and leaves out `earning` gets 204, and January gets an adjustment of -540,000. The earlier version of the cargo isn't kept. Should a correction have to say how the cargo earns?
3. **A ship can't be delayed once its next voyage has been entered,** except from a call in that voyage. If the third call starts a voyage, a delay of the first by 6 gets `needs_regrouping`. The ticket has no such refusal, and it's NOTES.md's open question. README.md's way round works, and took five requests here.
4. **An approval can overwrite a later correction of an arrival.** With the second call at a boundary, propose a `correct_call` for 10–13 February and read its review. Then correct its arrival to the 8th by `PUT`. The old fingerprint is accepted, and the arrival goes back to the 10th with no warning.
5. **Calls can move a long way between a review and its approval.** Read the review of a split at the second call, and delay the third by 200. With no figure in the review changed, the old fingerprint is accepted, though the new voyage's calls are now in September. README.md said that only of ports and arrivals.
6. **A slip in a year stops new voyages after it's voided.** Record a call in 2062 and void it. A call of 1–2 April with `starts_voyage` then gets `needs_regrouping`, over a call that no route shows. It takes an approved split to get past that.
7. **A slip in a cargo's expected day files all its income in a closed period.** With January closed, a cargo that's loaded at the first call and expected on 12 February 2025 is accepted. While it's still aboard, the list of voyages has its whole income as January's adjustment. The next closing gets `cargo_overdue`, so no report has it.
8. **Another program with the database's password can get past two rules.** Voiding a boundary call and moving the next voyage's calls 30 days earlier, in one transaction, commits with no approval. So does deleting an approved regrouping, which loses its review and who approved it. README.md said that a decided regrouping never changes. No route does either.

## 2027-01-09, of e2b3c79
**One bug found,** on a history that few ships would have. The code is as it was for the review above, so this one looked elsewhere, and that one's eight gaps still stand.

### Bug: after many splits and closings, a ship's books can't be closed again
**Input.** Every step is a request, and the ship stays within every quota. It takes about seven minutes.
1. Give a new ship 350 one-day calls on 2019-12-31, and a daily cost of 1,000,000 for 2020-01-01 to 2029-12-31. At the last call, load a cargo of 1,000,000, `by_days`, that's expected on 2029-12-31.
2. Close each day from 2020-01-01 as a period of its own, for 1,650 days.
3. Split the latest voyage after its first call, approve that, and close the next day. Repeat.

**The right answer.** Each closing gets 201. NOTES.md lets a ship have 2,000 closed periods, sets no limit on regroupings, and says that a period can be closed once its last day is over.

**What the program did.** After the 321st split, closing period 1,971 got 500, "this needs more than a request's memory limit of 268435456 bytes". So did every later try, even after a restart, and after all the voyages were joined back into one. Reports can't be removed, so the ship can get no more of them. Nothing was lost, and its voyages and earlier reports could still be read.

That's with `stet build`. Under `stet run` it fails sooner, at period 1,943. There a ship with 1,000 calls, 1,000 daily periods and no cargo failed too, after 621 splits.

### What else was tried
- A link to the database that was cut 3,272 times, some of them in the middle of a message. Six callers sent 8,100 charges, voids, delays, proposals, approvals and closings, and retried each with its key. Every one counted once. With the database down, requests got 503, and they worked again once it was back.
- A fleet of 300 ships, with 300,000 calls and 1.5 million charges. A ship's closings, regroupings, delay and lists each took under 0.1 s.
- A dump and a restore, and then a start with another date style, time zone and isolation level as the database's defaults. Replies stayed the same, a fingerprint from before was accepted, the database still refused to change a report or a boundary, and none of 120 racing delays was lost.
- The slowest review that I could build at the quotas. Approving it took 1.1 s, or 1.4 s on a busy machine. Under `stet run` it takes 3 s, which is as long as the database lets a transaction sit idle, and on a busy machine it then got 503 every time.
- Cursors that were damaged or from another list, a key that was used for another request or by another account, and JSON with a NUL, half a surrogate pair or a repeated field.

### For the owner to decide
Each of these was seen, and could hurt a user. README.md and NOTES.md don't rule them out. Ship D is the ticket's, with January closed.

1. **Correcting a port's name can undo a colleague's delay.** On D, one accountant delays the second call by 6. Another, who read the calls before that, corrects its port by `PUT`, which has to send dates too. That gets 204, even with a stale `If-Match`. The call is back on 10–12 February while the third stays delayed, and January's adjustment of -72,000 is gone. Should a correction say which version it corrects?
2. **A delay can count twice.** README.md says that an `Idempotency-Key` makes a retry safe, but a key lasts a day. On D, with the stored key made 25 hours older, a retried delay of 6 moved the calls by 12 in all, and January's adjustment became -127,058.83. The same happens if two accountants each report the one delay. Should a delay name the date that it expects the call to have?
3. **Changing a leaked `ADMIN_TOKEN` doesn't lock its holder out.** An admin account that was added with the old token still worked after the change, and added a controller. No route lists accounts or closes one, so the owner has to look in the database, or replace the token of every id.
4. **A list of calls can skip some, with no warning.** Read the first 100 of 150 calls that are three days apart, delay the 51st by -30, and read the next page. Nine calls are on neither page. With a delay of 30, ten are on both.
5. **One ship's lock can hold up the others.** While another program locked a ship for 12 s, 20 writes waited for it, and a list of a different ship's calls took 10.5 s. All succeeded in the end.
6. **`/healthz` says `ok` while the database is down,** and the other routes get 503. A monitor that only asks there wouldn't notice.
