# Reviews

## 2027-01-07, at 4750200

I read the code, and tried these on the real server:
- Odd times in each field that says when something began, left or was delivered (years 0 and 9999, a leap second, offsets), odd text and odd queries.
- A stranger, another shipper, a repeated 500-way split, a restart, and an upgrade from the version before `delivered_at`.
- Trips and late deliveries of 500 portions while the van kept reporting or other goods were moved, and 32 couriers at once on top of 300,000 old consignments.
- The gaps that NOTES.md and README.md name, apart from those about the clock and about a read during a write.

### Bug

**A bag sets off with goods in it that can't tolerate the trip, if it's named as `carrier_id`.**
- Input: two shippers ship portions A and B, with allowances of 120 and 5 minutes. Both are handed into one bag, which isn't stowed and gets fresh 60-minute packs. Then `POST /trips {"portions": [A], "carrier_id": BAG, "minutes": 90}`.
- Right answer: 409 `trip_too_warm`, since B would be warm for 30 minutes. Rule 12 says that bags set off only if everything in them can tolerate the trip, and makes no exception for a carrier. The same journey as `{"bags": [BAG], "minutes": 90}` does get that refusal. (The ticket that brought rule 12 only spelled out trips with `bags`.)
- What it did: 201. A is under way in the bag, and `fits`. B is still on record in that bag, but has no `due_at` and isn't in `/dispatch/under-way`, so nobody is warned.

### For the owner to decide

These look deliberate, but could hurt a user.

1. **A late scan is refused whenever the goods are on record as warm since, so the ticket's yogurt can still be recalled.** Two portions rode in one refrigerated van, and were handed over before its cooler failed. The one that was scanned before the failure was reported showed no warm time. The other was 409 `already_charged`, and once delivered with no time it was over its allowance for good. A scan from a plain van was refused when just one second late. So was one from a bag whose packs wore out after the handover, which the open question in NOTES.md leaves out.
2. **A van's trip doesn't judge what's already in it.** A bag with no packs, holding goods with 5 minutes left, was stowed in a plain van. A 90-minute trip for other goods in that van was 201. Goods that are just handed into a van aren't under way either.
3. **A mistaken failure can't be undone, and its `since` has no lower limit.** `0001-01-01T00:00:00Z`, which some clients send for an unset time, was accepted. It charged delivered goods for their whole ride, and put them over their allowance.
4. **The limit on cooling reports is on their total in a request, and not only "in one place" as NOTES.md has it.** Each of several vans had a report every second for a day (86,401, put straight in the database), and one portion from each was handed into a depot. With 8 vans the depot's `next-trip` page was 500, and with 13 it was 507. With 9, a handoff of the nine portions was 500. One portion, or a page with `limit=3`, could still be shown. With a million reports in one van, its goods couldn't be shown, delivered or discarded.
5. **At its quota, a consignment stays cold on record wherever it goes.** After a 500-way split and 19 handoffs of the parts, a handoff from a cold depot to a plain van was 409, and the part went on showing no warm time.

## 2027-01-08, at e6c768e

I looked where the review above didn't, and its findings still stand, since no code has changed. On the real server, with Postgres 15, I tried:
- Long histories of reports and stows, before and after Postgres had gathered its statistics on them.
- 5,700 random requests against a model of my own, with three bags and a clock that I set. Every portion's minutes, every verdict under way and whether each request was refused agreed. As many again, with the clock often set back, gave no 500 and lost no unit.
- A read during a write that was held up.
- 200 writes, each sent to two copies at once with one `Idempotency-Key`, while the copies were killed 35 times. Each was done once. Also a key that's reused for another body, place, route or shipper, and a token that has been replaced.
- Paging through 260 items, another caller's `next`, and empty, chunked and malformed bodies.
- A handoff and a delivery from 500 consignments with 9,500 records each, which took 9 s each.

### Bug

**Once one van has a long log, trips for other bags time out, and so can the dispatcher's list.**
- Input, all through the API: add two refrigerated vans and 500 bags that get no packs, and hand one portion into each bag. Send 86,400 `POST /places/VAN/repair` for the first van, which is README.md's "report every second for a day". **Wait a minute or two,** until Postgres has analyzed `cooling_report` by itself. Then `POST /trips {"bags": [all 500], "carrier_id": VAN, "minutes": 50}`, with either van.
- Right answer: 201, in about the 0.6 s that it took before the reports. The goods fit (rule 6), and README.md says that 500 bags can still be moved in such a van.
- What it did: 503 after 30 s with either van, and no bag moved. A restart didn't help. A trip for 50 bags went from 0.06 s to 5 s, and `/dispatch/under-way` from 0.04 s to 8 s.
- A slower log does it too. I put 90 days of a report a minute from five vans straight in the database, beside 100 such bags. `/dispatch/under-way` was then 504, or just under 30 s. `/dispatch/next-trip` with `in_bags=true` took 19 s, and a trip for the bags in a sixth van took 24 s. Each had taken about 0.1 s on the same rows, before they were analyzed.
- So do stows. With one other bag moved every second for a day, the trip for 500 bags took 24 s.
- It didn't happen when all 500 bags had been given packs, or with a year of such reports and only loose goods.

### For the owner to decide

NOTES.md warns that the clock mustn't be set back, and that a read can run ahead of a write. This is what those come to.

1. **With the clock set back, spoiled goods can be cleared, even after delivery.** Goods with an allowance of 30 were delivered after an hour in a failed van, and were over it with 60 minutes. The clock went back 50 minutes, and the van's repair was recorded. They then showed 10 minutes for good, and were within their allowance.
2. **With the clock set back, a trip charges fresh goods for the step.** A van was repaired, and the clock went back an hour. Goods with an allowance of 30 that had just been shipped showed 0 minutes, but their trip in that van was 409 `over_allowance`. Others with 90 set off, and were charged 60 minutes of `no_location` for good. NOTES.md doesn't say that a trip waits for its carrier's latest report.
3. **Goods can be shown as over their allowance, and then as within it.** I held up a handoff into a cold depot for 4 s with a lock. Meanwhile the shipper saw 62 warm seconds of an allowed 60, and afterwards 58.
