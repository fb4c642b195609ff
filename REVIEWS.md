# Reviews

## 2027-01-07, at 4750200

I read the code, and tried these on the real server:
- Odd times in each field that says when something began, left or was delivered (years 0 and 9999, a leap second, offsets), odd text and odd queries.
- A stranger, another shipper, a repeated 500-way split, a restart, and an upgrade from the version before `delivered_at`.
- Trips and late deliveries of 500 portions while the van kept reporting or other goods were moved, and 32 couriers at once on top of 300,000 old consignments.
- The gaps that NOTES.md and README.md name, apart from those about the clock and about a read during a write.

### Bug

**A bag sets off with goods in it that can't tolerate the trip, if it's named as `carrier_id`.**
- Input: two shippers ship portions A and B, with allowances of 120 and 5 minutes. Both are handed into one bag, which isn't stowed and gets fresh 60-minute packs. Then `POST /trips {"portions": [A], "carrier_id": BAG, "minutes": 90}`.
- Right answer: 409 `trip_too_warm`, since B would be warm for 30 minutes. Rule 12 says that bags set off only if everything in them can tolerate the trip, and makes no exception for a carrier. The same journey as `{"bags": [BAG], "minutes": 90}` does get that refusal. (The ticket that brought rule 12 only spelled out trips with `bags`.)
- What it did: 201. A is under way in the bag, and `fits`. B is still on record in that bag, but has no `due_at` and isn't in `/dispatch/under-way`, so nobody is warned.

### For the owner to decide

These look deliberate, but could hurt a user.

1. **A late scan is refused whenever the goods are on record as warm since, so the ticket's yogurt can still be recalled.** Two portions rode in one refrigerated van, and were handed over before its cooler failed. The one that was scanned before the failure was reported showed no warm time. The other was 409 `already_charged`, and once delivered with no time it was over its allowance for good. A scan from a plain van was refused when just one second late. So was one from a bag whose packs wore out after the handover, which the open question in NOTES.md leaves out.
2. **A van's trip doesn't judge what's already in it.** A bag with no packs, holding goods with 5 minutes left, was stowed in a plain van. A 90-minute trip for other goods in that van was 201. Goods that are just handed into a van aren't under way either.
3. **A mistaken failure can't be undone, and its `since` has no lower limit.** `0001-01-01T00:00:00Z`, which some clients send for an unset time, was accepted. It charged delivered goods for their whole ride, and put them over their allowance.
4. **The limit on cooling reports is on their total in a request, and not only "in one place" as NOTES.md has it.** Each of several vans had a report every second for a day (86,401, put straight in the database), and one portion from each was handed into a depot. With 8 vans the depot's `next-trip` page was 500, and with 13 it was 507. With 9, a handoff of the nine portions was 500. One portion, or a page with `limit=3`, could still be shown. With a million reports in one van, its goods couldn't be shown, delivered or discarded.
5. **At its quota, a consignment stays cold on record wherever it goes.** After a 500-way split and 19 handoffs of the parts, a handoff from a cold depot to a plain van was 409, and the part went on showing no warm time.
