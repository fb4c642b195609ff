# Notes

## Open questions about the spec
None.

## Rules that must always hold
1. Every second that my goods spend warm is counted: in a place with no cooling, after a cooler has failed, and after a bag's cold packs have worn out. In a bag, they're charged a second exactly when neither the bag nor the place that it's inside is cold.
2. Time when nobody recorded where my goods were counts as warm.
3. Used minutes never come back, whether the goods return to the cold, their bag is stowed or someone files a report later.
4. Splitting and mixing never lose or invent a unit.
5. Repacking never hides exposure. A part keeps that of the whole, and a mix takes the worst of what went into it.
6. A trip is refused if it would exceed the remaining allowance of any of its goods, and any other may go. Its goods are those that it names, all that are in its `bags`, and all the rest in its carrier that aren't keeping a trip of their own that isn't yet due. They get no credit for the cold of the place that they leave.
7. No other shipper sees my consignments.
8. When I say that goods left the cold, every second from then until their handoff is counted, however they were repacked.
9. A failure with an end charges no second outside it.
10. A delivery that's accepted shows the time that it gave, to the second.
11. Once a delivery is recorded, no later report charges my goods for time after they were handed over.
12. No request is slowed by the history of places that have nothing to do with it.
13. A misspelt query is never silently accepted.

## Other rules

### Time
- Goods that have used exactly their allowance are still good. One second more, and every trip is refused, even in a refrigerated van.
- An arrival, a stow, a discard, a repair and the cold from packs count from when they're recorded. No time in a request can be in the future, which is a 400.
- A write is dated when it begins, so a read that's answered while goods are being put in the cold can show more than the next one, by up to the time that the write takes. So they can be shown as over their allowance, and then as within it.
- Rule 3 relies on the database's clock, so let that be slewed, and never stepped. If it's set back, then until it catches up:
  - A consignment's time waits at when its latest record was filed, a place's next report at its latest, and a bag's next stow at its last. Open portions' counts can fall back that far.
  - A failure, the wearing out of packs and the limit of 365 days still go by the clock. So packs' `since` can't be later than the clock, though a failure's times can be as late as the place's latest report.
  - A trip waits for its carrier's latest report, and `next-trip` judges from then too. One that has `bags` or takes goods along also waits for all of its goods, and for the latest report or stow of any bag that it stows or that they stay in. Goods aboard only keep their own trip if it's due after that. The wait counts as time where the goods last were, so fresh goods can be charged the whole step for good, or have the trip refused.
  - A repair, a stow, an arrival or a delivery is dated too early for good. Such a repair gives minutes back even to delivered goods, which can bring spoiled ones back within their allowance.

### Handoffs and repacking
- A handoff or a mix is never refused for exposure, since it has already happened. Goods that are handed into a van with no trip aren't in the list of trips under way.
- A handoff's `left_at` can't be earlier than the consignment's start, or than the latest handoff or trip of the portion or of any that it came from. That's 409 `out_of_order`.
- From `left_at` on, the portion and those that it came from were in no recorded place. Any other part that was made from those inherits their warm seconds, even if it has been delivered, and keeps its own recorded places. No second is charged twice, and reaching back takes no more of the quota.
- Different consignments can share a van or a bag. The place of goods in a stowed bag is still the bag, so they can't be mixed with loose ones beside it.

### Cooling
- A new refrigerated place starts out cold. A new bag is warm until it has packs.
- A failure with no `until` lasts from its `since` until the next repair or fresh packs to be recorded, so it overrules any that were recorded before it. A bag can fail too, but only a place with a cooler can be repaired.
- A failure's `until` needs a `since` in an earlier second, or the reply is 400. The place was `cooler_failed` from `since` up to `until`. That has no effect on its condition now or on when its packs wear out, and never ends another failure.
- Packs replace the bag's last ones. If they'd have no cold second left after a `since`, that's 409 `packs_worn_out`. Otherwise it's 409 `out_of_order` if the bag has a failure with no `until` that began after `since`, even one that other packs have ended.
- No report is withdrawn. A mistaken failure counts against everything that was in that place, even goods that have been delivered, up to when they were handed over.

### Stows
- A bag is inside one depot or van, or inside nothing, as a new one is. Its packs wear out at the same time wherever it is.
- A stow's `left_at` can't be before the bag's last stow was recorded, by itself or by a trip. That's 409 `out_of_order`.
- A stow is never refused on account of the goods in the bag, takes none of their quota, and doesn't limit their own `left_at`.
- A leg ends when its bag is moved, so not at a stow that leaves the bag where it was. Its causes are those of both the bag and what that was inside, in its warm seconds only.

### Trips
- A trip is judged on its carrier, and on any bag that the goods stay in, as they stand: a running cooler is expected to keep running, a failed one to stay failed, and packs not to be replaced.
- Goods that a trip takes along, in its `bags` or its carrier, count as if it had named them, for their quota and for how early a `left_at` or a `delivered_at` can be. Those that keep their own trip aren't judged, even if they're over their allowance, and don't count towards the 500.
- A trip lasts until the portion's next handoff, trip, delivery or discard, or its bag's next stow, even one that leaves the bag where it was. The parts of a split stay on it, and a mix takes the latest due time of what went into it.
- A trip with `bags` whose carrier is a stowed bag is refused as `bag_in_bag`, and not as `bag_is_stowed`.

### Requests and replies
- An unknown query name is refused even if it has no value, and ahead of any missing or wrong field. If there are several, the `field` is the first.
- A shipper sees the `due_at` of a trip that takes their goods along, but not whose goods it was for.
- Consignments and portions are numbered in order across all shippers, so the gaps in a shipper's own ids show how many others were made, though not whose or what they are.

### Limits
- A handoff, a trip, a split or a mix that would take a consignment past a quota is 409. Its goods then stay on record in their last place, so they count as cold while that is, wherever they really go. A trip that would take them along is refused too. They can still be delivered or discarded, and their bag can be stowed.
- Nothing is ever deleted. Accounts are trusted, so there's no quota on a shipper's consignments. Nor is there on stows, or on cooling reports, since refusing a failure would hide warm time.
- A request fails with 500 or 507 if it needs too many cooling reports. That limit is on their total, across all the places that its goods' consignments have been in, from when they got there. It depends on the server's speed: ten vans with 86,400 each were too many, and six have been too. A request for fewer portions, or a smaller page, may still work. With a million in one place, goods that were there before them can't be shown, moved, delivered or discarded.
- Goods whose bag has been moved somewhere between 400,000 and a million times can't be shown with their legs, and by two million they can't be moved.
