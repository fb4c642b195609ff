# Minutes Out of the Cold

An HTTP service on Postgres that adds up the time chilled goods spend warm across couriers' handoffs, and refuses trips they can no longer tolerate. [SPEC.md](SPEC.md) is the brief, and [NOTES.md](NOTES.md) has the finer rules.

## Running it

It needs Postgres 14 or later to be installed. The scripts in test/ also need Python and `psql`.

    export ADMIN_TOKEN=$(openssl rand -hex 16)
    stet run        # serves http://127.0.0.1:8080, on a development database
    stet release    # writes a release to out/, which runs on the Postgres that DATABASE_URL names

`HOST` and `PORT` say where it listens, and `HOSTS` lists the names that it answers to. Several copies can share a database.

With the same `ADMIN_TOKEN`, on an empty database:

    api() { curl -s "127.0.0.1:8080$2" -H "Authorization: Bearer $1" ${3:+--json "$3"}; echo; }
    api $ADMIN_TOKEN /accounts '{"name": "Hill Dairy", "role": "shipper"}'
    api $ADMIN_TOKEN /accounts '{"name": "Dee", "role": "dispatcher"}'
    DAIRY=$(api $ADMIN_TOKEN /accounts/2/token '{}' | cut -d'"' -f4)
    DEE=$(api $ADMIN_TOKEN /accounts/3/token '{}' | cut -d'"' -f4)

    api $DEE /places '{"name": "Bag 1", "kind": "bag", "pack_minutes": 40}'
    api $DEE /places/1/cold-packs '{}'
    api $DAIRY /consignments '{"description": "yogurt", "units": 12, "allowance_minutes": 30}'
    api $DEE /splits '{"portion": 1, "units": [5, 7]}'
    api $DEE /trips '{"portions": [2], "carrier_id": 1, "minutes": 60}'  # 20 warm minutes, so it goes
    api $DEE /trips '{"portions": [3], "carrier_id": 1, "minutes": 90}'  # 50, so it's refused
    api $DEE '/dispatch/next-trip?minutes=90&carrier_id=1'
    api $DAIRY /portions/2

## Routes

A consignment travels as *portions*, and begins as one. Each is `open` until it's `split`, `mixed`, `delivered` or `discarded`, and is shown with its `warm_minutes`, `remaining_minutes` and `is_over_allowance`. A delivered one also has its `delivered_at`. Goods in a bag are cold whenever the bag or the place that it's inside is cold. Their `place_id` is the bag, and their `inside_id` is that place.

A dispatcher may do all that a courier may, and an admin all that a dispatcher may. A shipper sees only their own consignments. A `?` marks an optional field, and times are RFC 3339.

| Route | Who | Takes | Does |
|-|-|-|-|
| `POST /accounts` | admin | `name`, `role` | Adds a `shipper`, `courier`, `dispatcher` or `admin` |
| `POST /accounts/:id/token` | admin | | Issues a bearer token, and ends the last one. It's refused for account 1, whose only token is `ADMIN_TOKEN` |
| `POST /places` | dispatcher | `name`, `kind`, `pack_minutes?` | Adds a `cold_depot`, `warm_depot`, `refrigerated_van`, `plain_van` or `bag`. A bag says how long its cold packs last |
| `GET /places`, `GET /places/:id` | courier | | Shows each place's own `condition` now, and a stowed bag's `inside_id` |
| `POST /places/:id/cold-packs` | courier | `since?` | Records packs in a bag, which went in now or earlier. Late ones can be refused with 409 and the code `packs_worn_out` or `out_of_order` |
| `POST /places/:id/failure` | courier | `since?`, `until?` | Records that cooling has failed, now or earlier. With `until`, it was only out from `since` up to then |
| `POST /places/:id/repair` | courier | | Records that a cooler works again |
| `POST /places/:id/stow` | courier | `place_id?`, `left_at?` | Records that a bag is now inside that depot or van, or inside nothing, as it was since `left_at`. It ends the trips of the goods in it. It can be refused with 409 and the code `not_a_bag`, `bag_in_bag` or `out_of_order` |
| `POST /consignments` | shipper | `description`, `units`, `allowance_minutes`, `left_cold_at?` | Hands in goods. They're warm until their first handoff |
| `GET /consignments`, `GET /consignments/:id` | any | | Lists them, newest first, or shows one with its portions |
| `GET /portions/:id` | any | | Shows its `legs`, each with its `warm_seconds` and their `causes`, and a stowed bag's `inside_id` and `inside_name`. Before a mix, they follow the part that was worst off |
| `POST /handoffs` | courier | `portions`, `place_id?`, `left_at?` | Records where goods are now, or that nobody knows. The time since `left_at` is warm, even if they were split or mixed in it |
| `POST /splits` | courier | `portion`, `units` | Splits a portion into parts of those sizes |
| `POST /mixes` | courier | `portions` | Mixes portions of one consignment |
| `POST /trips` | courier | `portions?`, `bags?`, `carrier_id?`, `minutes` | Sets off, or is refused with 409 and the code `trip_too_warm` or `over_allowance`. The `portions` ride loose in the carrier, which is a van or a bag that isn't stowed (`bag_is_stowed`). The `bags` are stowed in the van, or inside nothing if there's no carrier, and take the rest of their goods along. So does the carrier, as is said below |
| `POST /deliveries` | courier | `portions`, `delivered_at?` | Ends their journey when they were handed over, which is now or earlier. Its refusals are below |
| `POST /discards` | courier | `portions` | Ends their journey now |
| `GET /dispatch/next-trip` | dispatcher | `minutes`, `carrier_id?`, `place_id?`, `in_bags?` | Judges each open portion, or each in `place_id` or in a bag there, by itself on a trip in that carrier, or with no cooling. With `in_bags=true`, goods that are in a bag stay in it |
| `GET /dispatch/under-way` | dispatcher | | Judges each portion that's on a trip on the rest of it, going by its place and what that's inside |
| `GET /healthz` | anyone, with no token | | Says that the server is up |

A trip takes along the open portions that are already in its carrier, loose or in a bag that's stowed there. They stay where they are, and are judged on their bag and the van together. Like the goods in its `bags`, they can have it refused, get its `due_at`, and are listed by id after the named portions. Only the `bags` get a new stow. An earlier drop, whose `due_at` is later than now, keeps that trip and isn't taken along, unless it's named or is in one of the `bags`.

A delivery is recorded as asked, or else none of its portions is delivered. It's refused with:
- 409 `not_open` if a portion has ended, so a delivery's time can't be changed.
- 400 if `delivered_at` is in the future.
- 409 `out_of_order` if it's before a portion began, or before its latest handoff or trip was recorded. That same second is allowed, and a plain stow of its bag doesn't limit it.
- 409 `already_charged` if a portion is on record as warm at any time since then, because used minutes never come back. It can still be delivered with a time after its last warm second, or with none.

A `verdict` is `fits`, `needs_refrigerated_van`, `over_allowance`, or `overdue` for a trip that's past its `due_at`.

A list has up to 100 `items`, or fewer with a `limit`, and a `next` to pass as `after` for more. A refusal has an `error`, and often a `code` or a `field`. A body with a field that its route doesn't take is refused. So is a query with such a name, on every route but `/healthz`. That's a 400 with the name as its `field`, after any 401 or 403. A write that's sent again with the same `Idempotency-Key` header isn't done twice, apart from issuing a token.

A request can name up to 500 portions, parts or bags, and a trip takes up to 500 portions in all (`too_many_portions`). A consignment can have up to a billion units, 1,000 portions and 10,000 records of where they were. Minutes go up to a year's. A failure's `since` and a `left_cold_at` can be up to exactly 365 days before now, and an earlier one is 400 with that `field`.

## What's proved, and what isn't

The proofs cover the calculations, and what each route asks to have saved or loaded. That the SQL then saves those values and finds the right rows is only tested, and the database checks each write. What a reply shows is only tested too, apart from a portion's id, units, minutes, `is_over_allowance` and `delivered_at`. The numbers are those of the rules in NOTES.md.

**Proved:**
- **Exposure (1, 2, 5).** A portion is charged exactly its seconds with no recorded place, or in a place that wasn't cold and wasn't inside one that was. That's on top of the worst exposure among the portions it was made from, and covers failed coolers and worn-out packs. That the count starts at `left_cold_at`, and that this is at most 365 days ago, is only tested.
- **Handoffs and stows (1, 2).** An accepted handoff or stow records its goods or its bag in the place that it names, and in no place since any `left_at`. Which ones are refused is only tested, and so is that a stow's `left_at` doesn't overrule its arrival.
- **Cooling reports (1).** Packs wear out exactly the bag's `pack_minutes` after they went in. Late ones need some cold left, and no later failure to have been found. A failure starts at its `since`, or else now, and has an end exactly if it gives `until`. No new report reaches back over 365 days. Only a place with a cooler can be repaired. That every accepted report is saved, and that only a refrigerated place starts out cold, is only tested.
- **Failures with an end (9).** One makes its own seconds `cooler_failed` and changes no other second, whatever is reported before or after it.
- **Loading.** Each portion is judged on its own history and its consignment's allowance. It's taken to be where it was last recorded, inside wherever its bag was last stowed, and on no trip if that stow came after it set off. Only some of a place's reports and stows are asked for, and those give the same warm time as all of them would.
- **No refunds (3).** A later read never finds that a portion has used less. No route backdates anything but bad news, or a delivery of goods that have been in one place, and cold, ever since. This assumes that the database keeps the rules below, which the proof has its own copy of, that the clock doesn't go back, and that no write was under way at the earlier read (see NOTES.md).
- **Deliveries (10, 11).** An accepted delivery ends all of the portions that it names, and no others, at the very second that it gives, or else now. That's never in the future, or before a portion's latest handoff or trip. Nothing that's reported about later seconds changes what they've used. Only goods whose place has had a warm second since are refused as `already_charged`. That a delivery can't be before a part was split off or mixed, which refusal is given, and that any other delivery is accepted, are only tested.
- **Repacking (4, 5).** A split or a mix makes new portions with exactly the units of the old ones. Those are open, of one consignment and in one place, and the new ones aren't put anywhere else. That they're the portions and sizes in the request is only tested.
- **Goods that left before a repacking (8).** Once a portion is on record as having left its place, all that it was made from is in no recorded place from then on, through any splits and mixes, and it inherits at least those seconds. No portion is charged in that way unless something made from it had left. That relies on the database's check that a portion starts as its sources end, and on a `left_at` being refused if it's too early, which is only tested.
- **Trips (6).** A trip looks for goods in its `bags`, its carrier and the bags that are found inside that. It only sets off if the warm time that's expected fits the remaining allowance of each of its `portions`, and of each portion that's found to take along. Loose goods are judged on the carrier alone, and the others on their own bag and the van. If nothing new is reported, they stay within their allowance until the trip is due. An accepted trip takes all of those goods and no others, changes the place of only the named ones, and stows just its `bags`. Finding the bags and the goods, and leaving out just those that keep their own trip, is only tested. A handoff, a stow or a mix isn't judged (see NOTES.md).
- **Trips that fit (6).** One is accepted, unless it lacks a field, its carrier is a depot or a stowed bag, its bags aren't bags or would go in one, it has over 500 portions, one has ended, or a lookup or a write fails, as for an unknown id or a quota.
- **Verdicts.** Each of the four verdicts is given exactly when it applies. Which portions a list has, and which places and time they're judged on, is only tested.
- **Legs.** For all of each leg, the goods were in its place, and that was inside what it says. It has the seconds in which neither was cold, and lists exactly the causes that held in those. A portion's legs add up to its exposure. Their order, where they end, and that no cold leg is missing are only tested.
- **A portion's view.** It rounds used minutes up and remaining ones down, and says that the portion is over its allowance exactly when it is. It has the portion's end as `delivered_at` exactly if it's delivered.

**Checked by the database on every write:**
- A consignment's units add up, and its units and allowance never change.
- Handoffs, stows and cooling reports are never changed or deleted, and a portion is never deleted and can only end.
- Only a failure has an `until`, which is after its `since` and no later than it's filed.
- Nothing is filed earlier than its transaction began, and only bad news and deliveries are dated before they're filed. The database doesn't check that a delivery's goods were cold since.
- A new portion's sources are split or mixed portions of the same consignment, which ended as it started. All of a portion that's repacked goes into portions that name it.
- Only a bag is stowed, and never in a bag.
- A handoff is filed under its portion's consignment.
- No token is stored for account 1.

The checks of sources, of a handoff's consignment and of the transaction's time don't look at rows that were saved before they were added.

**Checked on every call:**
- A consignment that's loaded or listed for a shipper is their own (7). The statements only ask for those, and the request fails if another comes back.

**Only tested:**
- The whole server agrees with a separate second-by-second model, with two consignments, two bags and up to three portions named in a request. That compares every portion's view and legs, every place's condition, which requests are refused and why, and both of the dispatcher's lists.
- No reply to a shipper depends on another's consignments, apart from the ids of new ones (see NOTES.md). That's rule 7, and it isn't proved. Nor is who may use each route.
- Every write refuses a field that it doesn't take, every route refuses such a query name (13), and an id that names nothing is a 404.
- Other places' history doesn't slow a request (12). Beside long logs of reports or stows, or many delivered goods, the routes have Postgres read at most twice the rows that they do without them. That's counted once it has analyzed its tables. A table that was tiny at its last analysis can be scanned until the next.
- Generated requests never make the server panic or break one of the database's rules.
- Races and retries, and the largest requests, on two real servers. A late delivery takes back no minutes that a failure, a stow or a handoff charges while it's being saved.
- The largest loads can still be shown, moved and delivered from a van that has had a report every second for a day. So can those in a bag that has been moved every second, or in 500 bags in such a van, even if the delivery is a day late.

## The code

cooling.stet, lasting.stet, timeline.stet, stowage.stet, warmth.stet, exposure.stet, lineage.stet and allowance.stet in src/ have the calculations. no_refunds.stet has the proof that minutes never come back, and trimming.stet the proof that part of a log is enough. slow/ has a check, to be run by hand, that this proof notices a log that begins too late. tracking.stet loads a consignment, records.stet reads its rows into a history, custody.stet writes that history, reports.stet saves and loads cooling, and stows.stet does that for stows. access.stet says who may reach what, queries.stet lists the query names that each route takes, and database.stet has the tables and their rules. The other modules are mostly routes.
