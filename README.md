# Minutes Out of the Cold

This is an HTTP service for a courier firm that carries chilled food through depots, vans and insulated bags. Shippers say how many warm minutes their goods can tolerate, and couriers record each handoff, repacking and cooler failure. The service adds up the warm time, and refuses any trip that the goods can no longer tolerate. Dispatchers learn which goods need a refrigerated van, and shippers see which legs used up their allowance.

[SPEC.md](SPEC.md) is the brief, and [NOTES.md](NOTES.md) has the finer rules.

## Try it

You need Stet, Postgres 14 or later, and curl 7.82 or later. From the top of the project, this builds the server, starts it on a new, empty database, and waits until it's up.

```sh
export ADMIN_TOKEN=$(openssl rand -hex 16)
stet build
DATA=$(mktemp -d) kit/bin/with-database tmp/main > server.log 2>&1 &
until curl -so /dev/null 127.0.0.1:8080/healthz; do sleep 1; done
```

In the same shell, add a shipper and a dispatcher. The `api` function takes a token, a path and any body, and the comments show what comes back.

```sh
api() { curl -s "127.0.0.1:8080$2" -H "Authorization: Bearer $1" ${3:+--json} ${3:+"$3"}; echo; }
api $ADMIN_TOKEN /accounts '{"name": "Hill Dairy", "role": "shipper"}'
# {"id":2}
api $ADMIN_TOKEN /accounts '{"name": "Dee", "role": "dispatcher"}'
# {"id":3}
DAIRY=$(api $ADMIN_TOKEN /accounts/2/token '{}' | cut -d'"' -f4)
DEE=$(api $ADMIN_TOKEN /accounts/3/token '{}' | cut -d'"' -f4)
```

Dee adds two vans, and the dairy ships some yogurt that can tolerate 30 warm minutes. It counts as warm until someone records where it is.

```sh
api $DEE /places '{"name": "Plain van", "kind": "plain_van"}'
# {"id":1,"name":"Plain van","kind":"plain_van","condition":"no_cooling"}
api $DEE /places '{"name": "Cold van", "kind": "refrigerated_van"}'
# {"id":2,"name":"Cold van","kind":"refrigerated_van","condition":"cold"}
api $DAIRY /consignments '{"description": "yogurt", "units": 12, "allowance_minutes": 30}'
# {"id":1,…,"portions":[{"id":1,…,"warm_minutes":0,"remaining_minutes":30,…}]}
```

A moment later, a 45-minute trip in the plain van is refused with status 409. The same trip in the cold van sets off, and the dairy can see which leg was warm.

```sh
sleep 2
api $DEE /trips '{"portions": [1], "carrier_id": 1, "minutes": 45}'
# {"error":"the trip needs 45 warm minutes, and portion 1 has 29 left","code":"trip_too_warm"}
api $DEE '/dispatch/next-trip?minutes=45'
# {"items":[{"id":1,…,"verdict":"needs_refrigerated_van"}]}
api $DEE /trips '{"portions": [1], "carrier_id": 2, "minutes": 45}'
# {"portions":[{"id":1,…,"place_id":2,"due_at":"…","warm_minutes":1,"remaining_minutes":29,…}]}
api $DAIRY /portions/1
# {"id":1,…,"legs":[{…,"warm_seconds":…,"causes":["no_location"],"remaining_minutes":29,…}]}
```

Stop the server with `kill $!`. To keep your data from one run to the next, start it with `stet run` instead.

To deploy it, `stet release` writes a release to out/. That needs an `ADMIN_TOKEN` of at least 16 bytes, and runs on the Postgres that `DATABASE_URL` names, which several copies can share. `HOST` and `PORT` say where it listens, and `HOSTS` lists the names that it answers to.

## Routes

A consignment travels as *portions*, and begins as one. Each is `open` until it's `split`, `mixed`, `delivered` or `discarded`. Time is counted in whole seconds. A portion is shown with its `warm_minutes` rounded up, its `remaining_minutes` rounded down and never below 0, `is_over_allowance`, and any `delivered_at`. For goods in a stowed bag, `place_id` is the bag and `inside_id` is the depot or van.

A dispatcher may do all that a courier may, and an admin all that a dispatcher may. A shipper sees only their own consignments. A `?` marks an optional field, and times are RFC 3339.

| Route | Who | Takes | What it does |
|-|-|-|-|
| `POST /accounts` | admin | `name`, `role` | Adds a `shipper`, `courier`, `dispatcher` or `admin`. |
| `POST /accounts/:id/token` | admin | | Issues a bearer token, and ends the last one. It's refused for account 1, whose only token is `ADMIN_TOKEN`. |
| `POST /places` | dispatcher | `name`, `kind`, `pack_minutes?` | Adds a `cold_depot`, `warm_depot`, `refrigerated_van`, `plain_van` or `bag`. A bag says how long its cold packs last. |
| `GET /places`, `GET /places/:id` | courier | | Shows each place's own `condition`, and a stowed bag's `inside_id`. |
| `POST /places/:id/cold-packs` | courier | `since?` | Records packs that went into a bag now or earlier, and wear out `pack_minutes` after that. |
| `POST /places/:id/failure` | courier | `since?`, `until?` | Records that cooling failed now or earlier, and when that ended, if it has. |
| `POST /places/:id/repair` | courier | | Records that a cooler works again. |
| `POST /places/:id/stow` | courier | `place_id?`, `left_at?` | Records that a bag is now inside that depot or van, or inside nothing, as it was since `left_at`. |
| `POST /consignments` | shipper | `description`, `units`, `allowance_minutes`, `left_cold_at?` | Hands in goods, which are warm until their first handoff or trip. |
| `GET /consignments`, `GET /consignments/:id` | any account | | Lists them, newest first, or shows one with its portions. |
| `GET /portions/:id` | any account | | Shows a portion's `legs`, each with its place, `warm_seconds` and `causes`, and a stowed bag's `inside_id` and `inside_name`. Before a mix, they follow the part that was worst off. |
| `POST /handoffs` | courier | `portions`, `place_id?`, `left_at?` | Records where goods are now, or that nobody knows. The time since `left_at` is warm. |
| `POST /splits` | courier | `portion`, `units` | Splits a portion into parts of those sizes, which stay where it was. |
| `POST /mixes` | courier | `portions` | Mixes portions of one consignment that are in one place, and leaves them there. |
| `POST /trips` | courier | `portions?`, `bags?`, `carrier_id?`, `minutes` | Sets off now, if all of its goods can tolerate the trip. |
| `POST /deliveries` | courier | `portions`, `delivered_at?` | Ends their journey when they were handed over, which is now or earlier. |
| `POST /discards` | courier | `portions` | Ends their journey now. |
| `GET /dispatch/next-trip` | dispatcher | `minutes`, `carrier_id?`, `place_id?`, `in_bags?` | Judges each open portion by itself, on a trip in that carrier or with no cooling. `place_id` picks those that are there, loose or in a bag. With `in_bags=true`, goods stay in their bags. |
| `GET /dispatch/under-way` | dispatcher | | Judges each portion that's on a trip on the rest of that trip. |
| `GET /healthz` | anyone | | Says that the server is up. |

**Trips.** The `portions` ride loose in the carrier, which is a van, or a bag that isn't stowed (`not_a_carrier`, `bag_is_stowed`). The `bags` are stowed in the van, or inside nothing if there's no carrier, and take their goods along. Only a bag can be stowed, and never in another (`not_a_bag`, `bag_in_bag`).

A trip also takes along the open portions that are already in its carrier, loose or in a bag, and neither moves those nor stows their bags again. An earlier drop whose `due_at` is still to come keeps its own trip, unless it's named or is in one of the `bags`. If any of the goods can't tolerate the trip, it's 409 `trip_too_warm` or `over_allowance`. Otherwise they all get its `due_at`, and the reply lists the named portions first and the rest by id.

**Deliveries.** A delivery is refused in these cases:
- It's 409 `not_open` if a portion has ended, so a delivery's time can't be changed.
- It's 400 if `delivered_at` is in the future.
- It's 409 `out_of_order` if that's before a portion began, or before its latest handoff or trip was recorded. That same second is allowed, and a plain stow of its bag doesn't limit it.
- Failing those, it's 409 `already_charged` if a portion is on record as warm for even a second since then, because used minutes never come back. It can still be delivered with a time after its last warm second, or with none.

**Verdicts.** A `verdict` is `fits`, `needs_refrigerated_van`, `over_allowance`, or `overdue` for a trip that's past its `due_at`.

**Every request.** A list has up to 100 `items`, or fewer with a `limit`, and a `next` to pass as `after` for more. A refusal has an `error`, and often a `code` or a `field`. A field or a query name that the route doesn't take is a 400, after any 401 or 403, except on `/healthz`. A request that names several portions is done for all of them or for none. A write that's sent again with the same `Idempotency-Key` header isn't done twice, apart from issuing a token.

**Limits.** A request can name up to 500 portions, parts or bags, and a trip takes up to 500 portions in all (`too_many_portions`). A consignment can have up to a billion units, 1,000 portions and 10,000 records of where they were. A name has up to 100 characters, a description up to 200, and minutes go up to a year's. A failure's `since` or a `left_cold_at` that's more than 365 days ago is a 400.

## What's proved, and what's only tested

A proof holds for every input, while a test only tries some. The proofs here cover the calculations, and what each route asks the database to save or load. **They can't see inside SQL,** so it's only tested that the right rows are saved and found. The numbers in brackets are those of the rules in NOTES.md.

These things are proved:
- **Warm time is counted exactly** (1, 2, 5). A portion is charged for each second in which it had no recorded place, or in which neither its place nor what that was inside was cold. It starts with the worst exposure of the portions that it was made from. The minutes that it shows are rounded correctly, and its legs' warm seconds are right and add up to its total.
- **Used minutes never come back** (3). This assumes that the database keeps its rules, that the clock isn't set back, and that no write was under way at the earlier reading.
- **Late news is charged** (8, 9). Goods that are recorded as having left their place are charged for the time since, even if they were split or mixed in it. That relies on the database's check that new portions start as the old ones end. A failure with an end changes no second outside it. Packs wear out on time, even if they're recorded late.
- **Repacking keeps every unit** (4). The new portions have exactly the units of the old ones.
- **A trip only sets off if its goods fit** (6). That covers the goods that it names and those that are found to take along. If nothing new is reported, they stay within their allowance until it's due. No trip is refused as too warm if they fit.
- **A delivery ends at the second that it gives** (10, 11). Nothing that's reported about later seconds changes what those goods have used.
- **Each verdict is given exactly when it applies,** for the places and the time that the portion is judged on.

The database checks some rules again on every write. A consignment's units add up, and its units and allowance never change. Handoffs, stows and cooling reports are never changed or deleted, and only bad news and deliveries can be backdated. The server also checks, on every call, that each consignment that it loads for a shipper is their own.

Everything else is only tested, including these:
- A trip finds the right goods to take along, and a dispatcher's list has the right portions and judges them on the right places.
- Only the right callers can use each route, and a shipper learns nothing of another's goods beyond what NOTES.md says (7).
- Bad requests are refused for the right reasons. Those include a `left_at` that's too early, and a misspelt query (13).
- Other places' histories don't slow a request (12), once Postgres has analyzed its tables. A table that was tiny at its last analysis can be scanned until the next.
- Races, retries and the largest requests work, as does a van with a report every second for a day.

The widest test plays random requests, and compares the server with a separate model that follows every portion one second at a time.

## Working on it

`stet test --fix` runs the tests. A change has to pass `stet prove --thorough` and then `stet test --thorough --scripts`, whose scripts need Python and `psql`. Run the script in slow/ by hand if you change how logs are loaded.

| Files in src/ | What they have |
|-|-|
| accounts, place_routes, report_routes, stow_routes, consignments, handoffs, repacking, legs, trips, dispatch | The routes |
| access, queries, bodies, times, views | Who may call, what they may send, and what they're shown |
| places, reports, stows, custody, tracking, records, locating | Saving and loading |
| database, by_place | The tables and their rules, and how to keep a search by place fast |
| cooling, lasting, timeline, stowage, warmth, exposure, lineage, allowance | The calculations |
| no_refunds, trimming | The proofs that minutes never come back, and that part of a log is enough |
| scenes.tests, model.tests | The tests' shared scene and helpers, and the model |
