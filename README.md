# Minutes Out of the Cold

An HTTP service on Postgres that adds up the time chilled goods spend warm across couriers' handoffs, and refuses trips they can no longer tolerate. [SPEC.md](SPEC.md) is the brief, and [NOTES.md](NOTES.md) has the open questions and the finer rules.

## Running it

It needs Postgres 14 or later to be installed.

    export ADMIN_TOKEN=$(openssl rand -hex 16)
    stet run        # serves http://127.0.0.1:8080, on a development database
    stet release    # writes a release to out/, which runs on the Postgres that DATABASE_URL names

`HOST` and `PORT` say where it listens, and `HOSTS` lists the names that it answers to. Several copies can share a database.

With the same `ADMIN_TOKEN`, on an empty database:

    api() { curl -s "127.0.0.1:8080$2" -H "Authorization: Bearer $1" ${3:+--json "$3"}; echo; }
    api $ADMIN_TOKEN /accounts '{"name": "Hill Dairy", "role": "shipper"}'
    api $ADMIN_TOKEN /accounts '{"name": "Dee", "role": "dispatcher"}'
    DAIRY=$(api $ADMIN_TOKEN /accounts/2/token '{}' | cut -d'"' -f4)
    DEE=$(api $ADMIN_TOKEN /accounts/3/token '{}' | cut -d'"' -f4)

    api $DEE /places '{"name": "Bag 1", "kind": "bag", "pack_minutes": 40}'
    api $DEE /places/1/cold-packs '{}'
    api $DAIRY /consignments '{"description": "yogurt", "units": 12, "allowance_minutes": 30}'
    api $DEE /splits '{"portion": 1, "units": [5, 7]}'
    api $DEE /trips '{"portions": [2], "carrier_id": 1, "minutes": 60}'  # 20 warm minutes, so it goes
    api $DEE /trips '{"portions": [3], "carrier_id": 1, "minutes": 90}'  # 50, so it's refused
    api $DEE '/dispatch/next-trip?minutes=90&carrier_id=1'
    api $DAIRY /portions/2

## Routes

A consignment travels as *portions*, and begins as one. Each is `open` until it's `split`, `mixed`, `delivered` or `discarded`, and is shown with its `warm_minutes`, `remaining_minutes` and `is_over_allowance`.

A dispatcher may do all that a courier may, and an admin all that a dispatcher may. A shipper sees only their own consignments. A `?` marks an optional field, and times are RFC 3339.

| Route | Who | Takes | Does |
|-|-|-|-|
| `POST /accounts` | admin | `name`, `role` | Adds a `shipper`, `courier`, `dispatcher` or `admin` |
| `POST /accounts/:id/token` | admin | | Issues a bearer token, and ends the last one |
| `POST /places` | dispatcher | `name`, `kind`, `pack_minutes?` | Adds a `cold_depot`, `warm_depot`, `refrigerated_van`, `plain_van` or `bag`. A bag says how long its cold packs last |
| `GET /places`, `GET /places/:id` | courier | | Shows each place's `condition` now |
| `POST /places/:id/cold-packs` | courier | | Records fresh packs in a bag |
| `POST /places/:id/failure` | courier | `since?` | Records that cooling has failed, now or earlier |
| `POST /places/:id/repair` | courier | | Records that a cooler works again |
| `POST /consignments` | shipper | `description`, `units`, `allowance_minutes`, `left_cold_at?` | Hands in goods. They're warm until their first handoff |
| `GET /consignments`, `GET /consignments/:id` | any | | Lists them, newest first, or shows one with its portions |
| `GET /portions/:id` | any | | Shows its `legs`, each with its `warm_seconds` and their `causes`. Before a mix, they follow the part that was worst off |
| `POST /handoffs` | courier | `portions`, `place_id?`, `left_at?` | Records where goods are now, or that nobody knows. The time since `left_at` is warm |
| `POST /splits` | courier | `portion`, `units` | Splits a portion into parts of those sizes |
| `POST /mixes` | courier | `portions` | Mixes portions of one consignment |
| `POST /trips` | courier | `portions`, `carrier_id`, `minutes` | Sets off in a van or a bag, or is refused with 409 and the code `trip_too_warm` or `over_allowance` |
| `POST /deliveries`, `POST /discards` | courier | `portions` | Ends their journey |
| `GET /dispatch/next-trip` | dispatcher | `minutes`, `carrier_id?`, `place_id?` | Judges each open portion, or each in `place_id`, on a trip in that carrier, or with no cooling |
| `GET /dispatch/under-way` | dispatcher | | Judges each portion that's on a trip on the rest of it |
| `GET /healthz` | anyone, with no token | | Says that the server is up |

A `verdict` is `fits`, `needs_refrigerated_van`, `over_allowance`, or `overdue` for a trip that's past its `due_at`.

A list has up to 100 `items`, and a `next` to pass as `after` for more. A refusal has an `error`, and often a `code` or a `field`. A write that's sent again with the same `Idempotency-Key` header isn't done twice, apart from issuing a token.

A request can name up to 500 portions or parts. A consignment can have up to a billion units, 1,000 portions and 10,000 records of where they were. Minutes go up to a year's.

## What's proved, and what isn't

The proofs are about the calculations, given the records. Saving and loading the records, and turning answers into replies, are only tested.

**Proved:**
- A portion's exposure is exactly the number of its seconds with no recorded place, or in a place that wasn't cold, on top of the worst exposure among the portions it was made from. That covers failed coolers and worn-out packs.
- A portion's legs add up to its exposure.
- Exposure never falls as time passes and records are added, as long as only bad news is backdated and the database's clock doesn't go back.
- A split or a mix asks for new portions with exactly the units of the old ones.
- A trip only sets off if the warm time that's expected in its carrier fits the remaining allowance. If nothing new is reported, the goods are then within it at every second until the trip is due.
- The test for a trip passes exactly those that fit, and a dispatcher's verdict says `needs_refrigerated_van` exactly for goods that are still good and don't fit.
- Rounding to minutes never shows less used, or more left, than there is.

**Checked by the database on every write:** a consignment's units add up, handoffs and cooling reports are never changed or deleted, and only bad news is dated before it's filed.

**Only tested:** that the whole server agrees with a separate minute-by-minute model, including which trips it lets go; each leg's causes; which portions a dispatcher's lists have; who may see and do what; races and retries; and the largest requests, on two real servers.

## The code

cooling.stet, exposure.stet and allowance.stet in src/ have the calculations, and no_refunds.stet has the proof that minutes never come back. tracking.stet loads a consignment, custody.stet writes its history, and reports.stet does both for cooling. access.stet says who may reach what, and database.stet has the tables. The other modules are mostly routes.
