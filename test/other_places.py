#!/usr/bin/env python3
"""No request is slowed by the history of places that have nothing to do with it.

Time depends on what else the machine is doing, so this counts the rows that Postgres reads.
"""
import time

from support import DAY, account, at, ids, ok, run_backdated, run_sql, running_servers

VAN, OTHER_VAN, OTHER_BAG, FIRST_BAG = 1, 2, 3, 4
EACH_SECOND = f"generate_series(1, {DAY}) as n order by n"

REPAIRS = f"""
    insert into cooling_report (place_id, event, since, filed_at, filed_by)
    select {OTHER_VAN}, 'cooler_running', {at("n")}, {at("n")}, 1 from {EACH_SECOND}"""
STOWS = f"""
    insert into stow (bag_id, inside_id, since, filed_at, filed_by)
    select {OTHER_BAG}, {OTHER_VAN}, {at("n")}, {at("n")}, 1 from {EACH_SECOND}"""


def start_afresh(bag_count, history):
    """Returns some bags that have never had packs or been stowed. Each has one portion in it."""
    run_backdated([
        "truncate place, cooling_report, stow, consignment, portion, stay restart identity",
        "insert into place (name, kind) values ('Van', 'refrigerated_van'), ('Other van', 'refrigerated_van')",
        f"insert into place (name, kind, pack_minutes) select n, 'bag', 60 from generate_series(0, {bag_count}) as n",
        f"""insert into cooling_report (place_id, event, since, filed_at, filed_by)
            select id, 'cooler_running', {at(0)}, {at(0)}, 1 from place where kind <> 'bag'""",
        f"""insert into consignment (shipper_id, description, units, allowance_minutes)
            select 2, 'ice', 2, 60 from generate_series(1, {bag_count})""",
        f"insert into portion (consignment_id, units, starts_at) select id, 2, {at(DAY)} from consignment order by id",
        f"""insert into stay (consignment_id, portion_id, place_id, since, filed_at, filed_by)
            select id, id, {FIRST_BAG} + id - 1, {at(DAY)}, {at(DAY)}, 1 from portion""",
        *history,
        "analyze",
    ])
    return list(range(FIRST_BAG, FIRST_BAG + bag_count))


def rows_read_so_far():
    """A session only has to report its counts as it ends, so this waits for the others to end."""
    others = """
        select count(*) from pg_stat_activity
        where datname = current_database() and backend_type = 'client backend' and pid <> pg_backend_pid()"""
    for _ in range(600):
        if int(run_sql(others)) == 0:
            return int(run_sql("""
                select (select sum(seq_tup_read) from pg_stat_user_tables)
                  + (select sum(idx_tup_read) from pg_stat_user_indexes)"""))
        time.sleep(0.1)
    raise TimeoutError("the server's sessions haven't ended")


def rows_read(requests, bag_count, history):
    bags = start_afresh(bag_count, history)
    before = rows_read_so_far()
    with running_servers(1):
        requests(bags)
    return rows_read_so_far() - before


def expect_no_slower(requests, bag_count, histories):
    usual = rows_read(requests, bag_count, [])
    counts = {name: rows_read(requests, bag_count, history) for name, history in histories.items()}
    print(f"{requests.__name__} reads {usual} rows, and beside each history {counts}", flush=True)
    assert all(0 < count <= 2 * usual for count in counts.values())


def a_trip_for_the_bags(bags):
    assert len(ok(dispatcher, "/dispatch/next-trip?minutes=5&in_bags=true")["items"]) == 100
    assert len(ids(ok(dispatcher, "/trips", {"bags": bags, "carrier_id": VAN, "minutes": 50}))) == len(bags)
    assert len(ok(dispatcher, "/dispatch/under-way")["items"]) == 100


with running_servers(1):
    shipper, dispatcher = account("shipper"), account("dispatcher")
expect_no_slower(a_trip_for_the_bags, 500, {"repairs and stows": [REPAIRS, STOWS]})
