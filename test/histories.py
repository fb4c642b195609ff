"""A day's history can't be sent through the API, so the scripts put it straight in the database.

Each time is a second of the day that ends now, from 0 to DAY. A log has a row for each n in a
range, and the arguments that fill its columns are SQL, which may use n.
"""
from support import ADMIN, run_sql

DAY = 86_400


def at(second):
    """SQL for the time of this second."""
    return f"date_trunc('second', now()) + (({second})::bigint - {DAY}) * interval '1 second'"


def all_day(every=1):
    return range(0, DAY + 1, every)


def series(numbers):
    return f"generate_series({numbers[0]}, {numbers[-1]}, {numbers.step}) as n"


def in_turn(places, turn):
    """SQL for the first of the places on turn 0, the second on turn 1, and so on round again."""
    return f"(array{places})[({turn}) % {len(places)} + 1]"


def reports(place, event, numbers, since="n", worn_out_at="null", until="null", filed_at="n"):
    """SQL that adds to a place's cooling log."""
    return f"""
        insert into cooling_report (place_id, event, since, worn_out_at, until, filed_at, filed_by)
        select {place}, {event}, {at(since)}, {at(worn_out_at)}, {at(until)}, {at(filed_at)}, {ADMIN.id}
        from {series(numbers)} order by n"""


def stows(bags, inside, seconds):
    """SQL that stows each of the bags in each of these seconds."""
    return f"""
        insert into stow (bag_id, inside_id, since, filed_at, filed_by)
        select bag, ({inside})::bigint, {at("n")}, {at("n")}, {ADMIN.id}
        from unnest(array{bags}) as bag, {series(seconds)} order by n"""


def shipped(shipper, places, consignments, portions=1, stays=1, allowance=60, starts=0, due="null", is_delivered=False):
    """SQL that ships a load and shares it among the places. It selects one line, with the portions' ids.

    Each consignment has this many portions of one unit, and each of those this many stays in its place.
    """
    state, ends = ("delivered", DAY) if is_delivered else ("open", "null")
    since = at(f"{starts} + n * {(DAY - starts) // stays}")
    return f"""
        with shipped as (
          insert into consignment (shipper_id, description, units, allowance_minutes)
          select {shipper.id}, 'ice', {portions}, {allowance} from generate_series(1, {consignments}) returning id),
        packed as (
          insert into portion (consignment_id, units, state, starts_at, ends_at)
          select id, 1, '{state}', {at(starts)}, {at(ends)} from shipped, generate_series(1, {portions}) returning *),
        moved as (
          insert into stay (consignment_id, portion_id, place_id, due_at, since, filed_at, filed_by)
          select consignment_id, id, {in_turn(places, "id - 1")}, {at(due)}, {since}, {since}, {ADMIN.id}
          from packed, {series(range(stays))} order by n)
        select string_agg(id::text, ' ' order by id) from packed"""


def run_backdated(statements):
    """Runs them without the rules that keep records from being dated in the past.

    Returns the numbers on each line that they select.
    """

    def switch_rules(how):
        tables = ["cooling_report", "stow", "consignment", "portion", "stay"]
        return [f"alter table {table} {how} trigger user" for table in tables]

    selected = run_sql("; ".join(switch_rules("disable") + statements + switch_rules("enable")))
    return [[int(number) for number in line.split()] for line in selected.splitlines()]
