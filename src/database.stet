// The tables. Every statement in the program is checked against them.
import server/db
import server/db_rules
import server/idempotency_sql

pub type Migrations {}

// At startup the server runs any of these that it hasn't run before. To change a table, add a step
// at the end, and never edit one that has run.
pub Migrations is db.Schema {
  steps = [
    // Another app has another id, so neither starts on the other's database. Only change it if you
    // copy this project to begin a new app.
    db.app_id("5d51e4b1aa7fb3c6"),
    idempotency_sql.create_table,
    db.step(
      "create_account",
      """
        create table account (
          id bigserial primary key,
          name text not null,
          role text not null,
          token_hash bytea unique);
        insert into account (name, role) values ('admin', 'admin')
        """,
    ),
    db.step(
      "create_place",
      """
        create table place (
          id bigserial primary key,
          name text not null unique,
          kind text not null,
          pack_minutes bigint check (pack_minutes > 0),
          constraint only_bags_have_packs check ((kind = 'bag') = (pack_minutes is not null)))
        """,
    ),
    db.step(
      "create_cooling_report",
      """
        create table cooling_report (
          id bigserial primary key,
          place_id bigint not null references place,
          event text not null,
          since timestamptz not null,
          worn_out_at timestamptz,
          filed_at timestamptz not null,
          filed_by bigint not null references account,
          constraint only_packs_wear_out check ((event = 'packs_loaded') = (worn_out_at is not null)),
          constraint only_failures_are_backdated
            check (since = filed_at or (event = 'failure' and since < filed_at)));
        create index cooling_report_by_place on cooling_report (place_id, id)
        """,
    ),
    db_rules.on_update("reports_are_final", "cooling_report", "false"),
    db_rules.on_delete("reports_are_kept", "cooling_report", "false"),
    db.step(
      "create_consignment",
      """
        create table consignment (
          id bigserial primary key,
          shipper_id bigint not null references account,
          description text not null,
          units bigint not null check (units > 0),
          allowance_minutes bigint not null check (allowance_minutes >= 0));
        create index consignment_by_shipper on consignment (shipper_id, id);
        create table portion (
          id bigserial primary key,
          consignment_id bigint not null references consignment,
          units bigint not null check (units > 0),
          state text not null default 'open',
          starts_at timestamptz not null,
          ends_at timestamptz check (ends_at >= starts_at),
          constraint open_until_it_ends check ((state = 'open') = (ends_at is null)));
        create index portion_by_consignment on portion (consignment_id, id)
        """,
    ),
    db_rules.on_update("consignments_are_final", "consignment", "false"),
    db.step(
      "create_stay",
      """
        alter table portion add ended_by bigint references account;
        create table stay (
          id bigserial primary key,
          consignment_id bigint not null references consignment,
          portion_id bigint not null references portion,
          place_id bigint references place,
          since timestamptz not null,
          filed_at timestamptz not null,
          filed_by bigint not null references account,
          constraint arrivals_are_never_backdated
            check (since = filed_at or (place_id is null and since < filed_at)));
        create index stay_by_consignment on stay (consignment_id, id)
        """,
    ),
    db_rules.on_update("stays_are_final", "stay", "false"),
    db_rules.on_delete("stays_are_kept", "stay", "false"),
    db_rules.on_update(
      "portions_only_end",
      "portion",
      """
        old.state = 'open' and new.units = old.units and new.starts_at = old.starts_at
          and new.consignment_id = old.consignment_id
        """,
    ),
    db_rules.always(
      "stay_quota",
      "consignment",
      "(select count(*) from stay where consignment_id = consignment.id) <= 10000",
      message: "A consignment can have at most 10,000 records of where it was.",
    ),
    // A source is an earlier portion of the same consignment.
    db.step("add_made_from", "alter table portion add made_from bigint[] not null default '\{}'"),
    db_rules.always(
      "units_add_up",
      "consignment",
      """
        units = (
          select coalesce(sum(units), 0) from portion
          where consignment_id = consignment.id and state not in ('split', 'mixed'))
        """,
    ),
    db_rules.on_update("sources_are_final", "portion", "new.made_from = old.made_from"),
    db_rules.always(
      "portion_quota",
      "consignment",
      "(select count(*) from portion where consignment_id = consignment.id) <= 1000",
      message: "A consignment can have at most 1,000 portions, counting those that were repacked.",
    ),
    // A stay that's part of a trip has the time when that's due to end.
    db.step("add_due_at", "alter table stay add due_at timestamptz"),
    db.step(
      "index_whereabouts",
      """
        create index open_portion on portion (id) where state = 'open';
        create index stay_by_portion on stay (portion_id, id)
        """,
    ),
    // What a portion inherits is read from its `made_from` and `starts_at`, so the next three rules
    // leave no way to drop a source, or the time between a source's end and its own start.
    db_rules.on_insert("portions_begin_open", "portion", "new.state = 'open'"),
    db_rules.on_insert(
      "sources_end_as_it_starts",
      "portion",
      """
        (select count(*) = cardinality(new.made_from) and (count(*) < 2 or sum(units) = new.units)
         from portion
         where id = any(new.made_from) and id < new.id and consignment_id = new.consignment_id
           and ends_at = new.starts_at
           and state = case cardinality(new.made_from) when 1 then 'split' else 'mixed' end)
        """,
    ),
    db_rules.on_update(
      "no_source_is_left_out",
      "portion",
      """
        new.state not in ('split', 'mixed') or (
          select case new.state when 'split' then sum(units) = new.units else count(*) = 1 end
          from portion where consignment_id = new.consignment_id and new.id = any(made_from))
        """,
    ),
    db_rules.on_insert(
      "stay_is_in_its_consignment",
      "stay",
      "new.consignment_id = (select consignment_id from portion where id = new.portion_id)",
    ),
    // The constraints on backdating go by `filed_at`, so that can't be in the past either. Nor can
    // a portion's end, which stops its count. `now()` is when the transaction began.
    db_rules.on_insert(
      "stays_are_filed_now",
      "stay",
      "new.filed_at >= date_trunc('second', now())",
    ),
    db_rules.on_insert(
      "reports_are_filed_now",
      "cooling_report",
      "new.filed_at >= date_trunc('second', now())",
    ),
    db_rules.on_update(
      "portions_end_now",
      "portion",
      "new.id = old.id and new.ends_at >= date_trunc('second', now())",
    ),
    db_rules.on_delete("portions_are_kept", "portion", "false"),
    // The first admin's only token is ADMIN_TOKEN, so changing that setting shuts out the last one.
    db.step(
      "first_admin_has_no_stored_token",
      """
        update account set token_hash = null where id = 1;
        alter table account add constraint first_admin_has_no_stored_token
          check (id <> 1 or token_hash is null)
        """,
    ),
    // A failure with an `until` is an outage. The indexes keep either kind of report from being
    // read in a search for the other.
    db.step(
      "add_until",
      """
        alter table cooling_report
          add until timestamptz,
          add constraint only_past_failures_have_an_end
            check (until is null or (event = 'failure' and since < until and until <= filed_at));
        create index lasting_report on cooling_report (place_id, id) where until is null;
        create index outage_by_end on cooling_report (place_id, until) where until is not null
        """,
    ),
    // A bag's stows follow the same rules as a portion's stays.
    db.step(
      "create_stow",
      """
        create table stow (
          id bigserial primary key,
          bag_id bigint not null references place,
          inside_id bigint references place,
          since timestamptz not null,
          filed_at timestamptz not null,
          filed_by bigint not null references account,
          constraint only_leaving_is_backdated
            check (since = filed_at or (inside_id is null and since < filed_at)));
        create index stow_by_bag on stow (bag_id, id)
        """,
    ),
    db_rules.on_update("stows_are_final", "stow", "false"),
    db_rules.on_delete("stows_are_kept", "stow", "false"),
    db_rules.on_insert(
      "stows_are_filed_now",
      "stow",
      "new.filed_at >= date_trunc('second', now())",
    ),
    db_rules.on_insert(
      "bags_go_in_depots_and_vans",
      "stow",
      """
        exists (select 1 from place where id = new.bag_id and kind = 'bag')
          and not exists (select 1 from place where id = new.inside_id and kind = 'bag')
        """,
    ),
    // A trip in a bag lasts while the stow that it set off under is the bag's last, or while
    // there's none. So a stow ends it without touching the goods, even within the same second.
    db.step("add_stow_id", "alter table stay add stow_id bigint references stow"),
    db.step("index_contents", "create index stay_by_place on stay (place_id)"),
    // A delivery can be dated before it's filed. An end with no `end_filed_at` was filed at its
    // `ends_at`. These rules can't tell whether the goods were cold since, so custody.stet does.
    db.step(
      "add_end_filed_at",
      """
        alter table portion
          add end_filed_at timestamptz,
          add constraint only_deliveries_are_backdated
            check (end_filed_at is null or (state <> 'open' and ends_at = end_filed_at)
              or (state = 'delivered' and ends_at < end_filed_at))
        """,
    ),
    db_rules.on_update(
      "ends_are_filed_now",
      "portion",
      "new.id = old.id and coalesce(new.end_filed_at, new.ends_at) >= date_trunc('second', now())",
    ),
    db_rules.drop("portions_end_now"),
    // If one place or consignment has most of a table's rows, Postgres expects as many of any
    // other, and reads the whole table to find them. These have it expect one row of each, or 100
    // of a log, so that it still sees the point of reading only part of one.
    // A search for a place's last row also needs by_place.stet.
    db.step(
      "expect_few_reports",
      "alter table cooling_report alter place_id set (n_distinct = -0.01); analyze cooling_report",
    ).ignorable(),
    db.step(
      "expect_few_stows",
      "alter table stow alter bag_id set (n_distinct = -0.01); analyze stow",
    ).ignorable(),
    db.step(
      "expect_few_portions",
      "alter table portion alter consignment_id set (n_distinct = -1); analyze portion",
    ).ignorable(),
    db.step(
      "expect_few_stays",
      """
        alter table stay
          alter consignment_id set (n_distinct = -1),
          alter portion_id set (n_distinct = -1),
          alter place_id set (n_distinct = -1);
        analyze stay
        """,
    ).ignorable(),
    // These find what's in a carrier, without reading all that has ever been there.
    db.step(
      "index_bags_inside",
      "create index concurrently if not exists stow_by_inside on stow (inside_id, bag_id)",
    ),
    db.step(
      "index_portions_in",
      "create index concurrently if not exists stay_by_place_and_portion on stay (place_id, portion_id)",
    ),
    db.step("drop_stay_by_place", "drop index concurrently if exists stay_by_place").ignorable(),
  ]
}
