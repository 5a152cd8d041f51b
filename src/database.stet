// The tables. Their constraints and rules hold for any route. database.tests and triggers.tests
// try them.
import server/db
import server/db_rules
import server/idempotency_sql
import ./triggers

pub type Migrations {}

// At startup the server runs any of these that it hasn't run before. To change a table, add a step
// at the end, and never edit one that has run. For a rule that spans rows, such as a total, add a
// step from server/db_rules.
pub Migrations is db.Schema {
  steps = [
    // Another app has another id, so neither starts on the other's database. Only change it if you
    // copy this project to begin a new app.
    db.app_id("76e974b652949eb7"),
    idempotency_sql.create_table,
    db.step(
      "create_crew",
      "create table crew (id bigserial primary key, name text not null unique)",
    ),
    db.step(
      "create_account",
      """
        create table account (
          id bigserial primary key,
          name text not null,
          role text not null,
          crew_id bigint references crew,
          token_hash bytea unique,
          constraint only_leads_have_crews check ((role = 'lead') = (crew_id is not null)));
        insert into account (name, role) values ('admin', 'manager')
        """,
    ),
    db.step("create_turn", "create table turn (id int primary key); insert into turn values (1)"),
    db.step(
      "create_site",
      """
        create table site (
          id int primary key default 1 check (id = 1),
          name text not null,
          width int not null,
          height int not null);
        create table zone (
          id bigserial primary key,
          name text not null,
          crew_id bigint references crew);
        create table square (
          x int not null,
          y int not null,
          zone_id bigint not null references zone,
          primary key (x, y));
        create index square_by_zone on square (zone_id)
        """,
    ),
    db.step(
      "create_training",
      """
        create table training (
          crew_id bigint not null references crew,
          hazard text not null,
          primary key (crew_id, hazard))
        """,
    ),
    db.step(
      "create_report",
      """
        create table report (
          id bigserial primary key,
          x int not null,
          y int not null,
          kind text not null,
          hazard text,
          note text not null,
          status text not null default 'open',
          crew_id bigint references crew,
          is_hand_picked boolean not null default false,
          cleared_by bigint references crew,
          reported_at timestamptz not null default now(),
          foreign key (x, y) references square,
          constraint hazard_is_named check ((kind = 'hazard') = (hazard is not null)),
          constraint only_open_reports_are_held check (status = 'open' or crew_id is null),
          constraint hazard_crew_is_trained foreign key (crew_id, hazard) references training
            deferrable initially deferred);
        create index report_by_square on report (x, y);
        create index report_by_crew on report (crew_id, hazard)
        """,
    ),
    db.step("add_finished_by", "alter table square add finished_by bigint references crew"),
    db_rules.always(
      "open_report_keeps_square_unfinished",
      "report",
      """
        status <> 'open' or not exists (
          select 1 from square
          where square.x = report.x and square.y = report.y and finished_by is not null)
        """,
    ),
    db.step(
      "create_inspection",
      """
        create table inspection (
          id bigserial primary key,
          zone_id bigint not null,
          zone_name text not null,
          passed boolean not null,
          note text not null,
          inspector_id bigint not null references account,
          inspected_at timestamptz not null default now());
        alter table square
          add inspection_id bigint references inspection,
          add is_approved boolean not null default false,
          add constraint approval_is_earned
            check (not is_approved or (finished_by is not null and inspection_id is not null))
        """,
    ),
    db.step(
      "approval_matches_verdict",
      """
        alter table inspection add unique (id, passed);
        alter table square
          drop constraint square_inspection_id_fkey,
          add constraint approval_matches_verdict
            foreign key (inspection_id, is_approved) references inspection (id, passed)
        """,
    ).ignorable(),
    triggers.note_zone_changes,
    triggers.redraw_only_moves_squares,
    triggers.zone_is_one_patch,
    triggers.report_is_with_zones_crew,
    triggers.records_are_kept,
    db_rules.on_insert(
      "site_has_all_its_squares",
      "site",
      """
        new.width * new.height = (
          select count(*) from square
          where square.x between 0 and new.width - 1 and square.y between 0 and new.height - 1)
        """,
    ).ignorable(),
    db.step(
      "add_report_minutes",
      "alter table report add minutes int not null default 10 check (minutes between 1 and 600)",
    ).ignorable(),
  ]
}
