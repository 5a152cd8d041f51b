// Migrations that make the database refuse a commit which breaks a rule about zones.
//
// These aren't steps of server/db_rules, which checks a row at a time. With those, a redraw of the
// largest site took six times as long, or ran out of time. Here each statement notes the zones that
// it changed, and they're checked together.
import server/db

// A transaction only sees its own notes, and deletes them as it commits. Each says that some zones
// were `added` or `edited`, `gained` or `lost` squares, or had squares `worked` on.
//
// 23R01 is the code of a broken rule in server/db_rules, so the request gets a 500 and the log
// names the rule. Old and new rows are compared by `except`, since they have no index for a join to
// use.
pub const note_zone_changes = db.step(
  "note_zone_changes",
  """
    create function break_rule(rule text) returns void language plpgsql as $$ begin
      raise using errcode = '23R01', constraint = rule,
        message = 'the transaction would break the rule ' || rule;
    end $$;

    create table zone_change (kind text not null, zone_ids bigint[] not null);

    create function note_zones(kind text, zone_ids bigint[]) returns void language plpgsql as $$ begin
      if cardinality(zone_ids) > 0 then insert into zone_change values (kind, zone_ids); end if;
    end $$;

    create function forget_zone_changes() returns trigger language plpgsql as $$ begin
      delete from zone_change;
      return null;
    end $$;
    create constraint trigger forget after insert on zone_change
      initially deferred for each row execute function forget_zone_changes();

    create function note_written_zones() returns trigger language plpgsql as $$ begin
      perform note_zones(tg_argv[0], array(select id from new_rows));
      return null;
    end $$;
    create trigger note_added after insert on zone
      referencing new table as new_rows execute function note_written_zones('added');
    create trigger note_edited after update on zone
      referencing new table as new_rows execute function note_written_zones('edited');

    create function note_added_squares() returns trigger language plpgsql as $$ begin
      perform note_zones('gained', array(select distinct zone_id from new_rows));
      return null;
    end $$;
    create trigger note_added after insert on square
      referencing new table as new_rows execute function note_added_squares();

    create function note_edited_squares() returns trigger language plpgsql as $$ begin
      perform note_zones('gained', array(select distinct zone_id from (
        select x, y, zone_id from new_rows except select x, y, zone_id from old_rows) as moved));
      perform note_zones('lost', array(select distinct zone_id from (
        select x, y, zone_id from old_rows except select x, y, zone_id from new_rows) as moved));
      if exists (
        select x, y, finished_by, inspection_id, is_approved from new_rows except
        select x, y, finished_by, inspection_id, is_approved from old_rows
      ) then
        perform note_zones('worked', array(select distinct zone_id from new_rows));
      end if;
      return null;
    end $$;
    create trigger note_edited after update on square
      referencing old table as old_rows new table as new_rows execute function note_edited_squares()
    """,
).ignorable()

// A zone only gains squares in the transaction that adds it, and only loses them in the one that
// deletes it. So a transaction that moves a square is one that adds a zone, and that can't also
// finish, approve or send back a square, or change the name or the crew of a zone that's saved.
pub const redraw_only_moves_squares = db.step(
  "redraw_only_moves_squares",
  """
    create function check_gainers_are_new() returns trigger language plpgsql as $$ begin
      if exists (
        select unnest(new.zone_ids) except select unnest(zone_ids) from zone_change where kind = 'added'
      ) then
        perform break_rule('zone_keeps_its_shape');
      end if;
      return null;
    end $$;
    create trigger gainers_are_new after insert on zone_change
      for each row when (new.kind = 'gained') execute function check_gainers_are_new();

    create function check_losers_are_gone() returns trigger language plpgsql
    set plan_cache_mode = force_custom_plan as $$ begin
      if exists (select 1 from zone where id = any(new.zone_ids)) then
        perform break_rule('zone_keeps_its_shape');
      end if;
      return null;
    end $$;
    create constraint trigger losers_are_gone after insert on zone_change
      initially deferred for each row when (new.kind = 'lost') execute function check_losers_are_gone();

    create function check_redraw_is_alone() returns trigger language plpgsql as $$ begin
      if (select bool_or(kind = 'added') and bool_or(kind in ('edited', 'worked')) from zone_change) then
        perform break_rule('redraw_only_moves_squares');
      end if;
      return null;
    end $$;
    create trigger redraw_is_alone after insert on zone_change
      for each row execute function check_redraw_is_alone()
    """,
).ignorable()

// Walks from one square of each new zone, and has to reach all the others. A zone keeps its shape,
// so this needs no lock, and is never checked again. The last line checks the zones already saved.
//
// The walk looks squares up in `ground`, and not in their table, so that its speed doesn't depend
// on which index Postgres chooses.
pub const zone_is_one_patch = db.step(
  "zone_is_one_patch",
  """
    create function check_patches() returns trigger language plpgsql
    set plan_cache_mode = force_custom_plan set jit = off as $$
    declare
      ground jsonb;
      squares bigint;
    begin
      if exists (
        select id from zone where id = any(new.zone_ids) except
        select zone_id from square where zone_id = any(new.zone_ids)
      ) then
        perform break_rule('zone_has_squares');
      end if;

      select jsonb_object_agg(x || ',' || y, zone_id), count(*) into ground, squares
      from square where zone_id = any(new.zone_ids);
      if squares <> (
        with recursive reached (zone_id, x, y) as (
          select distinct on (zone_id) zone_id, x, y from square where zone_id = any(new.zone_ids)
          union
          select zone_id, x + dx, y + dy
          from reached, (values (1, 0), (-1, 0), (0, 1), (0, -1)) as step (dx, dy)
          where zone_id = (ground -> ((x + dx) || ',' || (y + dy)))::bigint)
        select count(*) from reached
      ) then
        perform break_rule('zone_is_one_patch');
      end if;
      return null;
    end $$;
    create constraint trigger zones_are_patches after insert on zone_change
      initially deferred for each row when (new.kind = 'added') execute function check_patches();

    select note_zones('added', array(select id from zone))
    """,
).ignorable()

// Open litter is with its zone's crew. So is an open hazard, unless it's hand-picked or that crew
// lacks the training. This catches a route that forgets to call dispatch.stet.
//
// The check waits for the turn, so at read committed it sees every write that came before, even if
// its own transaction didn't take one. The last line checks the reports already saved.
//
// The settings keep a plan that suited a new, empty site from being used on a full one. They also
// raise its estimated cost, so without `jit = off` each check would take 15 ms to compile.
pub const report_is_with_zones_crew = db.step(
  "report_is_with_zones_crew",
  """
    create function check_holder(held report) returns void language plpgsql
    set enable_seqscan = off set jit = off as $$
    declare
      zone_crew bigint := (
        select crew_id from zone where id = (select zone_id from square where x = held.x and y = held.y));
    begin
      if held.status = 'open' and held.crew_id is distinct from zone_crew and (
        held.hazard is null or not held.is_hand_picked and exists (
          select 1 from training where crew_id = zone_crew and hazard = held.hazard)
      ) then
        perform break_rule('report_is_with_zones_crew');
      end if;
    end $$;

    create function check_written_report() returns trigger language plpgsql
    set enable_seqscan = off set jit = off as $$ begin
      perform 1 from turn for update;
      perform check_holder(report) from report where id = new.id;
      return null;
    end $$;
    create constraint trigger is_with_zones_crew after insert or update on report
      initially deferred for each row when (new.status = 'open') execute function check_written_report();

    create function check_reports_for_training() returns trigger language plpgsql as $$ begin
      perform 1 from turn for update;
      perform check_holder(report) from report where status = 'open' and hazard = new.hazard;
      return null;
    end $$;
    create constraint trigger reports_follow after insert or update on training
      initially deferred for each row execute function check_reports_for_training();

    create function check_reports_in_zones() returns trigger language plpgsql
    set plan_cache_mode = force_custom_plan set enable_nestloop = off set jit = off as $$ begin
      perform 1 from turn for update;
      perform check_holder(report) from report join square using (x, y)
      where status = 'open' and zone_id = any(new.zone_ids);
      return null;
    end $$;
    create constraint trigger reports_follow after insert on zone_change initially deferred
      for each row when (new.kind in ('added', 'edited')) execute function check_reports_in_zones();

    select note_zones('edited', array(select id from zone))
    """,
).ignorable()

// The rules above take it that a square is never deleted, and stays where it is. A trigger's name
// is that of its rule.
pub const records_are_kept = db.step(
  "records_are_kept",
  """
    create function refuse_write() returns trigger language plpgsql as $$ begin
      perform break_rule(tg_name);
    end $$;
    create trigger site_is_kept before update of width, height or delete or truncate on site
      execute function refuse_write();
    create trigger square_is_kept before update of x, y or delete or truncate on square
      execute function refuse_write();
    create trigger report_is_kept before update of x, y, kind, hazard or delete or truncate on report
      execute function refuse_write();
    create trigger inspection_is_kept before update or delete or truncate on inspection
      execute function refuse_write()
    """,
).ignorable()
