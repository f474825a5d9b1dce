// The tables, and the rules that the database checks before each commit.
import sql
import server/db { Tx }
import server/db_rules
import server/idempotency_sql

pub type Migrations {}

// At startup the server runs any of these that it hasn't run before. To change a table, add a step
// at the end, and never edit one that has run.
pub Migrations is db.Schema {
  steps = [
    // Another app has another id, so neither starts on the other's database.
    db.app_id("d961c23dc14fcfab"),
    idempotency_sql.create_table,
    db.step(
      "create_account",
      """
        create table account (
          id bigserial primary key,
          name text not null,
          role text not null check (role in ('creator', 'moderator', 'admin')),
          token_hash bytea unique);
        insert into account (name, role) values ('admin', 'admin')
        """,
    ),
    db.step(
      "create_clip",
      """
        create table clip (
          id bigserial primary key,
          creator_id bigint not null references account,
          title text not null,
          duration_ms bigint not null check (duration_ms > 0),
          published_at timestamptz not null default now());
        create table segment (
          clip_id bigint not null references clip,
          track text not null check (track in ('sound', 'picture')),
          start_ms bigint not null,
          end_ms bigint not null,
          source_clip_id bigint references clip,
          source_start_ms bigint,
          primary key (clip_id, track, start_ms),
          check (0 <= start_ms and start_ms < end_ms),
          check ((source_clip_id is null) = (source_start_ms is null)),
          constraint source_is_older check (source_clip_id < clip_id))
        """,
    ),
    // What the segments come to once every excerpt has been followed to its original.
    db.step(
      "create_run",
      """
        create table run (
          clip_id bigint not null references clip,
          track text not null check (track in ('sound', 'picture')),
          start_ms bigint not null,
          end_ms bigint not null,
          origin_clip_id bigint not null references clip,
          origin_start_ms bigint not null,
          primary key (clip_id, track, start_ms),
          check (0 <= start_ms and start_ms < end_ms))
        """,
    ),
    db.step(
      "create_withdrawal",
      """
        create table withdrawal (
          id bigserial primary key,
          clip_id bigint not null references clip,
          track text not null check (track in ('sound', 'picture')),
          start_ms bigint not null,
          end_ms bigint not null,
          withdrawn_at timestamptz not null default now(),
          unique (clip_id, track, start_ms, end_ms),
          check (0 <= start_ms and start_ms < end_ms))
        """,
    ),
    db.step(
      "index_run_by_origin",
      "create index run_by_origin on run (origin_clip_id, track, clip_id, start_ms)",
    ),
    // What's published or withdrawn is final. Later clips were traced from it.
    db_rules.on_update("clip_never_changes", "clip", "false").ignorable(),
    db_rules.on_delete("clip_is_kept", "clip", "false").ignorable(),
    db_rules.on_update("segment_never_changes", "segment", "false").ignorable(),
    db_rules.on_delete("segment_is_kept", "segment", "false").ignorable(),
    db_rules.on_update("run_never_changes", "run", "false").ignorable(),
    db_rules.on_delete("run_is_kept", "run", "false").ignorable(),
    db_rules.on_update("withdrawal_never_changes", "withdrawal", "false").ignorable(),
    db_rules.on_delete("withdrawal_is_kept", "withdrawal", "false").ignorable(),
    // A track whose pieces leave no gap, and add up to the clip's length, has no overlap either.
    // So nothing can be added to a published clip.
    db_rules.always(
      "segments_cover_clip",
      "clip",
      """
        2 = (
          select count(*) from (
            select track from segment where segment.clip_id = clip.id group by track
            having sum(end_ms - start_ms) = clip.duration_ms
              and range_agg(int8range(start_ms, end_ms)) @> int8range(0, clip.duration_ms)) covered)
        """,
    ).ignorable(),
    db_rules.always(
      "runs_cover_clip",
      "clip",
      """
        2 = (
          select count(*) from (
            select track from run where run.clip_id = clip.id group by track
            having sum(end_ms - start_ms) = clip.duration_ms
              and range_agg(int8range(start_ms, end_ms)) @> int8range(0, clip.duration_ms)) covered)
        """,
    ).ignorable(),
    // Material comes from an older clip, or else it's first made right where it plays.
    db.step(
      "add_origin_is_older_or_here",
      """
        alter table run add constraint origin_is_older_or_here check (
          origin_clip_id < clip_id or (origin_clip_id = clip_id and origin_start_ms = start_ms))
          not valid
        """,
    ).ignorable(),
    db.step(
      "validate_origin_is_older_or_here",
      "alter table run validate constraint origin_is_older_or_here",
    ).ignorable(),
    // The clips that count against their creator's allowance.
    db.step(
      "create_large_clip",
      """
        create table large_clip (
          id bigserial primary key,
          creator_id bigint not null references account,
          row_count bigint not null check (row_count > 0),
          published_at timestamptz not null default now());
        create index large_clip_by_creator on large_clip (creator_id, published_at)
        """,
    ).ignorable(),
    // The exclusions say that no millisecond is in two removals. GiST can compare ranges with no
    // extension, so a clip's id is written as one.
    db.step(
      "create_removal",
      """
        create table removal (
          id bigserial primary key,
          clip_id bigint not null references clip,
          moderator_id bigint not null references account,
          removed_at timestamptz not null,
          unique (id, clip_id));
        create table removed_span (
          removal_id bigint not null,
          clip_id bigint not null,
          track text not null check (track in ('sound', 'picture')),
          start_ms bigint not null,
          end_ms bigint not null,
          primary key (clip_id, track, start_ms),
          foreign key (removal_id, clip_id) references removal (id, clip_id),
          check (0 <= start_ms and start_ms < end_ms),
          constraint sound_is_removed_once exclude using gist (
            int8range(clip_id, clip_id, '[]') with &&, int8range(start_ms, end_ms) with &&)
            where (track = 'sound'),
          constraint picture_is_removed_once exclude using gist (
            int8range(clip_id, clip_id, '[]') with &&, int8range(start_ms, end_ms) with &&)
            where (track = 'picture'));
        create index removed_span_as_listed on removed_span (clip_id, (track = 'picture'), start_ms)
        """,
    ).ignorable(),
    db_rules.on_update("removal_never_changes", "removal", "false").ignorable(),
    db_rules.on_delete("removal_is_kept", "removal", "false").ignorable(),
    db_rules.on_update("removed_span_never_changes", "removed_span", "false").ignorable(),
    db_rules.on_delete("removed_span_is_kept", "removed_span", "false").ignorable(),
    // holdings.stet says what these are. A trigger adds them, so that no clip is left without,
    // even one that's published by a copy of an earlier build.
    db.step(
      "create_holding",
      """
        create table holding (
          clip_id bigint not null,
          track text not null check (track in ('sound', 'picture')),
          origin_clip_id bigint not null,
          played int8range[] not null,
          remaining int8range[],
          still_held int8multirange not null
            generated always as (int8multirange(variadic coalesce(remaining, played))) stored,
          primary key (clip_id, track, origin_clip_id));
        create index holding_by_origin on holding (origin_clip_id, track);
        create function add_holdings() returns trigger language plpgsql as $$
          begin
            insert into holding (clip_id, track, origin_clip_id, played)
            select clip_id, track, origin_clip_id,
              array_agg(int8range(origin_start_ms, origin_start_ms + (end_ms - start_ms)))
            from new_run group by clip_id, track, origin_clip_id
            on conflict (clip_id, track, origin_clip_id)
              do update set played = holding.played || excluded.played;
            return null;
          end $$;
        create trigger add_holdings after insert on run referencing new table as new_run
          for each statement execute function add_holdings()
        """,
    ).ignorable(),
    // In a step of its own, this doesn't hold up the copies that are still serving.
    db.step(
      "fill_holding",
      """
        insert into holding (clip_id, track, origin_clip_id, played)
        select clip_id, track, origin_clip_id,
          array_agg(int8range(origin_start_ms, origin_start_ms + (end_ms - start_ms)))
        from run group by clip_id, track, origin_clip_id
        on conflict do nothing
        """,
    ).ignorable(),
    // queue_index.stet explains these, and the open withdrawals below, with an example.
    //
    // The table is filled and indexed before any trigger uses it, so that the copies that are still
    // serving don't wait for that.
    db.step(
      "create_held_passage",
      """
        create function place_of(origin_clip_id bigint, track text, ms bigint) returns bigint
          language sql immutable parallel safe as $$
            select ((2 * origin_clip_id + (track = 'picture')::int) << 22) + ms $$;
        create function point_of(x_at bigint, y_at bigint) returns point
          language sql immutable parallel safe as $$
            select point(x_at % (1::bigint << 52), ((y_at >> 52) << 22) + y_at % (1 << 22)) $$;
        create function passage_area(gap_at bigint, start_at bigint, end_at bigint) returns box
          language sql immutable parallel safe as $$
            select box(point_of(gap_at, start_at), point_of(end_at - 1, end_at)) $$;
        create function withdrawal_area(origin_clip_id bigint, track text, start_ms bigint, end_ms bigint)
          returns box language sql immutable as $$
            select box(
              point_of(place_of(origin_clip_id, track, start_ms), place_of(origin_clip_id, track, start_ms)),
              point_of(place_of(origin_clip_id, track, start_ms), place_of(origin_clip_id, track, end_ms - 1)))
            $$;
        create function passages_of(origin_clip_id bigint, track text, held int8multirange)
          returns table (gap_at bigint, start_at bigint, end_at bigint)
          language sql immutable parallel safe as $$
            select place_of(origin_clip_id, track, coalesce(lag(upper(passage)) over (order by rank), 0)),
              place_of(origin_clip_id, track, lower(passage)),
              place_of(origin_clip_id, track, upper(passage))
            from unnest(held) with ordinality as listed (passage, rank) $$;
        create table removal_before_fill as select id from removal;
        create table held_passage as
          select clip_id, start_at, passage_area(gap_at, start_at, end_at) as area
          from holding, passages_of(origin_clip_id, track, still_held);
        alter table held_passage add primary key (clip_id, start_at), alter area set not null;
        create index held_passage_by_area on held_passage using gist (area) include (clip_id)
        """,
    ).ignorable(),
    // Once the triggers are there, this catches up with what those copies have saved meanwhile.
    db.step(
      "keep_held_passage",
      """
        create function add_held_passages() returns trigger language plpgsql set jit = off as $$
          begin
            insert into held_passage
            select clip_id, start_at, passage_area(gap_at, start_at, end_at)
            from new_holding, passages_of(origin_clip_id, track, still_held);
            return null;
          end $$;
        create trigger add_held_passages after insert on holding referencing new table as new_holding
          for each statement execute function add_held_passages();
        create function update_held_passages() returns trigger language plpgsql
          set jit = off set enable_seqscan = off as $$
          declare gone record;
          begin
            for gone in
              select clip_id, array_agg(start_at) as starts from (
                select clip_id, passage.* from old_holding, passages_of(origin_clip_id, track, still_held) passage
                except
                select clip_id, passage.* from new_holding, passages_of(origin_clip_id, track, still_held) passage
                ) changed group by clip_id
            loop
              delete from held_passage where clip_id = gone.clip_id and start_at = any(gone.starts);
            end loop;
            insert into held_passage
            select clip_id, start_at, passage_area(gap_at, start_at, end_at) from (
              select clip_id, passage.* from new_holding, passages_of(origin_clip_id, track, still_held) passage
              except
              select clip_id, passage.* from old_holding, passages_of(origin_clip_id, track, still_held) passage
              ) changed;
            return null;
          end $$;
        create trigger update_held_passages after update on holding
          referencing old table as old_holding new table as new_holding
          for each statement execute function update_held_passages();
        set local jit = off;
        delete from held_passage where clip_id = any(array(
          select clip_id from removal where id in (
            select id from removal except select id from removal_before_fill)));
        insert into held_passage
        select clip_id, start_at, passage_area(gap_at, start_at, end_at)
        from holding, passages_of(origin_clip_id, track, still_held)
        where clip_id = any(array(
          select id from clip
          where (select start_at from held_passage where clip_id = clip.id order by start_at limit 1) is null));
        drop table removal_before_fill
        """,
    ).ignorable(),
    db.step(
      "create_open_withdrawal",
      """
        create table open_withdrawal (id bigint primary key, area box not null);
        create function open_withdrawal() returns trigger language plpgsql as $$
          begin
            insert into open_withdrawal
            values (new.id, withdrawal_area(new.clip_id, new.track, new.start_ms, new.end_ms));
            return null;
          end $$;
        create trigger open_withdrawal after insert on withdrawal
          for each row execute function open_withdrawal()
        """,
    ).ignorable(),
    db.step(
      "fill_open_withdrawal",
      """
        set local jit = off;
        set local enable_seqscan = off;
        insert into open_withdrawal
        select id, reach from withdrawal, withdrawal_area(clip_id, track, start_ms, end_ms) reach
        where (select clip_id from held_passage where area && reach limit 1) is not null
        on conflict do nothing
        """,
    ).ignorable(),
  ]
}

// ## Keeping statements fast
// Postgres plans by statistics, which are always of the past, and one request can make them wrong
// by thousands of times. It may then scan a whole table for each of a clip's runs. So a statement
// that looks up many rows does each in a subquery of its own, which every index that Postgres might
// choose has to suit. test/plans.py checks that this works.
//
// Postgres merges a plain subquery into the statement around it, but never one that ends with
// `offset 0`. That changes no answer, and these two constants name the reasons for wanting it.

// Ends a lateral subquery that has to be looked up for each row. Once it was merged, it would be an
// ordinary join, which Postgres might do by reading the whole table.
pub const row_by_row: Sql = "offset 0"

// Ends a subquery that has costly columns. Once it was merged, each would be worked out again
// wherever it's used.
pub const computed_once: Sql = "offset 0"

// Leaves Postgres only its indexes, for the rest of the transaction.
//
// It also stops Postgres compiling a statement that it expects to be costly, which can take most of
// a second. It expects that of any with several lateral joins, however little there is to read.
pub fn use_indexes(edit tx: Tx) {
  _ = tx.one<Text>("""
    select set_config('enable_seqscan', 'off', true) || set_config('enable_bitmapscan', 'off', true)
      || set_config('jit', 'off', true)
    """)
}
