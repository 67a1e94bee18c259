-- Checks, at each commit, the footage of the frames that the transaction has touched.
--
-- This isn't one of db_rules, because renders and recipes aren't keyed by shot. Such a rule would
-- make all sequences take turns to commit, and read a whole shot again for each render.

-- A row lasts only until the commit. It also makes two writers of one shot take turns.
create table unchecked_frames (shot_id bigint primary key, frames int4range not null);

-- Null for both frames means the whole shot.
create function check_later(shot bigint, first_frame integer, last_frame integer) returns void
language sql as $$
  insert into unchecked_frames values (shot, int4range(first_frame, last_frame + 1))
  on conflict (shot_id) do update set frames = range_merge(unchecked_frames.frames, excluded.frames)
$$;

create function check_places_later() returns trigger language plpgsql as $$
begin
  perform check_later(shot_id, min(first_frame), max(last_frame)) from changed group by shot_id;
  return null;
end $$;

-- Queued work has no footage, and a long job's row is rewritten for each render that it yields.
create function check_work_later() returns trigger language plpgsql as $$
begin
  perform check_later(shot_id, min(first_frame), max(last_frame))
  from changed where state <> 'queued' group by shot_id;
  return null;
end $$;

create function check_shot_later() returns trigger language plpgsql as $$
begin
  perform check_later(new.id, null, null);
  return null;
end $$;

create trigger check_inserted after insert on work referencing new table as changed
  execute function check_work_later();
create trigger check_updated after update on work referencing new table as changed
  execute function check_work_later();

create trigger check_inserted after insert on appearance referencing new table as changed
  execute function check_places_later();
create trigger check_updated after update on appearance referencing new table as changed
  execute function check_places_later();
create trigger check_replaced after update on appearance referencing old table as changed
  execute function check_places_later();
create trigger check_deleted after delete on appearance referencing old table as changed
  execute function check_places_later();

create trigger check_inserted after insert on placement referencing new table as changed
  execute function check_places_later();
create trigger check_updated after update on placement referencing new table as changed
  execute function check_places_later();
create trigger check_replaced after update on placement referencing old table as changed
  execute function check_places_later();
create trigger check_deleted after delete on placement referencing old table as changed
  execute function check_places_later();

create trigger check_updated
  after update of sequence_id, frame_count, camera_name, camera_version on shot
  for each row execute function check_shot_later();

-- Returns the name of a rule that these frames break, or null. Work and placements are grouped
-- together, and not joined, so that stale statistics can't lead to a plan that compares every pair.
create function broken_footage_rule(checked shot, touched int4range) returns text
set jit = off set enable_seqscan = off set plan_cache_mode = force_generic_plan
language plpgsql as $$
declare
  low constant integer := coalesce(lower(touched), 0);
  high constant integer := coalesce(upper(touched) - 1, 2147483646);
begin
  return (
    with ranges as (
      select render_id, render_frame - first_frame as shift, true as is_used,
        int4range(first_frame, last_frame + 1) * touched as frames
      from work
      where shot_id = checked.id and state <> 'queued'
        and first_frame <= high and last_frame >= low
      union all
      select render_id, render_frame - first_frame, false, int4range(first_frame, last_frame + 1)
      from placement
      where shot_id = checked.id and first_frame <= high and last_frame >= low
    ),
    footage as (
      select render_id, shift,
        range_agg(frames) filter (where is_used) as used,
        range_agg(frames) filter (where not is_used) as placed
      from ranges group by render_id, shift
    ),
    by_recipe as (
      select render.recipe_id, range_agg(used) as used,
        bool_and(placed is not null and (used is null or used <@ placed)) as is_placed,
        bool_and(
          render.sequence_id = checked.sequence_id
          and placed <@ int4range(1, checked.frame_count + 1)
          and lower(placed) + shift >= render.first_frame
          and upper(placed) + shift <= render.last_frame + 1) as is_in_bounds
      from footage, lateral (select * from render where id = footage.render_id limit 1) render
      group by render.recipe_id
    ),
    characters as materialized (
      select (version || ' ' || name) collate "C" as label,
        range_agg(int4range(first_frame, last_frame + 1)) as frames
      from appearance where shot_id = checked.id group by 1
    )
    select min(case
      when not is_placed then 'footage_is_on_its_own_pictures'
      when not is_in_bounds then 'footage_is_in_bounds'
      when used is null then null
      when ingredients -> 'camera' is distinct from
        jsonb_build_object('name', checked.camera_name, 'version', checked.camera_version)
        then 'footage_has_the_camera'
      when exists (select from characters where frames && used and not frames @> used)
        or array(select label from characters where frames && used order by 1) <> array(
          select ((drawn ->> 'version') || ' ' || (drawn ->> 'name')) collate "C"
          from jsonb_array_elements(ingredients -> 'characters') drawn order by 1)
        then 'footage_has_the_characters'
      end)
    from by_recipe, lateral (select * from recipe where id = by_recipe.recipe_id limit 1) recipe);
end $$;

create function check_footage() returns trigger language plpgsql as $$
declare
  touched int4range;
  broken text;
begin
  delete from unchecked_frames where shot_id = new.shot_id returning frames into touched;
  select broken_footage_rule(shot, touched) into broken from shot where id = new.shot_id;
  if broken is not null then
    raise integrity_constraint_violation
      using constraint = broken, message = format('shot %s breaks %s', new.shot_id, broken);
  end if;
  return null;
end $$;

create constraint trigger check_footage after insert on unchecked_frames
  deferrable initially deferred for each row execute function check_footage();
