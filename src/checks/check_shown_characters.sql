-- Replaces the rule in check_footage.sql that footage has everyone on screen. It has to have just
-- those whom its layer shows there, so a change to a layer is checked too.

create trigger check_inserted after insert on layer referencing new table as changed
  execute function check_places_later();
create trigger check_updated after update on layer referencing new table as changed
  execute function check_places_later();

-- Returns the name of a rule that these frames break, or null. Work and placements are grouped
-- together, and not joined, so that stale statistics can't lead to a plan that compares every pair.
-- A recipe is compared once for each different list, and not once for each layer.
create or replace function broken_footage_rule(checked shot, touched int4range) returns text
set jit = off set enable_seqscan = off set plan_cache_mode = force_generic_plan
language plpgsql as $$
declare
  low constant integer := coalesce(lower(touched), 0);
  high constant integer := coalesce(upper(touched) - 1, 2147483646);
begin
  return (
    with ranges as (
      select render_id, render_frame - first_frame as shift, true as is_used,
        int4range(first_frame, last_frame + 1) * touched as frames
      from work
      where shot_id = checked.id and state <> 'queued'
        and first_frame <= high and last_frame >= low
      union all
      select render_id, render_frame - first_frame, false, int4range(first_frame, last_frame + 1)
      from placement
      where shot_id = checked.id and first_frame <= high and last_frame >= low
    ),
    footage as (
      select render_id, shift,
        range_agg(frames) filter (where is_used) as used,
        range_agg(frames) filter (where not is_used) as placed
      from ranges group by render_id, shift
    ),
    by_layer as (
      select render.recipe_id, render.layer, range_agg(used) as used,
        bool_and(placed is not null and (used is null or used <@ placed)) as is_placed,
        bool_and(
          render.sequence_id = checked.sequence_id
          and placed <@ int4range(1, checked.frame_count + 1)
          and lower(placed) + shift >= render.first_frame
          and upper(placed) + shift <= render.last_frame + 1) as is_in_bounds
      from footage, lateral (select * from render where id = footage.render_id limit 1) render
      group by render.recipe_id, render.layer
    ),
    -- These two have at most 200 rows each, so any plan for their join is quick.
    in_use as materialized (
      select layer as name, array_agg(recipe_id) as recipe_ids, array_agg(used) as uses
      from by_layer where used is not null group by layer
    ),
    lists as (
      select shows, array_agg(name) as layer_names,
        array_agg(int4multirange(int4range(first_frame, last_frame + 1))) as layer_frames
      from layer where shot_id = checked.id and name in (select name from in_use) group by shows
    )
    select min(broken) from (
      select case
        when not is_placed then 'footage_is_on_its_own_pictures'
        when not is_in_bounds then 'footage_is_in_bounds'
        end as broken
      from by_layer
      union all
      select broken from lists, lateral (
        with characters as materialized (
          select (version || ' ' || name) collate "C" as label,
            range_agg(int4range(first_frame, last_frame + 1)) as frames
          from appearance
          where shot_id = checked.id and (shows is null or name in (select unnest(shows)))
          group by 1
        ),
        by_recipe as (
          select recipe_id, range_agg(used * frames) as used
          from unnest(layer_names, layer_frames) listed (name, frames) join in_use using (name),
            unnest(recipe_ids, uses) drawn (recipe_id, used)
          where used && frames group by recipe_id
        )
        select case
          when ingredients -> 'camera' is distinct from
            jsonb_build_object('name', checked.camera_name, 'version', checked.camera_version)
            then 'footage_has_the_camera'
          when exists (select from characters where frames && used and not frames @> used)
            or array(select label from characters where frames && used order by 1) <> array(
              select ((drawn ->> 'version') || ' ' || (drawn ->> 'name')) collate "C"
              from jsonb_array_elements(ingredients -> 'characters') drawn order by 1)
            then 'footage_has_the_characters'
          end as broken
        from by_recipe, lateral (select * from recipe where id = by_recipe.recipe_id limit 1) recipe
      ) recipes
    ) rules);
end $$;
