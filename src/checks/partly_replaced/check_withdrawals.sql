-- No shot may have a withdrawn frame among its placements. check_footage.sql lets work use only
-- what's placed, so none can be used either. This is checked after each statement, so frames have
-- to be cut out of the placements before they're recorded as withdrawn.

-- A recut inserts all of its placements at once. The subqueries aren't joins, so that stale
-- statistics can't lead to a plan that compares every pair.
create function check_placements_are_not_withdrawn() returns trigger
set jit = off set enable_seqscan = off language plpgsql as $$
begin
  if exists (
    select from changed
    where (select true from withdrawal where render_id = changed.render_id)
    group by render_id
    having range_agg(int4range(render_frame, render_frame + last_frame - first_frame, '[]'))
      && (select frames from withdrawal where render_id = changed.render_id))
  then
    raise integrity_constraint_violation
      using constraint = 'withdrawn_frames_are_in_no_shot', message = 'a withdrawn frame is placed';
  end if;
  return null;
end $$;

create trigger check_inserted_is_not_withdrawn after insert on placement
  referencing new table as changed execute function check_placements_are_not_withdrawn();
create trigger check_updated_is_not_withdrawn after update on placement
  referencing new table as changed execute function check_placements_are_not_withdrawn();

create function check_withdrawal() returns trigger language plpgsql as $$
begin
  if not exists (
    select from render where id = new.render_id and state = 'finished'
      and new.frames <@ int4range(first_frame, last_frame, '[]'))
  then
    raise integrity_constraint_violation
      using constraint = 'withdrawn_frames_were_finished', message = 'those frames were never made';
  end if;

  if new.frames && (
    select range_agg(int4range(render_frame, render_frame + last_frame - first_frame, '[]'))
    from placement where render_id = new.render_id)
  then
    raise integrity_constraint_violation
      using constraint = 'withdrawn_frames_are_in_no_shot', message = 'a withdrawn frame is placed';
  end if;
  return null;
end $$;

create trigger check_withdrawal after insert or update on withdrawal
  for each row execute function check_withdrawal();
