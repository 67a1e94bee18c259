-- A trim may take pictures from a note, but nothing may give it more than it was written on, put it
-- on one twice, or move it to another sequence. This is checked after each statement, so a note's
-- old pins have to be deleted first.
--
-- As one of db_rules, which check a note at a time, it made a recut of 10,000 notes ten times as
-- slow.
create function check_pins() returns trigger set jit = off language plpgsql as $$
begin
  if exists (
    select from (
      select *,
        sum(last_frame - first_frame + 1) over (partition by note_id) as pinned_count,
        lag(last_frame) over (partition by note_id, shot_id order by first_frame) as previous_last
      from pin where note_id = any(array(select note_id from changed))
    ) pin, lateral (select * from note where id = pin.note_id limit 1) note
    where pinned_count > note.last_frame - note.first_frame + 1
      or pin.first_frame <= previous_last
      or note.sequence_id <> (select sequence_id from shot where id = pin.shot_id))
  then
    raise integrity_constraint_violation
      using constraint = 'a_note_never_spreads', message = 'a note is on pictures it isn''t about';
  end if;
  return null;
end $$;

create trigger check_inserted after insert on pin referencing new table as changed
  execute function check_pins();
create trigger check_updated after update on pin referencing new table as changed
  execute function check_pins();
