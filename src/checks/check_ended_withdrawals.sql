-- Replaces the check_withdrawal of check_withdrawals.sql, which refused a canceled render.

create or replace function check_withdrawal() returns trigger language plpgsql as $$
begin
  if not exists (
    select from render where id = new.render_id and state in ('finished', 'canceled')
      and new.frames <@ int4range(first_frame, last_frame, '[]'))
  then
    raise integrity_constraint_violation
      using constraint = 'withdrawn_frames_have_ended', message = 'no ended render has those frames';
  end if;

  if new.frames && (
    select range_agg(int4range(render_frame, render_frame + last_frame - first_frame, '[]'))
    from placement where render_id = new.render_id)
  then
    raise integrity_constraint_violation
      using constraint = 'withdrawn_frames_are_in_no_shot', message = 'a withdrawn frame is placed';
  end if;
  return null;
end $$;
