#!/usr/bin/env python3
"""Recuts a crowd shot that has been rendered a frame at a time under 20 cameras. Scheduling its
400,000 renders takes the server several seconds, in the middle of a transaction.

Run it after `stet build`, with psql installed:
    DATA=$(mktemp -d) PORT=8080 PROGRAM=tmp/main kit/bin/with-database slow/crowd_recut.py
"""
import os
import subprocess
import sys
from pathlib import Path

sys.path.append(str(Path(__file__).parent.parent / "test"))
from support.service import running

FRAMES = 20_000
CAMERAS = 20

# The farm would take hours to report these. They're all for earlier versions of the camera.
OLD_RENDERS = f"""
    with recipes as (
      insert into recipe (ingredients)
      select jsonb_set(ingredients, '{{camera,version}}', to_jsonb(version))
      from recipe, generate_series(1, {CAMERAS}) version returning id),
    renders as (
      insert into render
        (sequence_id, shot_name, layer, first_frame, last_frame, recipe_id, state, output)
      select 1, '010', 'beauty', frame, frame, recipes.id, 'finished', 'old'
      from recipes, generate_series(1, {FRAMES}) frame returning *)
    insert into placement select 1, first_frame, last_frame, id, first_frame from renders
"""

with running() as service:
    service.call("/sequences", {"name": "forest"})
    service.call("/sequences/1/shots", {
        "name": "010",
        "frame_count": FRAMES,
        "camera": {"name": "wide", "version": CAMERAS + 1},
        "characters": [{"name": f"extra {number:050}", "version": 1} for number in range(200)],
        "layers": [{"name": "beauty", "seconds_per_frame": 60}],
    })
    service.call("/renders", {"max_frames": 10})
    subprocess.run(["psql", os.environ["DATABASE_URL"], "-qc", OLD_RENDERS], check=True)

    service.call("/renders/1/finish", {"output": "new"})
    service.call("/shots/1/trim", {"revision": 1, "keep": {"first": 2, "last": FRAMES}})
    assert service.call("/sequences/1")["missing_frames"] == FRAMES - 10

    first_camera = {"camera": {"name": "wide", "version": 1}}
    service.call("/shots/1/versions", {"revision": 2, "versions": first_camera})
    assert service.call("/sequences/1")["missing_frames"] == 0

    in_use = service.call("/shots/1/frames")["items"][0]["render_id"]
    service.call(f"/renders/{in_use}/withdraw", {})
    assert service.call("/sequences/1")["missing_frames"] == 1
