#!/usr/bin/env python3
"""Gives each layer of the largest shot its own list of 199 characters, who enter one by one, and
then renders and recuts it. It takes a few minutes.

Run it after `stet build`:
    DATA=$(mktemp -d) PORT=8080 PROGRAM=tmp/main kit/bin/with-database slow/longest_lists.py
"""
import sys
from pathlib import Path

sys.path.append(str(Path(__file__).parent.parent / "test"))
from support.service import running

FRAMES = 20_000
NAMES = [str(number).zfill(100) for number in range(200)]
ENTRANCES = range(1, FRAMES, 100)


def all_but(left_out):
    return [name for name in NAMES if name != left_out]


with running() as service:
    service.call("/sequences", {"name": "forest"})
    shot = service.call("/sequences/1/shots", {
        "name": "010",
        "frame_count": FRAMES,
        "camera": {"name": "wide", "version": 1},
        "characters": [
            {"name": name, "version": 1, "frames": {"first": first, "last": FRAMES}}
            for name, first in zip(NAMES, ENTRANCES)
        ],
        "layers": [{"name": name, "seconds_per_frame": 60, "shows": []} for name in NAMES],
    })

    for _ in NAMES:
        render = service.call("/renders", {})
        assert render["frames"] == {"first": 1, "last": FRAMES}
        service.call(f"/renders/{render['id']}/finish", {"output": "empty"})

    for name in NAMES:
        shot = service.call("/shots/1/shows", {"revision": shot["revision"], "layer": name, "shows": all_but(name)})
    assert [layer["shows"] for layer in shot["layers"]] == [all_but(name) for name in NAMES]

    # Only the first layer is still empty anywhere, until the second character enters.
    assert service.call("/sequences/1")["missing_frames"] == FRAMES * len(NAMES) - 100
    render = service.call("/renders", {"layer": NAMES[1]})
    assert render["frames"] == {"first": 1, "last": 200}

    one_more_range = {"revision": shot["revision"], "layer": NAMES[0], "frames": {"first": 1, "last": 1}}
    assert service.send("/shots/1/shows", one_more_range)[1]["code"] == "over_quota"

    halves = service.call("/shots/1/split", {"revision": shot["revision"], "at": 151, "name": "015"})
    joined = service.call("/shots/1/join", {"revision": halves["head"]["revision"], "next": {"id": 2, "revision": 1}})
    assert joined["layers"] == shot["layers"]
    assert service.call(f"/renders/{render['id']}/finish", {"output": "fox"})["used_in"] == render["used_in"]
