#!/usr/bin/env python3
"""Takes the largest shot that the limits allow through every route."""
from support.service import running

FRAMES = 20_000
RANGES = 200
SECONDS = 30 * 24 * 3600
WHOLE = {"first": 1, "last": FRAMES}
NAMES = [str(number).zfill(100) for number in range(RANGES)]

shot = {
    "name": NAMES[0],
    "frame_count": FRAMES,
    "camera": {"name": NAMES[0], "version": 2**63 - 1},
    "characters": [{"name": name, "version": 2**63 - 1, "frames": WHOLE} for name in NAMES],
    "layers": [{"name": name, "seconds_per_frame": SECONDS, "frames": WHOLE} for name in NAMES],
}

with running() as service:
    service.call("/sequences", {"name": NAMES[0]})
    extra_layer = {**shot, "layers": shot["layers"] + [{"name": "extra", "seconds_per_frame": 1}]}
    assert service.send("/sequences/1/shots", extra_layer)[1]["code"] == "over_quota"
    assert service.send("/sequences/1/shots", {**shot, "frame_count": FRAMES + 1})[0] == 400

    service.call("/sequences/1/shots", shot)
    assert service.call("/sequences/1")["machine_hours"] == FRAMES * RANGES * SECONDS // 3600
    for _ in NAMES:
        service.call("/shots/1/notes", {"revision": 1, "frames": WHOLE, "text": "n" * 10_000})
        render = service.call("/renders", {})
        service.call(f"/renders/{render['id']}/finish", {"output": "o" * 1000})

    service.call("/shots/1/split", {"revision": 1, "at": FRAMES // 2, "name": NAMES[1]})
    service.call("/shots/1/join", {"revision": 2, "next": {"id": 2, "revision": 1}})
    service.call("/shots/1/trim", {"revision": 3, "keep": {"first": 2, "last": FRAMES}})
    assert service.call("/sequences/1")["missing_frames"] == 0
    assert len(list(service.items("/shots/1/frames"))) == RANGES
    assert len(list(service.items("/shots/1/notes"))) == RANGES

    service.call("/renders/1/withdraw", {"frames": {"first": 2, "last": FRAMES - 1}})
    assert service.call("/renders/2/withdraw", {})["withdrawn"] == [WHOLE]
    assert service.call("/sequences/1")["missing_frames"] == (FRAMES - 2) + (FRAMES - 1)

    listed = service.call("/shots/1/shows", {"revision": 4, "layer": NAMES[-1], "shows": NAMES[::-1]})
    assert listed["layers"][-1]["shows"] == NAMES
    assert service.call("/sequences/1")["missing_frames"] == (FRAMES - 2) + (FRAMES - 1)
    one_more_range = {"revision": 5, "layer": NAMES[-1], "frames": {"first": 1, "last": 1}}
    assert service.send("/shots/1/shows", one_more_range)[1]["code"] == "over_quota"

    versions = {"characters": {name: 0 for name in NAMES}}
    service.call("/shots/1/versions", {"revision": 5, "versions": versions})
    assert service.call("/sequences/1")["missing_frames"] == (FRAMES - 1) * RANGES
    assert len(list(service.items("/jobs"))) == RANGES

    quiet = [service.call("/renders", {})["id"] for _ in NAMES]
    for id in quiet:
        service.call(f"/renders/{id}/cancel", {})
    tail = service.call("/shots/1/split", {"revision": 6, "at": FRAMES // 2, "name": NAMES[1]})["tail"]
    service.call("/shots/1/join", {"revision": 7, "next": {"id": tail["id"], "revision": 1}})
    assert service.call("/sequences/1")["missing_frames"] == (FRAMES - 1) * RANGES
    for id in quiet:
        service.call(f"/renders/{id}/finish", {"output": "o" * 1000})
    assert service.call("/sequences/1")["missing_frames"] == 0

    service.call(f"/renders/{quiet[0]}/withdraw", {})
    bad = service.call("/renders", {})["id"]
    service.call(f"/renders/{bad}/cancel", {})
    service.call(f"/renders/{bad}/withdraw", {"frames": {"first": 2, "last": FRAMES - 2}})
    service.call(f"/renders/{bad}/finish", {"output": "o" * 1000})
    assert service.call("/sequences/1")["missing_frames"] == FRAMES - 3

    last = {**shot, "name": "last", "frame_count": 1, "characters": [], "layers": extra_layer["layers"][-1:]}
    following = {"id": service.call("/sequences/1/shots", last)["id"], "revision": 1}
    assert service.send("/shots/1/join", {"revision": 8, "next": following})[1]["code"] == "over_quota"
