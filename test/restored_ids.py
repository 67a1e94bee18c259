#!/usr/bin/env python3
"""A render that a restore has lost can't be finished, and one that's in the backup still can."""
from support import backups
from support.service import running
from support.shots import plain_shot
from support.tools import skip_without


def sources(service, shot_id):
    return [(work["state"], work.get("render_id")) for work in service.items(f"/shots/{shot_id}/frames")]


skip_without(*backups.TOOLS)

with running() as service:
    service.call("/sequences", {"name": "forest"})
    for name in ["010", "020"]:
        service.call("/sequences/1/shots", plain_shot(100, name=name))
    first_backup = backups.take()
    assert service.call("/renders", {"max_frames": 10})["id"] == 1

backups.restore(first_backup)
with running() as service:
    b = service.call("/renders", {"shot_id": 2})["id"]
    assert service.send("/renders/1/finish", {"output": "a"})[0] == 404, "A finished B's render"
    assert service.send("/renders/1/cancel", {})[0] == 404
    assert sources(service, 2) == [("rendering", b)]
    service.call(f"/renders/{b}/finish", {"output": "b"})
    forest = service.call("/sequences/1")
    assert (forest["missing_frames"], forest["machine_hours"]) == (100, 10)

backups.restore(first_backup)
with running() as service:
    c = service.call("/renders", {"shot_id": 1})["id"]
    assert c not in (1, b)
    second_backup = backups.take()

backups.restore(second_backup)
with running() as service:
    service.call(f"/renders/{c}/finish", {"output": "c"})
    assert sources(service, 1) == [("finished", c)]
