#!/usr/bin/env python3
"""Restores a backup at random, again and again, while a farm starts renders as fast as it can and
more backups are taken. No id may be given twice. Every id that a machine holds has to name the
render that it was given, or none if a restore has lost that."""
import random
from concurrent.futures import ThreadPoolExecutor

from support import backups
from support.service import running
from support.shots import plain_shot
from support.tools import skip_without

dice = random.Random(1)
given = {}  # Every render that was ever started, by its id.


def start_some(service):
    """Returns their ids."""
    with ThreadPoolExecutor(4) as pool:
        count = dice.choice([0, 1, 20])
        renders = list(pool.map(lambda _: service.call("/renders", {"max_frames": 1}), range(count)))
    for render in renders:
        assert render["id"] not in given, f"id {render['id']} was given twice"
        assert 0 < render["id"] < 2**53, render
        given[render["id"]] = render
    return {render["id"] for render in renders}


skip_without(*backups.TOOLS)

with running() as service:
    service.call("/sequences", {"name": "forest"})
    service.call("/sequences/1/shots", plain_shot(1000))
    taken = [(backups.take(), set())]  # Each is with the ids of its renders.

for _ in range(12):
    backup, saved = dice.choice(taken)
    backups.restore(backup)
    with running() as service:
        saved = saved | start_some(service)
        taken.append((backups.take(), saved))
        saved = saved | start_some(service)

        for id, render in given.items():
            if id in saved:
                assert service.call(f"/renders/{id}") == render
            else:
                assert service.send(f"/renders/{id}/finish", {"output": "lost"})[0] == 404
