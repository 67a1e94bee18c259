#!/usr/bin/env python3
"""Eight machines render through two copies of the server, while an editor splits and joins the
shot and changes its lists, and a supervisor withdraws some of their frames. Every frame has to be
drawn once, and again for each withdrawal, and end up in its own place."""
import random
from concurrent.futures import ThreadPoolExecutor

from support.service import running
from support.shots import numbers, plain_shot
from support.studio import render_until_done, split_and_join

FRAMES = 240
LAYERS = ["beauty", "shadow"]
BAD_FILES = set()


def draw(service, render):
    """Returns how many frames were drawn and not withdrawn."""
    frames = numbers(render["frames"])
    service.call(f"/renders/{render['id']}/finish", {"output": f"r{render['id']}"})
    if render["id"] % 4 != 0:
        return len(frames)

    bad = random.choice(frames)
    service.call(f"/renders/{render['id']}/withdraw", {"frames": {"first": bad, "last": bad}})
    BAD_FILES.add((render["id"], bad))
    return len(frames) - 1


def run_machine(service):
    return render_until_done(service, lambda: 3, draw, most_renders=2 * FRAMES * len(LAYERS))


def change_a_list(service, shot):
    """Lists the extra who's on screen anyway, or goes back to everyone, so no frame is spoiled."""
    extra = random.choice(shot["characters"])
    change = random.choice([{"shows": [extra["name"]], "frames": extra["frames"]}, {}])
    return service.call("/shots/1/shows", {"revision": shot["revision"], "layer": random.choice(LAYERS), **change})


with running() as one, running(copy=1) as other:
    one.call("/sequences", {"name": "forest"})

    # A different extra is on screen every four frames, which shows where each render belongs.
    extras = [
        {"name": f"extra {at // 4}", "version": 1, "frames": {"first": at + 1, "last": at + 4}}
        for at in range(0, FRAMES, 4)
    ]
    layers = [{"name": name, "seconds_per_frame": 60} for name in LAYERS]
    shot = one.call("/sequences/1/shots", plain_shot(FRAMES, characters=extras, layers=layers))

    with ThreadPoolExecutor(8) as pool:
        machines = [pool.submit(run_machine, service) for service in [one, other] * 4]
        while not all(machine.done() for machine in machines):
            shot = change_a_list(other, split_and_join(one, shot, pause=0.01))
    assert sum(machine.result() for machine in machines) == FRAMES * len(LAYERS)

    finished = []
    for work in other.items("/shots/1/frames"):
        assert work["state"] == "finished", work
        assert BAD_FILES.isdisjoint((work["render_id"], number) for number in numbers(work["render_frames"])), work
        [extra] = other.call(f"/renders/{work['render_id']}")["ingredients"]["characters"]
        for frame in numbers(work["frames"]):
            assert extra["name"] == f"extra {(frame - 1) // 4}", (work, extra)
            finished.append((work["layer"], frame))
    assert finished == [(layer, frame) for layer in LAYERS for frame in range(1, FRAMES + 1)]
    assert other.call("/sequences/1")["machine_hours"] == 0
