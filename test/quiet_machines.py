#!/usr/bin/env python3
"""Eight machines render through two copies of the server, and half of their renders are canceled
before they're finished. Meanwhile an editor splits and joins the shot. Once a frame is finished, it
has to keep coming from the same file."""
import random
import time
from concurrent.futures import ThreadPoolExecutor

from support.service import running
from support.shots import numbers, plain_shot
from support.studio import render_until_done, split_and_join

FRAMES = 200


def draw(service, render):
    """Returns how many frames were drawn."""
    if render["id"] % 2 == 0:
        service.call(f"/renders/{render['id']}/cancel", {})
    time.sleep(random.uniform(0, 0.1))
    service.call(f"/renders/{render['id']}/finish", {"output": f"r{render['id']}"})
    return len(numbers(render["frames"]))


def run_machine(service):
    return render_until_done(service, lambda: random.randint(1, 4), draw, most_renders=FRAMES + 1)


def finished_files(service, earlier):
    """Returns each finished frame's file, which has to be the one that it had earlier, if any."""
    files = {
        frame: (work["output"], number)
        for work in service.call(f"/shots/1/frames?limit={FRAMES}")["items"] if work["state"] == "finished"
        for frame, number in zip(numbers(work["frames"]), numbers(work["render_frames"]))
    }
    assert earlier.items() <= files.items(), (earlier, files)
    return files


with running() as one, running(copy=1) as other:
    one.call("/sequences", {"name": "forest"})
    shot = one.call("/sequences/1/shots", plain_shot(FRAMES))

    files = {}
    with ThreadPoolExecutor(8) as pool:
        machines = [pool.submit(run_machine, service) for service in [one, other] * 4]
        while not all(machine.done() for machine in machines):
            shot = split_and_join(one, shot)
            files = finished_files(other, files)

    assert sum(machine.result() for machine in machines) > FRAMES, "no frame was drawn twice"
    assert len(finished_files(other, files)) == FRAMES
