#!/usr/bin/env python3
"""Eight machines render through two copies of the server, and half of their renders are canceled
before they're finished. Meanwhile an editor splits and joins the shot. Once a frame is finished, it
has to keep coming from the same file."""
import random
import time
from concurrent.futures import ThreadPoolExecutor

from support.service import running

FRAMES = 200


def numbers(span):
    return range(span["first"], span["last"] + 1)


def render_until_done(service):
    """Returns how many frames were drawn."""
    drawn = 0
    for _ in range(FRAMES + 1):
        status, render = service.send("/renders", {"max_frames": random.randint(1, 4)})
        if status != 201:
            assert render.get("code") == "no_job", render
            return drawn
        if render["id"] % 2 == 0:
            service.call(f"/renders/{render['id']}/cancel", {})
        time.sleep(random.uniform(0, 0.1))
        service.call(f"/renders/{render['id']}/finish", {"output": f"r{render['id']}"})
        drawn += len(numbers(render["frames"]))
    raise AssertionError("the queue never emptied")


def split_and_join(service, shot):
    cut = {"revision": shot["revision"], "at": random.randint(2, FRAMES), "name": "015"}
    halves = service.call("/shots/1/split", cut)
    following = {key: halves["tail"][key] for key in ("id", "revision")}
    return service.call("/shots/1/join", {"revision": halves["head"]["revision"], "next": following})


def finished_files(service, earlier):
    """Returns each finished frame's file, which has to be the one that it had earlier, if any."""
    files = {
        frame: (work["output"], number)
        for work in service.call(f"/shots/1/frames?limit={FRAMES}")["items"] if work["state"] == "finished"
        for frame, number in zip(numbers(work["frames"]), numbers(work["render_frames"]))
    }
    assert earlier.items() <= files.items(), (earlier, files)
    return files


with running() as one, running(copy=1) as other:
    one.call("/sequences", {"name": "forest"})
    shot = one.call("/sequences/1/shots", {
        "name": "010",
        "frame_count": FRAMES,
        "camera": {"name": "wide", "version": 1},
        "characters": [],
        "layers": [{"name": "bg", "seconds_per_frame": 60}],
    })

    files = {}
    with ThreadPoolExecutor(8) as pool:
        machines = [pool.submit(render_until_done, service) for service in [one, other] * 4]
        while not all(machine.done() for machine in machines):
            shot = split_and_join(one, shot)
            files = finished_files(other, files)

    assert sum(machine.result() for machine in machines) > FRAMES, "no frame was drawn twice"
    assert len(finished_files(other, files)) == FRAMES
