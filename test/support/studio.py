"""What machines and an editor do to shot 1, in scripts that race them."""
import random
import time


def render_until_done(service, max_frames, draw, most_renders):
    """Starts renders of up to `max_frames()` frames, until no job is left. Each is passed to
    `draw(service, render)`, and the numbers that it returns are added up."""
    total = 0
    for _ in range(most_renders):
        status, render = service.send("/renders", {"max_frames": max_frames()})
        if status != 201:
            assert render.get("code") == "no_job", render
            return total
        total += draw(service, render)
    raise AssertionError("the queue never emptied")


def split_and_join(service, shot, pause=0):
    """Splits the shot at random, and returns it as it is once it has been joined again."""
    cut = {"revision": shot["revision"], "at": random.randint(2, shot["frame_count"]), "name": "015"}
    halves = service.call("/shots/1/split", cut)
    time.sleep(pause)
    following = {key: halves["tail"][key] for key in ("id", "revision")}
    return service.call("/shots/1/join", {"revision": halves["head"]["revision"], "next": following})
