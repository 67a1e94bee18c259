"""Builds the shots that scripts add, and reads their ranges."""


def plain_shot(frame_count, **changes):
    """Shot 010, with one layer and nobody in it, unless `changes` has other fields for it."""
    return {
        "name": "010",
        "frame_count": frame_count,
        "camera": {"name": "wide", "version": 1},
        "layers": [{"name": "bg", "seconds_per_frame": 360}],
        **changes,
    }


def numbers(span):
    return range(span["first"], span["last"] + 1)
