#!/usr/bin/env python3
"""The server sends Postgres nothing while it computes, which a request may do for 10 s. Every kind
of write has to outlast such a pause. It's made by stopping the server as each one gets its lock."""
import os
import signal
import subprocess
import time
from concurrent.futures import ThreadPoolExecutor

from support.service import running
from support.shots import plain_shot
from support.tools import skip_without

skip_without("psql")

PSQL = ["psql", os.environ["DATABASE_URL"], "-qAt"]

# Each is in a sequence of its own.
WRITES = [
    ("/sequences/1/shots", plain_shot(10, name="020")),
    ("/shots/2/split", {"revision": 1, "at": 5, "name": "015"}),
    ("/shots/3/notes", {"revision": 1, "frames": {"first": 1, "last": 1}, "text": "Too dark."}),
    ("/renders", {"shot_id": 4}),
    ("/renders/1/finish", {"output": "r1"}),
    ("/renders/2/withdraw", {}),
    ("/shots/7/shows", {"revision": 1, "layer": "bg", "shows": []}),
]


def wait_until_all_are_blocked():
    query = "select count(*) from pg_stat_activity where datname = current_database() and wait_event_type = 'Lock'"
    for _ in range(100):
        if int(subprocess.check_output(PSQL + ["-c", query])) == len(WRITES):
            return
        time.sleep(0.1)
    raise TimeoutError("the writes didn't wait for their sequences")


with running() as service, ThreadPoolExecutor(len(WRITES)) as pool:
    for number in range(1, len(WRITES) + 1):
        service.call("/sequences", {"name": str(number)})
        service.call(f"/sequences/{number}/shots", plain_shot(10))
    service.call("/renders", {"shot_id": 5})
    service.call("/renders", {"shot_id": 6})
    service.call("/renders/2/finish", {"output": "r2"})

    with subprocess.Popen(PSQL, stdin=subprocess.PIPE, stdout=subprocess.PIPE, text=True) as holder:
        print("begin; select count(*) from (select from sequence for update) locked;", file=holder.stdin, flush=True)
        assert int(holder.stdout.readline()) == len(WRITES)
        replies = [pool.submit(service.call, path, body) for path, body in WRITES]
        wait_until_all_are_blocked()
        service.process.send_signal(signal.SIGSTOP)

    try:
        time.sleep(10)
    finally:
        service.process.send_signal(signal.SIGCONT)
    for reply in replies:
        reply.result()
