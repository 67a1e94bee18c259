"""Starts the built program for a script, and calls it."""
import contextlib
import json
import os
import secrets
import subprocess
import time
import urllib.error
import urllib.request

TOKEN = secrets.token_hex(16)


class Service:
    def __init__(self, port, process):
        self.process = process
        self.url = f"http://127.0.0.1:{port}"

    def send(self, path, body=None):
        request = urllib.request.Request(
            self.url + path,
            None if body is None else json.dumps(body).encode(),
            {"Authorization": f"Bearer {TOKEN}", "Content-Type": "application/json"},
        )
        try:
            with urllib.request.urlopen(request, timeout=60) as reply:
                return reply.status, json.load(reply)
        except urllib.error.HTTPError as refusal:
            return refusal.code, json.load(refusal)

    def call(self, path, body=None):
        status, reply = self.send(path, body)
        assert status in (200, 201), (path, status, reply)
        return reply

    def items(self, path):
        page = self.call(path)
        yield from page["items"]
        while page.get("next"):
            page = self.call(f"{path}?after={page['next']}")
            yield from page["items"]

    def wait_until_ready(self):
        for _ in range(300):
            try:
                return urllib.request.urlopen(self.url + "/healthz", timeout=5).close()
            except OSError:
                time.sleep(0.1)
        raise TimeoutError("the server didn't start")


@contextlib.contextmanager
def running(copy=0):
    port = int(os.environ["PORT"]) + copy
    settings = {**os.environ, "PORT": str(port), "ADMIN_TOKEN": TOKEN}
    process = subprocess.Popen([os.environ["PROGRAM"]], env=settings)
    try:
        service = Service(port, process)
        service.wait_until_ready()
        yield service
    finally:
        process.terminate()
        process.wait()
