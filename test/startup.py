#!/usr/bin/env python3
"""Postgres's version is read before the migrations run. That mustn't wait for a database that will
never answer, or for a schema that only the migrations would create."""
import os
import subprocess

URL = os.environ["DATABASE_URL"]


def exit_code(option):
    settings = {**os.environ, "DATABASE_URL": URL + ("&" if "?" in URL else "?") + option}
    return subprocess.run([os.environ["PROGRAM"], "after-restore"], env=settings, timeout=60).returncode


assert exit_code("user=nobody") == 2
assert exit_code("dbname=nowhere") == 2
assert exit_code("schema=studio") == 0
assert exit_code("schema=stuido") == 2, "a misspelled schema became a second installation"
