"""Backs up a script's database, and restores it as README.md says."""
import os
import subprocess

URL = os.environ["DATABASE_URL"]
TOOLS = ["psql", "pg_dump", "pg_restore"]


def take():
    return subprocess.check_output(["pg_dump", "-Fc", URL])


def restore(backup):
    """The server has to be stopped. A script may not create a database, so this empties its own."""
    empty = "set client_min_messages = warning; drop schema public cascade; create schema public"
    subprocess.run(["psql", URL, "-qc", empty], check=True)
    subprocess.run(["pg_restore", "--single-transaction", "-d", URL], input=backup, check=True)
    subprocess.run([os.environ["PROGRAM"], "after-restore"], check=True, timeout=60)
