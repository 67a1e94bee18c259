"""Skips a script on a machine that lacks a program that it needs."""
import os
import shutil
import sys
from pathlib import Path


def skip_without(*tools):
    for tool in tools:
        if not shutil.which(tool):
            Path(os.environ["SKIP_FILE"]).write_text(f"{tool} isn't installed")
            sys.exit()
