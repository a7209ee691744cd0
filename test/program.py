"""Runs the built program, $PROGRAM, for the scripts beside this file."""

import os
import subprocess


def run(document, *arguments, seconds=120):
    """Returns the lines that it prints. It has to succeed within that time."""
    return subprocess.run(
        [os.environ["PROGRAM"], *arguments],
        input=document, encoding="utf-8", stdout=subprocess.PIPE, check=True, timeout=seconds,
    ).stdout.splitlines()
