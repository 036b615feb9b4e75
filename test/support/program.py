"""Runs the built program."""
import os
import subprocess


def run(*arguments):
    return subprocess.run([os.environ["PROGRAM"], *arguments], capture_output=True, text=True)
