"""Runs the built program, for the scripts beside this file."""
import os
import subprocess

DAY_FILES = ["vehicles.csv", "jobs.csv", "travel.csv"]


def run(*arguments):
    """Returns what the program prints. It has to exit with 0."""
    command = [os.environ["PROGRAM"], *arguments]
    return subprocess.run(command, check=True, stdout=subprocess.PIPE, text=True).stdout
