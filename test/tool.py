"""Runs the built program, $PROGRAM, for the scripts in this folder."""
import os
import subprocess


def run(design, *options, timeout=None):
    """Returns the exit code, the output and the complaints. The timeout is in seconds."""
    done = subprocess.run([os.environ["PROGRAM"], *options, "-"], input=design, capture_output=True,
                          text=True, timeout=timeout)
    return done.returncode, done.stdout, done.stderr


def output(design, *options, timeout=None):
    """What it prints for a design in which every circuit has to be routed."""
    code, printed, complaints = run(design, *options, timeout=timeout)
    assert code == 0, complaints
    return printed
