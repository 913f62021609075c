"""Runs the built program, for the scripts beside this file."""
import os
import subprocess


def run(*arguments, text=None, exit_code=0, message=None, seconds=30):
    """Returns what the program prints, given `text` as its input.

    It has to finish in time, with this exit code, and with nothing on standard error but `message`.
    """
    command = [os.environ["PROGRAM"], *arguments]
    done = subprocess.run(command, input=text, capture_output=True, text=True, timeout=seconds)
    expected = (exit_code, f"cropgen: {message}\n" if message else "")
    assert (done.returncode, done.stderr) == expected, (done.returncode, done.stderr)
    return done.stdout
