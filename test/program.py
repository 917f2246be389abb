"""Starts the built program, whose path is in PROGRAM. Every script does that through here."""
import os
import subprocess


def start_run(folder, options="", shelf=None, box=None):
    """`options` is split at its spaces. `shelf` and `box` are passed whole."""
    command = [os.environ["PROGRAM"], folder, *options.split()]
    command += ["--shelf", shelf] if shelf else []
    command += ["--box", box] if box else []
    return subprocess.Popen(command, stdout=subprocess.PIPE, stderr=subprocess.PIPE, text=True)


def finish_run(process, timeout=None):
    """Waits for a run, and returns its exit code, the lines that it listed and its messages."""
    with process:
        try:
            output, messages = process.communicate(timeout=timeout)
        finally:
            process.kill()
    return process.returncode, output.splitlines(), messages


def run(folder, options="", shelf=None, box=None):
    """The lines that a run lists. It has to succeed, with no message."""
    code, listing, messages = finish_run(start_run(folder, options, shelf, box))
    assert (code, messages) == (0, ""), (code, messages)
    return listing
