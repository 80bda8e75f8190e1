"""Runs the built program, $PROGRAM, for the scripts beside this file."""
import os
import shutil
import subprocess


def start(options):
    """Starts a run that's given its standard input a piece at a time, and is ended by `finish`."""
    pipe = subprocess.PIPE
    command = [os.environ["PROGRAM"], *options.split()]
    return subprocess.Popen(command, stdin=pipe, stdout=pipe, stderr=pipe, text=True)


def finish(process, export=None, timeout=None):
    """Returns the run's exit code and what it printed. A run that takes too long is killed."""
    try:
        printed, errors = process.communicate(export, timeout)
    finally:
        process.kill()
    return subprocess.CompletedProcess(process.args, process.returncode, printed, errors)


def run(options, export=None, timeout=None):
    return finish(start(options), export, timeout)


def cpu_seconds(options, out):
    shutil.rmtree(out, ignore_errors=True)
    before = os.times().children_user
    ran = run(f"{options} --out {out}")
    assert ran.returncode == 0, ran
    return os.times().children_user - before


def best_cpu_seconds(rounds, **options_by_folder):
    """Times a run into each folder, in that order.

    The runs take turns, and the best of each counts, so that a busy machine doesn't fail a test.
    """
    runs = options_by_folder.items()
    times = [[cpu_seconds(options, out) for out, options in runs] for _ in range(rounds)]
    return [min(own) for own in zip(*times)]
