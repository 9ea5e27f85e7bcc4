# What the scripts here share. It has no #! line, so it isn't run as one of them.
import os
import resource
import subprocess
from pathlib import Path

PROGRAM = os.environ["PROGRAM"]
DOODLE_FOLDER = Path(__file__).resolve().parent.parent / "doodles"
DOODLES = sorted(path.stem for path in DOODLE_FOLDER.iterdir())

# The exit codes of a `route` that may rightly find none.
ROUTE_OR_NONE = (0, 1)


def run(*arguments, exit_codes=(0,), timeout=None):
    """Runs the program, and returns its `returncode`, `stdout`, `stderr` and `seconds`.

    The seconds are processor time, which other programs on the machine hardly change.
    """
    before = sum(resource.getrusage(resource.RUSAGE_CHILDREN)[:2])
    done = subprocess.run([PROGRAM, *map(str, arguments)], capture_output=True, timeout=timeout)
    done.seconds = sum(resource.getrusage(resource.RUSAGE_CHILDREN)[:2]) - before

    # Text mode would hide a change of line ends.
    done.stdout, done.stderr = done.stdout.decode(), done.stderr.decode()
    assert done.returncode in exit_codes, (arguments, done.returncode, done.stderr)
    return done


def route(doodle, town, km, *options, exit_codes=(0,), timeout=None):
    """Runs `route` on the sample doodle with this name."""
    arguments = ["route", DOODLE_FOLDER / f"{doodle}.txt", town, "--km", km, *options]
    return run(*arguments, exit_codes=exit_codes, timeout=timeout)


def save_town(file, *options):
    """Saves a made-up town, and returns its lines of streets."""
    text = run("town", *options).stdout
    Path(file).write_text(text)
    return text.splitlines()[1:]


def save_grid(file, side, block):
    """Saves a town whose blocks are all the same square, and returns its lines of streets."""
    stops = range(0, side, block)
    streets = [f"Street {y}: " + " ".join(f"{x},{y}" for x in stops) for y in stops]
    streets += [f"Avenue {x}: " + " ".join(f"{x},{y}" for y in stops) for x in stops]
    Path(file).write_text("\n".join([f"town {side} {side} 10", *streets]))
    return streets
