"""Starts the built tool for the scripts beside this one, which each run in an empty folder of their own."""
import csv
import os
import subprocess
from pathlib import Path


def tool(*arguments):
    """Unless some input is wrong, the tool exits with 0 or 1."""
    result = subprocess.run([os.environ["PROGRAM"], *arguments], capture_output=True, text=True)
    assert result.returncode in (0, 1), result.stderr
    return result


def tree(script, *options):
    Path("script.py").write_text(script, encoding="utf-8")
    return tool(*options, "tree", "script.py")


def plan(script, rows, *options, folder="."):
    """The rows begin with the headings. The plans go in out/, and batches that run at once each need their own folder."""
    folder = Path(folder)
    folder.mkdir(exist_ok=True)
    (folder / "script.py").write_text(script, encoding="utf-8")
    with open(folder / "answers.csv", "w", newline="", encoding="utf-8") as file:
        csv.writer(file).writerows(rows)
    return tool(*options, "plan", folder / "script.py", folder / "answers.csv", folder / "out")


def summaries(result):
    """The line about each machine."""
    return result.stdout.splitlines()[:-1]
