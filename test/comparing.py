"""The ways of comparing plans with real runs that several of the scripts beside this one use."""
import concurrent.futures
import contextlib
import io
import re
import traceback
from pathlib import Path
from typing import NamedTuple

import harness


def failing_line(error):
    """For code that was compiled under the name "script"."""
    return [frame.lineno for frame in traceback.extract_tb(error.__traceback__) if frame.filename == "script"][-1]


def failure(script, reply):
    """How the script fails, in the plan's words, or None."""
    try:
        with contextlib.redirect_stdout(io.StringIO()), contextlib.redirect_stderr(io.StringIO()):
            exec(compile(script, "script", "exec"), {"input": lambda _: reply, "__name__": "__main__"})
    except (Exception, SystemExit) as error:
        name = type(error).__name__.replace("InvalidOperation", "decimal.InvalidOperation")
        message = re.sub(r"not enough values to unpack \((expected \d+), (got \d+)\)", r"\1 values to unpack, \2", str(error))
        return f"the script fails on line {failing_line(error)} ({name}: {message})".replace("\n", "\ufffd")


def expect_agreement(script, cases, may_stop=()):
    """The script's first reply picks a case by its position, and sets `agrees` if that goes as it did under Python."""
    rows = [["case", "agrees"], *([at, "y"] for at in range(len(cases)))]
    lines = harness.summaries(harness.plan(script + "if agrees: input('agrees')\n", rows))

    def is_right(at, case):
        if lines[at] == f"{at}: ready: 2 replies":
            return Path(f"out/{at}.replies").read_text() == f"{at}\ny\n"
        return case in may_stop and Path(f"out/{at}.partial").exists()

    wrong = [case for at, case in enumerate(cases) if not is_right(at, case)]
    assert not wrong, "\n".join([*wrong, f"{len(wrong)} of {len(cases)} differ"])


def with_uses(start, uses, is_chained=False):
    """The variable `use` picks one of the uses, so that one run of the tool covers them all. | is between the lines.

    Unless they're chained by `elif`, the tool maps each use with what the earlier ones may have changed.
    """
    branches = [f"{'el' * (is_chained and at > 0)}if use == '{at}':|  " + use.replace("|", "|  ") for at, use in enumerate(uses)]
    return "|".join([start, *branches, ""]).replace("|", "\n")


class Trial(NamedTuple):
    """One answer, for one use."""
    title: str
    summary: str
    is_shown: bool  # whether the source shows enough of the use for a plan to see that it works
    works: bool
    always_works: bool  # for every answer


def works(code, replies):
    try:
        exec(code, {"input": lambda _: replies.pop(0), "print": lambda *_: None, "__file__": "script.py"})
    except Exception:
        return False
    return True


def try_uses(prelude, cases, answers, is_chained=False):
    """Plans and really runs each use on each answer. A case has a start, the uses that are shown, and the others."""
    def trials_of(number, start, shown, others):
        uses = shown + others
        script = prelude + with_uses(start, uses, is_chained)
        rows = [[f"m{at}-{place}", at, answer or "<enter>"] for at in range(len(uses)) for place, answer in enumerate(answers)]
        report = harness.plan(script, [["machine", "use", "a"], *rows], folder=f"batch{number}")
        assert not report.stderr and len(harness.summaries(report)) == len(rows), f"{start}\n{report.stderr}"

        code, summaries, found = compile(script, "script", "exec"), iter(harness.summaries(report)), []
        for at, use in enumerate(uses):
            good = [works(code, [str(at), answer]) for answer in answers]
            found += [Trial(f"{start}  ->  {use}  on {answer!r}", next(summaries), use in shown, is_good, all(good))
                      for answer, is_good in zip(answers, good)]
        return found

    with concurrent.futures.ThreadPoolExecutor(4) as pool:
        return [each for found in pool.map(trials_of, range(len(cases)), *zip(*cases)) for each in found]


def expect_right(trials, must_be_ready):
    """An answer that fails is never ready. One that works has to be, if its trial passes `must_be_ready`."""
    def is_right(trial):
        return trial.summary.endswith("ready: 2 replies") == trial.works or trial.works and not must_be_ready(trial)

    wrong = [f"{each.title}\n  {each.summary}" for each in trials if not is_right(each)]
    assert not wrong, "\n".join([*wrong, f"{len(wrong)} of {len(trials)} differ"])
