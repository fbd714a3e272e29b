#!/usr/bin/env python3
"""Starts a real shell before the first question, in each way and with each kind of command line.

The plan has to stop just if the shell takes a reply, or would on Windows.
"""
import subprocess
import sys
from pathlib import Path

import harness

LINES = [
    "read x", "echo Ready to read", "echo a; read x", "true && read x", "false || read x", "echo a\nread x",
    "(read x)", "{ read x; }", "echo $(read x)", 'echo "`read x`"', 'echo "a $(read x) b"', "echo 'a; read x'",
    'echo "a; read x"', "echo '$(read x)'", "echo $(echo a) read", r"echo a\; read x", "echo a # ; read x",
    "echo a#b; read x", "IFS= read -r x", "2>/dev/null read x", "if read x; then :; fi", "if true; then read x; fi",
    "for a in read pause; do :; done", "for a in 1; do read x; done", "case a in a) read x;; esac", "! read x",
    "command read x", "sh -c 'read x'", "sh -c 'echo read x'", "eval 'read x'", "'read' x", "readlink .",
    "echo ${read}", "echo a > read", "echo pause",
]
WINDOWS_LINES = ["pause", "PAUSE", "@pause", "pause>nul", "echo Don't touch it & pause", "cmd /c pause"]

WAYS = [
    "os.system(LINE)", "os.popen(LINE).read()", "subprocess.call(LINE, shell=True)", "run(args=LINE, shell=True)",
    "subprocess.Popen(LINE, shell=True).wait()", "subprocess.check_output(['/bin/sh', '-c', LINE])",
    "subprocess.getoutput(LINE)", "line = LINE; os.system(line)", "os.system(f'echo {os.getpid()}; ' + LINE)",
    "subprocess.call(['sh', '-c', LINE] if os.getpid() else ['true'])",
    "os.system(LINE if os.getpid() else 'true')", "os.getpid() and os.system(LINE)", "(lambda: os.system(LINE))()",
    "list(os.system(LINE) for _ in 'a')", "[*(os.system(LINE) for _ in 'a')]", "input('first'); os.system(LINE)",
]


def check(statement, reads_on_windows=False):
    script = f"import os, subprocess\nfrom subprocess import run\n{statement}\nprint('got', input('a'))\n"
    report = harness.plan(script, [["machine", "first", "a"], ["m", "1", "2"]])
    replies = "1\n2\n" if "first" in statement else "2\n"
    Path("replies").write_text(replies)
    with open("replies") as file:
        real = subprocess.run([sys.executable, "script.py"], stdin=file, capture_output=True, text=True)
    if "got 2" in real.stdout and not reads_on_windows:
        assert Path("out/m.replies").exists() and Path("out/m.replies").read_text() == replies, (statement, report.stdout)
    else:
        assert report.stdout.startswith("m: stopped after 0 replies: can't follow "), (statement, report.stdout)


for line in LINES + WINDOWS_LINES:
    check(f"os.system({line!r})", line in WINDOWS_LINES)
for way in WAYS:
    for line in ["read x", "echo read x"]:
        check(way.replace("LINE", repr(line)))
