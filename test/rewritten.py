#!/usr/bin/env python3
"""Copies one large scan over another while the built program is paused. A run must give the result
for one of the two, or else be refused as busy, with no output."""
import os
import signal
import subprocess
import time
from pathlib import Path


def scan_inked_in(column):
    return b"P4\n10000 14000\n" + (bytes([128 >> column]) + bytes(1249)) * 14000


FIRST, SECOND = scan_inked_in(0), scan_inked_in(4)

# Each way to give a file as the scan, and what's in the file before the image.
WAYS = {
    "exec {} scan out": b"",
    "exec {} - out < scan": b"",
    "exec {} - out <> scan": b"",
    "exec {} /dev/stdin out <> scan": b"",
    "exec {} /dev/fd/3 out 3< scan": b"",
    "exec < scan; read label; exec {} - out": b"a label, which the caller reads first\n",
}


def start(command, way):
    Path("out").unlink(missing_ok=True)
    line = way.format(f'"$PROGRAM" {command}')
    return subprocess.Popen(line, shell=True, stderr=subprocess.PIPE)


def result_for(command, scan):
    Path("scan").write_bytes(scan)
    run = start(command, "exec {} scan out")
    assert run.communicate(timeout=60)[1] == b"" and run.returncode == 0
    return Path("out").read_bytes()


def is_refused(command, way, delay, results):
    """Rewrites the scan this many seconds into a run."""
    Path("scan").write_bytes(WAYS[way] + FIRST)
    time.sleep(0.02)  # A rewrite within one tick of the disk's clock can be missed.
    run = start(command, way)
    time.sleep(delay)
    os.kill(run.pid, signal.SIGSTOP)
    os.waitid(os.P_PID, run.pid, os.WSTOPPED | os.WEXITED | os.WNOWAIT)
    with open("scan", "r+b") as scan:
        scan.write(WAYS[way] + SECOND)
    os.kill(run.pid, signal.SIGCONT)

    message = run.communicate(timeout=60)[1]
    what = f"{way.format(command)}, paused after {delay:.4f} s, exited with {run.returncode}: {message}"
    if run.returncode == 0:
        assert Path("out").read_bytes() in results, f"two scans were mixed: {what}"
        return False
    assert run.returncode == 2 and message.endswith(b"it's busy\n"), what
    assert not Path("out").exists(), what
    return True


for command in ["thin", "trace --dpi 300"]:
    results = [result_for(command, scan) for scan in [FIRST, SECOND]]
    for way in WAYS:
        # When a run is reading depends on the machine, so this pauses it later until it's caught.
        delays = [0.001 * 1.3**step for step in range(24)] * 10
        assert any(is_refused(command, way, delay, results) for delay in delays), (command, way)
