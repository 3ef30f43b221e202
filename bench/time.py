"""Times builds of centerline on a folder of scans, and checks that their answers are the same.

    stet build bench/batch.stet -o tmp/batch && tmp/batch tmp/scans
    python3 bench/time.py tmp/scans tmp/old tmp/main

The builds take turns on each scan, and each time is the median of ROUNDS runs (5 by default).
"""
import os
import subprocess
import sys
import tempfile
import time
import zlib
from collections import defaultdict
from pathlib import Path
from statistics import median


def run(program, scan, lines):
    """Returns the seconds that one run took, and a checksum of its lines and warnings."""
    start = time.perf_counter()
    done = subprocess.run([program, "thin", scan, lines], stderr=subprocess.PIPE, check=True)
    seconds = time.perf_counter() - start
    answer = zlib.crc32(lines.read_bytes(), zlib.crc32(done.stderr))
    lines.unlink()
    return seconds, answer


folder, *programs = sys.argv[1:]
times = {program: defaultdict(list) for program in programs}
with tempfile.TemporaryDirectory(dir=Path(folder).parent) as scratch:
    for scan in sorted(Path(folder).glob("*.pbm")):
        runs = defaultdict(list)
        for program in programs * int(os.environ.get("ROUNDS", 5)):
            runs[program].append(run(program, scan, Path(scratch, "lines.pbm")))
        if len({answer for each in runs.values() for _, answer in each}) > 1:
            sys.exit(f"the answers differ on {scan}")
        kind = "-".join(scan.stem.split("-")[:2])
        for program in programs:
            times[program][kind].append(1000 * median(seconds for seconds, _ in runs[program]))

for program, kinds in times.items():
    each = ", ".join(f"{kind} {sum(ms) / len(ms):.2f}" for kind, ms in kinds.items())
    print(f"{program}: {sum(map(sum, kinds.values())):.0f} ms in all ({each})")
