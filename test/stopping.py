#!/usr/bin/env python3
"""Tests that a signal reaches each command that the build is running, and nothing else."""
import itertools
import json
import os
import pty
import signal
import subprocess
import tempfile
from concurrent.futures import ThreadPoolExecutor

from stand_ins import STOPS, install_make, play_shell, read_until

PROGRAM = os.environ["PROGRAM"]

install_make()
os.symlink("make", "make) S 1 (")


def project(*lines):
    folder = tempfile.mkdtemp(dir=".")
    os.mkdir(f"{folder}/linux")
    stages = [{"name": f"s{at}", "inputs": ["linux"], "run": line} for at, line in enumerate(lines)]
    with open(f"{folder}/stages.json", "w") as file:
        json.dump({"stages": stages}, file)
    return folder


def start(folder, command):
    return subprocess.Popen(
        command, cwd=folder, text=True, start_new_session=True,
        stdin=subprocess.PIPE, stdout=subprocess.PIPE, stderr=subprocess.STDOUT,
    )


def stop_when_ready(watcher, stop):
    """Returns what's printed from then on, until the last process has gone."""
    assert "ready\n" in watcher.stdout
    watcher.send_signal(stop)
    assert watcher.wait(timeout=30) == 4
    watcher.stdin.close()
    return watcher.stdout.read().splitlines()


def try_line(line, stop, is_by_stage):
    command = [PROGRAM, "stages.json"] + ([] if is_by_stage else ["sh", "-c", line])
    lines = stop_when_ready(start(project(line), command), stop)
    assert lines.count(f"got {stop.value}") == 1 and "cleaned up" in lines, (line, stop, lines)
    assert lines[-2] == "verdict: clean", (line, stop, lines)


LINES = [
    "make -C linux",
    "cd linux && make | tee ../log",
    "(sh -c 'make; true'; true)",
    "version=$(make)",
    "make & wait",
    "(make &) | cat",
    "setsid -w make",
    "trap 'exit 1' TERM HUP INT QUIT; make",
    "'make) S 1 ('",
]
with ThreadPoolExecutor(4) as pool:
    cases = itertools.product([f"ulimit -c 0; {line}; false" for line in LINES], STOPS, [True, False])
    list(pool.map(lambda case: try_line(*case), cases))

# Commands that are started just as the signal comes are stopped too.
for _ in range(5):
    line = "echo ready; for n in $(seq 500); do (sleep 10 && echo still building) & done; wait"
    assert "still building" not in stop_when_ready(start(project(line), [PROGRAM, "stages.json"]), signal.SIGTERM)


def bystander(name):
    """A line that leaves a process in the program's own group, until the test closes its input."""
    return f"exec 3<&0; (cat <&3 && echo {name} is unharmed) &"


folder = project(bystander("an earlier stage"), f"setsid sh -c '{bystander('a server')}'; make; false")
caller = ["sh", "-c", f'({bystander("a neighbor")}); {bystander("a child")} exec "$PROGRAM" stages.json']
lines = stop_when_ready(start(folder, caller), signal.SIGTERM)
assert "got 15" in lines and sum(line.endswith("is unharmed") for line in lines) == 4, lines

# A command that ignores the signal doesn't hold back the report for good.
folder = project("(trap '' TERM; echo ready; cat); true")
lines = stop_when_ready(start(folder, [PROGRAM, "stages.json"]), signal.SIGTERM)
assert lines[-2:] == ["verdict: clean", "repeat: s0"], lines

# A build that waits for an orphan to go isn't left waiting.
folder = project("pid=$(sleep 0.1 & echo $!); while kill -0 $pid; do sleep 0.1; done")
assert start(folder, [PROGRAM, "stages.json"]).wait(timeout=30) == 0

# At a terminal, the build is stopped by Ctrl-Z, resumed, answered at its prompt and interrupted.
folder = project("trap : INT; echo 'board?'; head -n 1 /dev/tty | tr a-z A-Z; make; false")
pid, terminal = pty.fork()
if pid == 0:
    os.chdir(folder)
    play_shell(is_in_foreground=True)
    os.execv(PROGRAM, [PROGRAM, "stages.json"])
output = b""
for awaited, keys in [(b"board?", b"\x1a"), (b"resumed", b"mips\n"), (b"ready", b"\x03"), (b"repeat: s0", b"")]:
    output = read_until(terminal, awaited, output)
    if keys:
        os.write(terminal, keys)
assert b"MIPS" in output and output.count(b"got 2") == 1, output
assert os.waitstatus_to_exitcode(os.waitpid(pid, 0)[1]) == 4
