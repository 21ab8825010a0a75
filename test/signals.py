#!/usr/bin/env python3
"""Tests that a request to stop reaches the build once, and that a report still follows."""
import os
import pty
import signal
import subprocess
import time

from stand_ins import STOPS, install_make, play_shell, read_until

os.mkdir("src")
with open("stages.json", "w") as file:
    file.write('{"stages": [{"name": "all", "inputs": ["src"]}]}')

install_make()
COMMAND = [os.environ["PROGRAM"], "stages.json", "make", "--edit", "src/a.c"]


def check(output, exit_code, number):
    lines = output.decode().splitlines()
    assert sum(line.endswith(f"got {number}") for line in lines) == 1, lines
    assert "The build failed with exit code 9." in lines, lines
    assert lines[-2:] == ["verdict: mixed", "repeat: all"] and exit_code == 1, (lines, exit_code)


for stop in STOPS:
    watcher = subprocess.Popen(
        COMMAND, stdin=subprocess.DEVNULL, stdout=subprocess.PIPE, stderr=subprocess.STDOUT
    )
    assert watcher.stdout.readline() == b"ready\n"
    watcher.send_signal(stop)
    check(watcher.stdout.read(), watcher.wait(), stop.value)


def wait_for(word):
    deadline = time.monotonic() + 30
    while True:
        with open("log", "rb") as log:
            if word in log.read():
                return
        assert time.monotonic() < deadline, word
        time.sleep(0.01)


def try_interrupt(redirected, is_in_foreground):
    """Runs as a terminal's job, with these of its streams led elsewhere. The build writes to a log."""
    open("log", "w").close()
    pid, terminal = pty.fork()
    if pid == 0:
        if not is_in_foreground:
            play_shell(is_in_foreground=False)
        for stream in redirected:
            os.dup2(os.open(os.devnull, os.O_RDWR), stream)
        os.execv(COMMAND[0], COMMAND[:2] + ["sh", "-c", 'exec "$@" > log 2>&1', "sh"] + COMMAND[2:])
    wait_for(b"ready")

    if is_in_foreground:
        # Two signals that are pending together count as one, so the build takes the terminal's first.
        os.kill(pid, signal.SIGSTOP)
        os.write(terminal, b"\x03")
        wait_for(b"got")
        os.kill(pid, signal.SIGCONT)
    else:
        with open("job") as job:
            os.kill(int(job.read()), signal.SIGINT)
    exit_code = os.waitstatus_to_exitcode(os.waitpid(pid, 0)[1])
    os.close(terminal)
    expected = ("ready\ngot 2\ncleaned up\n", 1)
    with open("log") as log:
        assert (log.read(), exit_code) == expected, (redirected, is_in_foreground)


pid, terminal = pty.fork()
if pid == 0:
    os.execv(COMMAND[0], COMMAND)
output = read_until(terminal, b"ready")
os.write(terminal, b"\x03")
output = read_until(terminal, b"repeat: all", output)
check(output, os.waitstatus_to_exitcode(os.waitpid(pid, 0)[1]), signal.SIGINT.value)

for is_in_foreground in [True, False]:
    for redirected in [[], [0], [1], [2], [0, 1], [0, 2], [1, 2], [0, 1, 2]]:
        try_interrupt(redirected, is_in_foreground)
