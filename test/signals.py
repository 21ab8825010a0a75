#!/usr/bin/env python3
"""Tests that a request to stop reaches the build once, and that a report still follows."""
import os
import pty
import signal
import subprocess
import sys
import time

os.mkdir("src")
with open("stages.json", "w") as file:
    file.write('{"stages": [{"name": "all", "inputs": ["src"]}]}')

# This build prints each signal that it gets, and edits a used source as it cleans up.
BUILD = """
import signal, sys
stops = {signal.SIGINT, signal.SIGQUIT, signal.SIGTERM, signal.SIGHUP}
signal.pthread_sigmask(signal.SIG_BLOCK, stops)
open("src/a.c", "w").close()
open("src/a.c").close()
print("ready", flush=True)
received = signal.sigtimedwait(stops, 30)
while received:
    print("got", received.si_signo, flush=True)
    received = signal.sigtimedwait(stops, 0.3)
with open("src/a.c", "w") as file:
    file.write("new")
sys.exit(9)
"""
COMMAND = [os.environ["PROGRAM"], "stages.json", sys.executable, "-c", BUILD]


def check(output, exit_code, number):
    lines = output.decode().splitlines()
    assert sum(line.endswith(f"got {number}") for line in lines) == 1, lines
    assert "The build failed with exit code 9." in lines, lines
    assert lines[-2:] == ["verdict: mixed", "repeat: all"] and exit_code == 1, (lines, exit_code)


for stop in [signal.SIGINT, signal.SIGQUIT, signal.SIGTERM, signal.SIGHUP]:
    watcher = subprocess.Popen(COMMAND, stdin=subprocess.DEVNULL, stdout=subprocess.PIPE)
    assert watcher.stdout.readline() == b"ready\n"
    watcher.send_signal(stop)
    check(watcher.stdout.read(), watcher.wait(), stop.value)


def wait_for(word):
    deadline = time.monotonic() + 30
    while True:
        with open("log", "rb") as log:
            if word in log.read():
                return
        assert time.monotonic() < deadline, word
        time.sleep(0.01)


def play_shell():
    """Returns in a background job, and exits as that does."""
    job = os.fork()
    if job != 0:
        os._exit(os.waitstatus_to_exitcode(os.waitpid(job, 0)[1]))
    os.setpgid(0, 0)
    with open("job", "w") as file:
        file.write(str(os.getpid()))


def try_interrupt(redirected, is_in_foreground):
    """Runs as a terminal's job, with these of its streams led elsewhere. The build writes to a log."""
    open("log", "w").close()
    pid, terminal = pty.fork()
    if pid == 0:
        if not is_in_foreground:
            play_shell()
        for stream in redirected:
            os.dup2(os.open(os.devnull, os.O_RDWR), stream)
        os.execv(COMMAND[0], COMMAND[:2] + ["sh", "-c", 'exec "$@" > log', "sh"] + COMMAND[2:])
    wait_for(b"ready")

    if is_in_foreground:
        # Two signals that are pending together count as one, so the build takes the terminal's first.
        os.kill(pid, signal.SIGSTOP)
        os.write(terminal, b"\x03")
        wait_for(b"got")
        os.kill(pid, signal.SIGCONT)
    else:
        with open("job") as job:
            os.kill(int(job.read()), signal.SIGINT)
    exit_code = os.waitstatus_to_exitcode(os.waitpid(pid, 0)[1])
    os.close(terminal)
    with open("log") as log:
        assert (log.read(), exit_code) == ("ready\ngot 2\n", 1), (redirected, is_in_foreground)


pid, terminal = pty.fork()
if pid == 0:
    os.execv(COMMAND[0], COMMAND)
output = b""
while b"ready" not in output:
    output += os.read(terminal, 4096)
os.write(terminal, b"\x03")
while b"repeat: all" not in output:
    output += os.read(terminal, 4096)
check(output, os.waitstatus_to_exitcode(os.waitpid(pid, 0)[1]), signal.SIGINT.value)

for is_in_foreground in [True, False]:
    for redirected in [[], [0], [1], [2], [0, 1], [0, 2], [1, 2], [0, 1, 2]]:
        try_interrupt(redirected, is_in_foreground)
