"""What signals.py and stopping.py put in place of a build and of a user's shell."""
import os
import signal
import sys

STOPS = [signal.SIGTERM, signal.SIGHUP, signal.SIGINT, signal.SIGQUIT]

MAKE = f"""#!{sys.executable}
import os, signal, sys
source = sys.argv[2] if sys.argv[1:2] == ["--edit"] else None
stops = {[stop.value for stop in STOPS]}
signal.pthread_sigmask(signal.SIG_BLOCK, stops)
if source:
    open(source, "w").close()
    open(source).close()
os.write(2, b"ready\\n")
received = signal.sigtimedwait(stops, 30)
while received:
    os.write(2, b"got %d\\n" % received.si_signo)
    received = signal.sigtimedwait(stops, 0.3)
signal.pthread_sigmask(signal.SIG_UNBLOCK, stops)
os.write(2, b"cleaned up\\n" if os.system("sleep 0.1") == 0 else b"cut short\\n")
if source:
    with open(source, "w") as file:
        file.write("new")
    sys.exit(9)
"""


def install_make():
    """Puts a `make` in the current folder, and that folder on the PATH.

    It prints "ready" and each signal that it gets to standard error, and takes a moment to clean up.
    With `--edit SOURCE` it uses that source first, edits it as it cleans up, and exits with 9.
    """
    with open("make", "w") as file:
        file.write(MAKE)
    os.chmod("make", 0o755)
    os.environ["PATH"] = f"{os.getcwd()}:{os.environ['PATH']}"


def play_shell(is_in_foreground):
    """Returns in a new job of the terminal, whose ID is in the file `job`, and exits as that does.

    A foreground job is resumed once after Ctrl-Z.
    """
    job = os.fork()
    if job == 0:
        os.setpgid(0, 0)
        with open("job", "w") as file:
            file.write(str(os.getpid()))
        if is_in_foreground:
            signal.signal(signal.SIGTTOU, signal.SIG_IGN)
            os.tcsetpgrp(0, os.getpid())
            signal.signal(signal.SIGTTOU, signal.SIG_DFL)
            signal.signal(signal.SIGTSTP, signal.SIG_DFL)
        return
    if is_in_foreground and os.WIFSTOPPED(os.waitpid(job, os.WUNTRACED)[1]):
        os.killpg(job, signal.SIGCONT)
        print("resumed", flush=True)
    os._exit(os.waitstatus_to_exitcode(os.waitpid(job, 0)[1]))


def read_until(terminal, awaited, output=b""):
    """Adds what the terminal shows to `output`, until that has the awaited bytes."""
    while awaited not in output:
        output += os.read(terminal, 4096)
    return output
