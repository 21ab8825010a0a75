#!/usr/bin/env python3
"""Follows a busy parallel build of a large tree, whole, by stage and in part: large.py [FILES]"""
import json
import multiprocessing
import os
import shlex
import subprocess
import sys
import time

STAGES, FILES_PER_FOLDER, WORKERS = 20, 25, 8

# Flat out, this build makes about a million events a second, far more than a compiler does, and the
# kernel's queue sometimes overflows. run.sh tests that. Here three bursts fit in the queue.
BURST = 200


def source(number):
    folder = number // FILES_PER_FOLDER
    return f"src/s{folder % STAGES}/d{folder}/f{number}.c"


def write(path, text):
    os.makedirs(os.path.dirname(path), exist_ok=True)
    with open(path, "w") as file:
        file.write(text)


def compile_one(number):
    text = ""
    for path in [source(number)] + [f"include/h{header}.h" for header in range(5)]:
        with open(path) as file:
            text += file.read()
    write(f"out/{source(number)}.o", text)


def build(files, stage=None):
    """Builds one stage, or else all of them."""
    numbers = [n for n in range(files) if stage in (None, n // FILES_PER_FOLDER % STAGES)]
    if not stage:
        write("include/h0.h", "edited before its first use")
    with multiprocessing.get_context("fork").Pool(WORKERS) as pool:
        for first in range(0, len(numbers), BURST):
            pool.map(compile_one, numbers[first : first + BURST])
            time.sleep(0.1)
    if stage in (None, STAGES - 1):
        write(source(18 * FILES_PER_FOLDER), "edited too late")


def test(files):
    for number in range(files):
        write(source(number), "old")
    for header in range(5):
        write(f"include/h{header}.h", "old")
    builder = [sys.executable, __file__, "--build", str(files)]
    stages = [
        {
            "name": f"s{stage}",
            "inputs": [f"src/s{stage}", "include"],
            "outputs": [f"out/src/s{stage}"],
            "generated": [f"src/s{stage}/**/*.{{o,cmd}}"],
            "from": [f"s{stage - 1}"] if stage else [],
            "run": shlex.join(builder + [str(stage)]),
        }
        for stage in range(STAGES)
    ]
    write("./stages.json", json.dumps({"stages": stages, "ignore": ["**/.git", "**/*.swp"]}))

    check(files, [os.environ["PROGRAM"], "stages.json"] + builder)
    check(files, [os.environ["PROGRAM"], "stages.json"])

    # The last stage edits a source of the one before it, which is left out.
    redo = [os.environ["PROGRAM"], "--redo", "s19", "stages.json"]
    lines = subprocess.run(redo, stdout=subprocess.PIPE, text=True).stdout.splitlines()
    assert lines[-2:] == ["verdict: unknown", "repeat: s18 s19"], lines[:40]
    assert sum(line.endswith("  left out") for line in lines) == STAGES - 1, lines[:40]


def check(files, command):
    lines = subprocess.run(command, stdout=subprocess.PIPE, text=True).stdout.splitlines()
    each = files // STAGES
    assert lines[-2:] == ["verdict: mixed", "repeat: s18 s19"], lines[:40]
    assert "In doubt:" not in lines and "  include/h0.h" in lines, lines[:40]
    assert f"  s0   keep    {each + 5:,} sources opened, {each:,} outputs written" in lines, lines[:40]


if sys.argv[1:2] == ["--build"]:
    build(*map(int, sys.argv[2:]))
else:
    test(int(sys.argv[1]) if sys.argv[1:] else 20_000)
