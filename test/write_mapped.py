"""Writes to a file through a mapping, which has no event: python3 write_mapped.py FILE"""
import mmap
import sys

with open(sys.argv[1], "r+b") as file, mmap.mmap(file.fileno(), 0) as contents:
    contents[:3] = b"new"
