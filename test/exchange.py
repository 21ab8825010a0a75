"""Exchanges two folders in one step: python3 exchange.py FIRST SECOND"""
import ctypes
import os
import sys

AT_FDCWD, RENAME_EXCHANGE = -100, 2
first, second = map(os.fsencode, sys.argv[1:])
assert ctypes.CDLL(None).renameat2(AT_FDCWD, first, AT_FDCWD, second, RENAME_EXCHANGE) == 0
