#!/usr/bin/env python3
"""Runs test/model.py on enough nights to meet each of its cases often, which takes over a minute.

Run it from an empty folder under kit/bin/with-database, with the built program's path in PROGRAM and
a free port in PORT.
"""
import sys
from pathlib import Path

sys.dont_write_bytecode = True
sys.path.insert(0, str(Path(__file__).resolve().parent.parent / "test"))
from model import check_variety, compare_nights

compare_nights(40)
check_variety()
