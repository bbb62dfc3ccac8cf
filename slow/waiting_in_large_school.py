#!/usr/bin/env python3
"""Runs the long waiting list on top of the large school, which takes over a minute.

After `stet build`, from the project's top:
    DATA=$(mktemp -d) PORT=8090 PROGRAM=tmp/main kit/bin/with-database slow/waiting_in_large_school.py
"""
import pathlib
import sys

sys.path.insert(0, str(pathlib.Path(__file__).resolve().parent.parent / "test"))

from large_school import CHECKS
from long_waiting_list import check_waiting_list
from served import run

run(CHECKS + [check_waiting_list])
