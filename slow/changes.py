#!/usr/bin/env python3
"""Gives the largest register 50,000 changes that each name all 50 fields, and counts by them.

Run it in an empty folder, with the built server's path in PROGRAM and a free port in PORT.
"""
import sys
from pathlib import Path

sys.path.insert(0, str(Path(__file__).resolve().parent.parent / "test"))
from changes import check_changes

check_changes(changed_vessels=500)
