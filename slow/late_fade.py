#!/usr/bin/env python3
"""A fade is heeded within 2 s even in the crowd's last rounds of requests, which are the slowest.

Run it after `stet build`: slow/late_fade.py tmp/main
"""
import sys
from pathlib import Path

sys.path.insert(0, str(Path(__file__).resolve().parent.parent / "test"))
from fade import check, state_fade

check(state_fade, at_once=1, after=19_500)
