#!/usr/bin/env python3
"""Fills the room for waiting records under drawn conditions, and checks that all are then saved."""
import random

from helpers.inbox import draw_day

random.seed(1)
for megabytes in [32, random.randrange(64, 128), 128]:
    draw_day(megabytes, 0, random.choice([None, "shutdown"]))  # These take the most memory to save,
    draw_day(megabytes, 255, "full disk")  # and these take the most while they wait.
