#!/usr/bin/env python3
"""A worker to try breakrate on. It reads "NUMBER NAME SEAT", and answers with a confirmation."""
import hashlib
import sys

for line in sys.stdin:
    number, name, seat = line.split()
    code = hashlib.pbkdf2_hmac("sha256", line.encode(), b"opening day", 500).hex()[:8]

    # Without the flush, replies would wait in Python's buffer and count as late or missing.
    print(f"{number} Dear {name}, seat {seat} is yours. Your code is {code}.", flush=True)
