#!/usr/bin/env python3
# Ordinary charts that need the search for the sixth rule are printed within 10 s.
import hashlib

import charts
from program import printed

SECONDS = 10

# The digests are of what the program printed when it took minutes.
for count, races, digest in [(333, 762, "7790946372238bb1"), (666, 1533, "1fba4e81693201ba")]:
    page = printed(charts.rounds(count), timeout=SECONDS)
    assert f"Findings: {races:,} races, 0 circles\n" in page
    assert hashlib.sha256(page.encode()).hexdigest().startswith(digest)

# Any starting number is as quick.
for start in range(2, 2**31, 2**31 // 12):
    assert " races, 0 circles\n" in printed(charts.rounds(666, start), timeout=SECONDS)

# These are smaller, since a plain `stet test` runs a build that's five times as slow as a release.
for count, processes in [(500, 20), (333, 30), (260, 100)]:
    drawn = charts.rounds(count, processes=processes)
    assert " races, 0 circles\n" in printed(drawn, timeout=SECONDS)
