#!/usr/bin/env python3
# Counts the work that the public calls do on large graphs, and fails if one does too much.
#
# `stet eval --cost` counts the same on every run and machine, so these limits can be far tighter
# than a limit on time. A unit is roughly a nanosecond.

import json
import subprocess
import sys

NODES = 16_000
SHAPES = ["uniform", "scale_free", "clusters", "grid", "path", "star", "book"]


def is_within_limit(job, shape, stages, limit, unit):
    """Runs a job from work.stet, and compares the work of each of its stages with the limit."""
    line = f"{job}(:{shape}, {NODES}, each(0..={len(stages)}))"
    command = ["stet", "eval", "test/work.stet", "--cost", "--json", "--for", "5m", line]
    output = subprocess.run(command, stdout=subprocess.PIPE, text=True).stdout
    cases = json.loads(output)["lines"][0]["cases"]
    if [case["ending"] for case in cases] != ["finished"] * (len(stages) + 1):
        print(f"FAILED {line} didn't finish: {output}")
        return False

    is_within = True
    for stage, before, after in zip(stages, cases, cases[1:]):
        work = (after["work"] - before["work"]) / int(after["results"][0])
        verdict = "ok" if 0 < work <= limit else "FAILED"
        print(f"{verdict} {shape}, {stage}: {work:.1f} units for each {unit}, of {limit} allowed")
        is_within &= verdict == "ok"
    return is_within


edits = ["removing edges", "adding edges", "adding edges to new nodes"]
quick_calls = ["lookups", "repeated edges", "new leaves"]
whole_graph = ["fresh run", "peeling order", "core tree", "listing nodes", "listing edges"]
whole_graph += ["trusses", "truss tree", "listing trusses"]

# An edit is local. The clique is left out, since losing one edge changes every number in it.
results = [is_within_limit("edits", shape, edits, 250, "neighbor of an end") for shape in SHAPES]

# That limit is huge at a hub, so these calls, which needn't read its row, have a fixed one.
results += [is_within_limit("quick_calls", shape, quick_calls, 1500, "try") for shape in SHAPES]

# No other call slows down at a hub. A clique gets more, for its many triangles.
results += [is_within_limit("whole_graph", shape, whole_graph, 800, "edge") for shape in SHAPES]
results.append(is_within_limit("whole_graph", "clique", whole_graph, 3000, "edge"))

sys.exit(0 if all(results) else 1)
