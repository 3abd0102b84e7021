#!/usr/bin/env python3
# Counts the work that the public calls do on large graphs, and fails if one does too much.
#
# `stet eval --cost` counts the same on every run and machine, so these limits can be far tighter
# than a limit on time. A unit is roughly a nanosecond.

import json
import subprocess
import sys

NODES = 16_000
MARKET_EDGES = 400_000
SHAPES = ["uniform", "scale_free", "clusters", "grid", "path", "star", "book"]


def run(job, shape, last_stage):
    """Runs a job from work.stet for each stage from 0, and returns what each run cost."""
    return run_with(job, f":{shape}, {NODES}", last_stage)


def run_with(job, arguments, last_stage):
    line = f"{job}({arguments}, each(0..={last_stage}))"
    command = ["stet", "eval", "test/work.stet", "--cost", "--json", "--for", "5m", line]
    output = subprocess.run(command, stdout=subprocess.PIPE, text=True).stdout
    cases = json.loads(output)["lines"][0]["cases"]
    if [case["ending"] for case in cases] != ["finished"] * (last_stage + 1):
        sys.exit(f"FAILED {line} didn't finish: {output}")
    return cases


def judge(shape, stage, amount, limit, unit):
    is_within = 0 < amount <= limit
    verdict = "ok" if is_within else "FAILED"
    print(f"{verdict} {shape}, {stage}: {amount:.1f} {unit}, of {limit} allowed")
    return is_within


def is_within_limit(job, shape, stages, limit, unit, stages_add_up=True):
    """Compares the work of each of a job's stages with the limit."""
    cases = run(job, shape, len(stages))
    is_within = True
    for at, stage in enumerate(stages):
        before, after = cases[at if stages_add_up else 0], cases[at + 1]
        work = (after["work"] - before["work"]) / int(after["results"][0])
        is_within &= judge(shape, stage, work, limit, f"units for each {unit}")
    return is_within


def prepares_cheaply(shape, cases):
    """Compares the work and the memory of communities with those of trusses."""
    graph, trusses, communities = cases
    work = (communities["work"] - trusses["work"]) / (trusses["work"] - graph["work"])
    memory = communities["peak_bytes"] / trusses["peak_bytes"]
    is_quick = judge(shape, "communities", work, 4, "times the work of trusses")
    is_small = judge(shape, "communities", memory, 2.5, "times the memory of trusses")
    return is_quick and is_small


def trades_cheaply(seed):
    """Limits the work of trusses on a drawn market, and then compares communities with them."""
    cases = graph, trusses, _ = run_with("trading", f"{seed}, {MARKET_EDGES}", 2)
    work = (trusses["work"] - graph["work"]) / int(trusses["results"][0])
    is_quick = judge(f"market {seed}", "trusses", work, 1000, "units for each edge")
    return prepares_cheaply(f"market {seed}", cases) and is_quick


def leaves_out_cheaply(shape):
    """Compares the work of a core without half of the nodes with that of loading the graph."""
    setup, loading, *asking = [case["work"] for case in run("leaving_out", shape, 3)]
    work = (max(asking) - setup) / (loading - setup)
    return judge(shape, "leaving out half", work, 1, "times the work of loading")


edits = ["removing edges", "adding edges", "adding edges to new nodes"]
quick_calls = ["lookups", "repeated edges", "new leaves"]
whole_graph = ["fresh run", "peeling order", "core tree", "listing nodes", "listing edges"]
whole_graph += ["trusses", "truss tree", "listing trusses"]

# An edit is local. The clique is left out, since losing one edge changes every number in it.
results = [is_within_limit("edits", shape, edits, 250, "neighbor of an end") for shape in SHAPES]

# That limit is huge at a hub, so these calls, which needn't read its row, have a fixed one.
results += [is_within_limit("quick_calls", shape, quick_calls, 1500, "try") for shape in SHAPES]

# A question whose answer is one number reads none of the graph, even just after an edit.
numbers = ["a node's core number", "the largest core number", "the other totals"]
for shape in SHAPES + ["clique", "onion"]:
    results.append(is_within_limit("watching", shape, numbers, 100, "answer", stages_add_up=False))

# No other call slows down at a hub. A clique gets more, for its many triangles.
results += [is_within_limit("whole_graph", shape, whole_graph, 800, "edge") for shape in SHAPES]
results.append(is_within_limit("whole_graph", "clique", whole_graph, 3000, "edge"))

# Loading costs about the same for each pair in the list, however it's ordered or repeated.
repeats = ["repeats first", "repeats last", "repeats anywhere"]
for shape in SHAPES + ["clique", "windmill", "onion"]:
    results.append(is_within_limit("repeating", shape, repeats, 300, "pair", stages_add_up=False))

# Leaving nodes out of a core costs no more than loading the graph.
results += [leaves_out_cheaply(shape) for shape in SHAPES + ["clique", "windmill", "onion"]]

# Communities cost about what trusses do, however many triangles there are. After that, a question
# costs according to its size, which counts its answer and the edges at the nodes that it names.
questions = ["an edge's community", "a node's communities", "the tightest communities"]
for shape in SHAPES + ["clique", "windmill", "onion"]:
    results.append(prepares_cheaply(shape, run("preparing", shape, 2)))
    results.append(is_within_limit("questions", shape, questions, 600, "item", stages_add_up=False))

# An edge between two busy nodes costs little, if it has few triangles. Markets get more than the
# other shapes, since counting reads part of a long row when buyers and sellers are equally busy.
results += [trades_cheaply(seed) for seed in range(16)]

sys.exit(0 if all(results) else 1)
