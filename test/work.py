#!/usr/bin/env python3
# Counts the work that the public calls do on large graphs, and fails if one does too much.
#
# `stet eval --cost` counts the same on every run and machine, so these limits can be far tighter
# than a limit on time. A unit is roughly a nanosecond.

import json
import subprocess
import sys
from collections import namedtuple

# The work that a stage added, the size that its job returned, and the peak memory up to its end.
Cost = namedtuple("Cost", "work size peak_bytes")

verdicts = []


def evaluate(line):
    """Runs a line that has one `each` in work.stet, and returns how it went for each choice."""
    command = ["stet", "eval", "test/work.stet", "--cost", "--json", "--for", "5m", line]
    output = subprocess.run(command, stdout=subprocess.PIPE, text=True).stdout
    report = json.loads(output)["lines"][0]
    if not report["is_complete"] or {case["ending"] for case in report["cases"]} != {"finished"}:
        sys.exit(f"FAILED {line} didn't finish: {output}")
    return {case["choices"][0]: case for case in report["cases"]}


def run(job, stage_type, graph):
    """Returns the cost of each of a job's stages after its setup, by the stage's name."""
    line = f"{job}(:{graph}, {stage_type}.all[..=Int(each({stage_type}.all))])"
    (_, before), *stages = evaluate(line).items()
    costs = {}
    for stage, case in stages:
        size = int(case["results"][0])
        costs[stage] = Cost(case["work"] - before["work"], size, case["peak_bytes"])
        before = case
    return costs


def judge(graph, stage, amount, limit, unit):
    is_within = 0 < amount <= limit
    verdict = "ok" if is_within else "FAILED"
    print(f"{verdict} {graph}, {stage}: {amount:.1f} {unit}, of {limit} allowed")
    verdicts.append(is_within)


def limit_work(graph, costs, limit, item):
    for stage, cost in costs.items():
        judge(graph, stage, cost.work / cost.size, limit, f"units for each {item}")


def limit_communities(graph, costs):
    trusses, communities = costs["trusses"], costs["communities"]
    judge(graph, "communities", communities.work / trusses.work, 4, "times the work of trusses")
    memory = communities.peak_bytes / trusses.peak_bytes
    judge(graph, "communities", memory, 2.5, "times the memory of trusses")


for shape in evaluate("each(Shape.all)"):
    graph = f"shape(:{shape})"

    # An edit is local. The clique is left out, since losing one edge changes every number in it.
    if shape != "clique":
        limit_work(graph, run("edits", "EditStage", graph), 250, "neighbor of an end")

    # That limit is huge at a hub, so these calls, which needn't read its row, have a fixed one.
    limit_work(graph, run("quick_calls", "QuickStage", graph), 1500, "try")

    # A question whose answer is one number reads none of the graph, even just after an edit.
    limit_work(graph, run("watching", "WatchStage", graph), 100, "answer")

    # No other call slows down at a hub. The dense shapes get more, for their many triangles.
    limit = 3000 if shape in ("clique", "onion") else 800
    limit_work(graph, run("whole_graph", "WholeStage", graph), limit, "edge")

    # Loading costs about the same for each pair in the list, however it's ordered or repeated.
    limit_work(graph, run("repeating", "RepeatStage", graph), 300, "pair")

    # Leaving nodes out of a core costs no more than loading the graph.
    costs = run("leaving_out", "LeavingStage", graph)
    loading = costs.pop("loading")
    for stage, cost in costs.items():
        judge(graph, stage, cost.work / loading.work, 1, "times the work of loading")

    # Communities cost about what trusses do, however many triangles there are. After that, a
    # question costs according to its answer and the edges at the nodes that it names.
    limit_communities(graph, run("preparing", "PreparingStage", graph))
    limit_work(graph, run("questions", "QuestionStage", graph), 600, "item")

# An edge between two busy nodes costs little, if it has few triangles. Markets get more than the
# shapes do, since counting reads part of a long row when buyers and sellers are equally busy.
for seed in range(16):
    graph = f"market({seed})"
    costs = run("preparing", "PreparingStage", graph)
    limit_work(graph, {"trusses": costs["trusses"]}, 1000, "edge")
    limit_communities(graph, costs)

sys.exit(0 if all(verdicts) else 1)
