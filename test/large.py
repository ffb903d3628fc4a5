#!/usr/bin/env python3
"""Lists very large parts with the built program, and checks every mark against its own sums."""
import json
import math
import os
import random
import resource
import subprocess

THICKNESS = 2
K_FACTOR = 0.4
ADVICE = "Lengths beside bends over 90° end at the far side of the curve,"


def marking_list(sections, bends, die=0):
    material = {"thickness": THICKNESS, "k_factor": K_FACTOR}
    brake = {"die_opening": die}
    with open("part.json", "w") as file:
        json.dump({"material": material, "brake": brake, "sections": sections, "bends": bends}, file)
    command = [os.environ["PROGRAM"], "--list", "part.json"]
    return subprocess.run(command, capture_output=True, text=True, timeout=120)


def check_advice(lines, bends):
    assert (ADVICE in lines) == any(bend["angle"] > 90 for bend in bends)
    figures = [line.split() for line in lines if ": take " in line]
    numbered = [(n, bend) for n, bend in enumerate(bends, 1) if 90 < bend["angle"] <= 170]
    assert len(figures) == len(numbered)
    for words, (number, bend) in zip(figures, numbered):
        gap = (bend["radius"] + THICKNESS) * (math.tan(math.radians(bend["angle"]) / 2) - 1)
        assert words[1] == f"{number}:" and abs(float(words[3]) - gap) < 0.00501


def check(sections, bends, is_ready, die=0):
    """Goes by bend deductions, where the program adds up straights and allowances."""
    run = marking_list(sections, bends, die)
    assert run.returncode == (0 if is_ready else 3), run.stderr + run.stdout[:200]
    lines = run.stdout.splitlines()
    assert lines[0] == ("READY TO CUT" if is_ready else "DO NOT CUT")
    check_advice(lines, bends)

    rows = [line for line in lines if "°" in line and not line.startswith((ADVICE, "Step "))]
    marks = [float(row.split()[1]) for row in rows]
    assert len(marks) == len(bends)
    reached = 0
    for outside, bend, mark in zip(sections, bends, marks):
        setback = (bend["radius"] + THICKNESS) * math.tan(math.radians(min(bend["angle"], 90)) / 2)
        allowance = math.radians(bend["angle"]) * (bend["radius"] + K_FACTOR * THICKNESS)
        deduction = 2 * setback - allowance
        assert abs(mark - (reached + outside - deduction / 2)) < 0.00501
        reached += outside - deduction

    [flat] = [float(line.split()[2]) for line in lines if line.startswith("Flat length:")]
    assert abs(flat - (reached + sections[-1])) < 0.00501
    return lines


def check_search(sections, bends, order):
    """A key that changes the part waits for the search, which should take under a tenth of the
    second that's allowed here for a slow machine."""
    before = resource.getrusage(resource.RUSAGE_CHILDREN).ru_utime
    lines = check(sections, bends, is_ready=True, die=12)
    assert resource.getrusage(resource.RUSAGE_CHILDREN).ru_utime - before < 1
    steps = [line.split()[3] for line in lines if line.startswith("Step ")]
    assert "".join(steps) == order


def zigzag(angles, radius):
    """Bends up by each angle, and then back down."""
    return [
        {"angle": angle, "direction": direction, "radius": radius}
        for angle in angles
        for direction in ("up", "down")
    ]


random.seed(1)
corrugated = zigzag([random.randint(1, 100) for _ in range(1000)], radius=1.5)
check([random.randint(20, 90) for _ in range(2001)], corrugated, is_ready=True)

# Every layer of this stack touches the next.
check([100_000] * 2001, zigzag([180] * 1000, radius=0), is_ready=True)

# Only the last few sections of this one cross.
loop = [{"angle": 90, "direction": "up", "radius": 1.5}] * 3
check([50] * 2001 + [20, 20, 50], zigzag([10] * 1000, radius=1.5) + loop, is_ready=False)

# However many bends there are, a die changes no mark.
lines = check([50] * 2001, corrugated, is_ready=False, die=12)
assert lines[1] == "- There are too many bends to find an order. The limit is 10."

# Every order of these works, so the search has the most to try.
check_search([100] * 11, zigzag([10] * 5, radius=1.5), order="1,3,5,7,9,2,4,6,8,10,")

# So does every order of these, whose lips have to be closed, and come first.
lipped = zigzag([10] * 5, radius=1.5)
lipped[0]["angle"] = lipped[-1]["angle"] = 140
check_search([20] + [200] * 9 + [20], lipped, order="1,10,2,4,6,8,3,5,7,9,")

# Here they're hems, which are followed all the way shut, and then lie against their sections.
hemmed = zigzag([10] * 5, radius=1.5)
for hem in hemmed[0], hemmed[-1]:
    hem.update(angle=180, radius=0)
check_search([20] + [200] * 9 + [20], hemmed, order="1,10,2,4,6,8,3,5,7,9,")
