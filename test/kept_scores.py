#!/usr/bin/env python3
"""Replays a long, varied recording with $PROGRAM, and checks that its score has never changed.

If this fails, recordings that people have kept would sound different. Don't change a digest: add a
version in src/versions.stet, and a digest for that.
"""
import hashlib
import json
import os
import subprocess

DIGESTS = {
    1: "1436952a8d08f58277c435e17ff6225352f2307af48a6d57d5fbf0da190cafad",
    2: "2a47caf9ef377e86592eca8f3d0b04691a9b76b5c4844771380e4ca48b473eb8",
    3: "935c9a657b3a0c30430ce8b7abc18c0760eec0e8d06d9848650c4d9e0b488b3b",
    4: "a9737510278406e744c4e9685995db6deb7856e97d74516b35b67efb80d3647f",
}
SCALES = ["minor_pentatonic", "major_pentatonic", "major", "minor", "dorian", "blues", "whole_tone"]
KEYS = ["c", "c_sharp", "e_flat", "f", "g", "a_flat", "b"]


class Dice:
    """Python's own random numbers may change between its releases."""
    state = 1

    def below(self, limit):
        self.state = (self.state * 6364136223846793005 + 1442695040888963407) % 2**64
        return (self.state >> 33) % limit


def readings(dice, version):
    """Processes start, work, grow, stop, exec and exit, and some steps are skipped."""
    def newcomer(pid, parent):
        return {"pid": pid, "started": step, "parent": parent, "name": "sh", "cpu_ms": 0,
                "memory_kib": 1 << dice.below(22), "is_stopped": False,
                "reads": [dice.below(12)], "writes": [dice.below(12)]}

    step = 0
    family, zombies = [newcomer(1, 0)], {}
    for pid in range(2, 1000):
        chosen = dice.below(len(family))
        action = dice.below(16)
        if action < 3 and len(family) < 20:
            family.append(newcomer(pid, chosen))
        elif action < 6:
            family[chosen]["name"] = ["yes", "cat", "cc"][dice.below(3)]
        elif action == 6:
            family[chosen]["is_stopped"] = dice.below(2) == 0
        elif action < 11 and chosen > 0 and all(each["parent"] != chosen for each in family):
            gone = family.pop(chosen)
            zombies.setdefault(family[gone["parent"]]["pid"], []).append(gone)
            for each in family:
                each["parent"] -= each["parent"] > chosen
        for each in family:
            each["cpu_ms"] += dice.below(1 + each["pid"] % 4 * 40)
        reading = {"step": step, "processes": family}
        if version >= 3 and pid >= 100:  # The first readings are in the earlier versions' form.
            reading["follows_pause"] = dice.below(30) == 0
            for each in family:
                each["waited_ms"] = each.get("waited_ms", 0) + dice.below(1 + each["pid"] % 3 * 60)
                if dice.below(3) == 0:
                    each["waited_ms"] += sum(zombie["cpu_ms"] for zombie in zombies.pop(each["pid"], []))
                each["zombies"] = [{"pid": zombie["pid"], "started": zombie["started"]}
                                   for zombie in zombies.get(each["pid"], [])]
        yield reading
        step += 1 + (dice.below(9) if dice.below(20) == 0 else 0)


for version, expected in DIGESTS.items():
    dice, digest = Dice(), hashlib.sha256()
    for number, (key, scale) in enumerate(zip(KEYS, SCALES)):
        settings = {"tempo": 20 + 43 * number, "key": key, "scale": scale, "voices": 1 + number * 5 // 2}
        with open("take.jsonl", "w") as take:
            print(json.dumps({"version": version, "settings": settings}), file=take)
            for reading in readings(dice, version):
                print(json.dumps(reading), file=take)
        digest.update(subprocess.check_output([os.environ["PROGRAM"], "replay", "take.jsonl", "--fast"]))
    assert digest.hexdigest() == expected, f"version {version} now gives {digest.hexdigest()}"
