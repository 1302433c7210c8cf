#!/usr/bin/env python3
"""Plays the built game through pipes, and checks what it prints against books kept here.

The books follow the rules in README.md and share nothing with the program. The player makes random
offers, most of which must be refused.
"""
import os
import random
import re
import signal
import subprocess
from collections import Counter
from itertools import combinations

CURSED = 13


def coins(text):
    return Counter(int(face) for face in re.findall(r"\d+", text))


def value(purse):
    return sum(purse.elements())


def handfuls(purse):
    held = sorted(purse.elements())
    return {part for size in range(len(held) + 1) for part in combinations(held, size)}


class Audit:
    def __init__(self, seed, seen):
        self.dice, self.seen = random.Random(seed), seen
        self.purses, self.scores, self.stalls, self.record = {}, Counter(), {}, []
        self.day, self.moved, self.expected = 0, [], None

    def board_row(self, name, score, purse, stall):
        assert int(score) == self.scores[name]
        assert self.purses[name] == coins(purse)
        self.stalls[name] = {w: int(p) for w, p in re.findall(r"(\w+) (\d+) \(", stall)}

    def sale(self, buyer, seller, ware, points, price, payment, change):
        payment, change = coins(payment), coins(change or "")
        assert value(payment) - value(change) == int(price)
        assert not payment - self.purses[buyer] and not change - self.purses[seller]
        if self.stalls:
            assert self.stalls[seller].pop(ware) == int(price)
        self.purses[buyer] += change
        self.purses[buyer] -= payment
        self.purses[seller] += payment
        self.purses[seller] -= change
        self.record += [seller] * payment[CURSED] + [buyer] * change[CURSED]
        self.scores[buyer] += int(points)
        self.moved.append(buyer)
        self.seen.update(forced=payment[CURSED], dragged=change[CURSED])

    def night(self, holder):
        assert sorted(self.moved) == sorted(self.purses)
        assert [name for name, purse in self.purses.items() if purse[CURSED]] == [holder]
        self.scores[holder] -= 2
        if self.day % 3 == 0:
            self.record = self.record[:-2] or self.record[:1]
            home = self.record[-1]
            self.purses[holder] -= Counter([CURSED])
            self.purses[home] += Counter([CURSED])
            self.scores[home] -= 5
            self.stalls = {}
            self.expected = f"and bites {home} (-5)!"

    def offers(self):
        """Returns each offer that Pip can afford, and whether the seller can change it."""
        return [
            (seller, ware, payment, sum(payment) - price in map(sum, handfuls(self.purses[seller])))
            for seller, stall in self.stalls.items() if seller != "Pip"
            for ware, price in stall.items()
            for payment in sorted(handfuls(self.purses["Pip"])) if sum(payment) >= price
        ]

    def move(self):
        seller, ware, payment, works = self.dice.choice(self.offers())
        self.expected = f"Pip buys {seller}'s {ware}" if works else f"{seller} can't make"
        self.seen["bought" if works else "refused"] += 1
        return f"buy {ware} {' '.join(map(str, payment))}"

    def read(self, line):
        """Checks one line, and returns the answer if it's a prompt."""
        if self.expected:
            assert self.expected in line
            self.expected = None
        else:
            assert "and bites" not in line or self.day == 0
        line = line.replace(" (you)", "")
        if line.startswith("=== Day"):
            self.day, self.moved = self.day + 1, []
        elif found := re.fullmatch(r"  (\w+) +(\d+) +(-?\d+) +(-?\d+)", line):
            assert int(found[2]) + int(found[3]) == int(found[4]) == self.scores[found[1]]
        elif found := re.fullmatch(r"[> ] (\w+) +(-?\d+)  (.+?)  +(.+)", line):
            if found[1] not in self.purses:
                self.purses[found[1]] = coins(found[3])
                self.record += [found[1]] * coins(found[3])[CURSED]
            self.board_row(*found.groups())
        elif found := re.fullmatch(r"Record: (.+)\*   \(home: (\w+)\)", line):
            assert re.findall(r"\w+", found[1]) == self.record[-6:]
            assert found[2] == self.record[-3:][0]
        elif found := re.fullmatch(
            r"(\w+) buys (\w+)'s (\w+) \(\+(\d)\) for (\d+): pays (.+) (?:exactly|and gets (.+) back)\.",
            line,
        ):
            self.sale(*found.groups())
        elif found := re.fullmatch(r"(\w+) (passes|can't buy anything)\.", line):
            assert found[1] != "Pip" or not any(works for *_, works in self.offers())
            self.moved.append(found[1])
        elif found := re.match(r"Night \d+: the coin whispers in (\w+)'s", line):
            self.night(found[1])
        elif found := re.fullmatch(r"(.+) (wins the fair|share the win)!", line):
            best = max(self.scores.values())
            assert set(found[1].split(" and ")) == {n for n in self.purses if self.scores[n] == best}
            assert self.day == 12
            self.seen["finished"] += 1
        elif line.startswith("Your move?"):
            return self.move()
        elif found := re.match(r"Which change\? .* (\d+)\)", line):
            self.seen["chose change"] += 1
            return str(self.dice.randint(1, int(found[1])))


def play(seed, seen):
    audit = Audit(seed, seen)
    command = [os.environ["PROGRAM"], "--seed", str(seed)] + ["--easy"] * (seed % 2)
    with subprocess.Popen(command, stdin=subprocess.PIPE, stdout=subprocess.PIPE, text=True) as game:
        for line in game.stdout:
            try:
                answer = audit.read(line.rstrip("\n"))
            except AssertionError as error:
                raise AssertionError(f"fair {seed}, day {audit.day}: {line}") from error
            if answer:
                print(answer, file=game.stdin, flush=True)
    assert game.returncode == 0


signal.alarm(300)  # A prompt that was never flushed would leave both sides waiting.
seen = Counter()
for seed in range(100):
    play(seed, seen)
print(dict(seen))
assert seen["finished"] == 100
assert all(seen[event] for event in ["bought", "refused", "forced", "dragged", "chose change"])
