#!/usr/bin/env python3
"""Plays the built game through pipes, and checks what it prints against books kept here.

The books follow the rules in README.md and share nothing with the program. The player makes random
offers, most of which must be refused. Some fairs are only watched.
"""
import os
import random
import re
import signal
import subprocess
from collections import Counter
from copy import deepcopy
from itertools import combinations

CURSED = 13
STALLS = {  # The traders in their seats, each with wares of 2, 3 and 4 points.
    "Pip": ["twine", "candles", "lantern"],
    "Mab": ["eggs", "figs", "honey"],
    "Osric": ["nails", "ink", "kettle"],
    "Wren": ["ribbon", "dice", "mask"],
}
SELLER = {ware: seller for seller, wares in STALLS.items() for ware in wares}
POINTS = {ware: points for wares in STALLS.values() for points, ware in enumerate(wares, 2)}
PRICES = {2: range(2, 7), 3: range(5, 10), 4: range(8, 13)}


def coins(text):
    return Counter(int(face) for face in re.findall(r"\d+", text))


def value(purse):
    return sum(purse.elements())


def handfuls(purse):
    held = sorted(purse.elements())
    return {part for size in range(len(held) + 1) for part in combinations(held, size)}


def offers(buyer, purses, prices):
    """Yields each ware and payment that the buyer can afford, with the ways to change it."""
    payments = sorted(handfuls(purses[buyer]))
    for ware, price in prices.items():
        if SELLER[ware] != buyer:
            changes = handfuls(purses[SELLER[ware]])
            for payment in payments:
                if (owed := sum(payment) - price) >= 0:
                    yield ware, payment, {change for change in changes if sum(change) == owed}


class Audit:
    def __init__(self, seed, is_watching, seen):
        self.dice, self.is_watching, self.seen = random.Random(seed), is_watching, seen
        self.purses, self.scores, self.record = {}, Counter(), []
        self.prices, self.sold = {}, set()  # since the last delivery
        self.day, self.expected = 0, None
        self.waiting, self.passes, self.rows = [], [], 0  # today

    def order(self):
        seats = list(STALLS)
        return [seats[(self.day - 1 + turn) % 4] for turn in range(4)]

    def for_sale(self, sold):
        return {ware: self.prices[ware] for ware in SELLER if ware not in sold}

    def see_price(self, ware, points, price):
        assert int(points) == POINTS[ware] and int(price) in PRICES[POINTS[ware]]
        assert self.prices.setdefault(ware, int(price)) == int(price)

    def take_turn(self, name):
        assert self.waiting[:1] == [name]
        del self.waiting[0]

    def dawn(self, day, returns):
        assert not self.waiting and int(day) == self.day + 1
        self.day += 1
        assert returns == ["TONIGHT", f"on night {self.day + 2}", "tomorrow night"][self.day % 3]
        self.waiting = self.order()

    def board_row(self, arrow, name, score, purse, stall):
        if name not in self.purses:
            self.purses[name] = coins(purse)
            if self.purses[name][CURSED]:
                self.record.append(name)
                self.seen[f"{name} first owner"] += 1
        assert name == self.order()[self.rows % 4] and (arrow == ">") == (name == self.waiting[0])
        self.rows += 1
        assert int(score) == self.scores[name]
        assert self.purses[name] == coins(purse)
        lots = re.findall(r"(\w+) (\d+) \(\+(\d)\)", stall)
        assert [ware for ware, *_ in lots] == [w for w in STALLS[name] if w not in self.sold]
        for ware, price, points in lots:
            self.see_price(ware, points, price)

    def no_sale(self, name, words):
        # The board may not have shown a new delivery's prices yet, so this is judged at night.
        self.take_turn(name)
        self.passes.append((name, words, deepcopy(self.purses), set(self.sold)))

    def judge_passes(self):
        for name, words, purses, sold in self.passes:
            could_buy = any(changes for *_, changes in offers(name, purses, self.for_sale(sold)))
            assert could_buy == (words == "passes"), f"{name} {words}"
            self.seen[f"{name} {words}"] += 1
        self.passes = []

    def sale(self, buyer, seller, ware, points, price, payment, change):
        self.take_turn(buyer)
        payment, change = coins(payment), coins(change or "")
        assert value(payment) - value(change) == int(price)
        assert not payment - self.purses[buyer] and not change - self.purses[seller]
        assert buyer != seller == SELLER[ware] and ware not in self.sold
        self.see_price(ware, points, price)
        self.sold.add(ware)
        self.purses[buyer] += change
        self.purses[buyer] -= payment
        self.purses[seller] += payment
        self.purses[seller] -= change
        self.record += [seller] * payment[CURSED] + [buyer] * change[CURSED]
        self.scores[buyer] += int(points)
        self.seen.update(forced=payment[CURSED], dragged=change[CURSED])

    def night(self, day, holder):
        assert int(day) == self.day and not self.waiting
        self.judge_passes()
        assert [name for name, purse in self.purses.items() if purse[CURSED]] == [holder]
        self.scores[holder] -= 2
        if self.day % 3 == 0:
            self.record = self.record[:-2] or self.record[:1]
            home = self.record[-1]
            self.purses[holder] -= Counter([CURSED])
            self.purses[home] += Counter([CURSED])
            self.scores[home] -= 5
            self.prices, self.sold = {}, set()
            self.expected = f"and bites {home} (-5)!"

    def move(self):
        assert self.waiting[0] == "Pip"
        affordable = list(offers("Pip", self.purses, self.for_sale(self.sold)))
        assert any(changes for *_, changes in affordable)
        if self.dice.random() < 0.05:
            self.expected = "Pip passes."
            return "pass"
        ware, payment, works = self.dice.choice(affordable)
        seller = SELLER[ware]
        self.expected = f"Pip buys {seller}'s {ware}" if works else f"{seller} can't make"
        self.seen["bought" if works else "refused"] += 1
        return f"buy {ware} {' '.join(map(str, payment))}"

    def read(self, line):
        """Checks one line, and returns the answer if it's a prompt."""
        was_expected = self.expected is not None
        if was_expected:
            assert self.expected in line
            self.expected = None
        else:
            assert "and bites" not in line or self.day == 0
        line = line.replace(" (you)", "")
        if found := re.fullmatch(r"=== Day (\d+) of 12\. The coin returns (.+)\. ===", line):
            self.dawn(*found.groups())
        elif found := re.fullmatch(r"  (\w+) +(\d+) +(-?\d+) +(-?\d+)", line):
            assert int(found[2]) + int(found[3]) == int(found[4]) == self.scores[found[1]]
        elif found := re.fullmatch(r"([> ]) (\w+) +(-?\d+)  (.+?)  +(.+)", line):
            self.board_row(*found.groups())
        elif found := re.fullmatch(r"Record: (.+)\*   \(home: (\w+)\)", line):
            assert re.findall(r"\w+", found[1]) == self.record[-6:]
            assert found[2] == self.record[-3:][0]
        elif found := re.fullmatch(
            r"(\w+) buys (\w+)'s (\w+) \(\+(\d)\) for (\d+): pays (.+) (?:exactly|and gets (.+) back)\.",
            line,
        ):
            self.sale(*found.groups())
        elif found := re.fullmatch(r"(\w+) (passes|can't buy anything)\.", line):
            assert found[0] != "Pip passes." or was_expected or self.is_watching
            self.no_sale(*found.groups())
        elif found := re.fullmatch(r"Night (\d+): the coin whispers in (\w+)'s purse \(-2\)\.", line):
            self.night(*found.groups())
        elif found := re.fullmatch(r"(.+) (wins the fair|share the win)!", line):
            best = max(self.scores.values())
            assert set(found[1].split(" and ")) == {n for n in self.purses if self.scores[n] == best}
            assert self.day == 12
            self.seen["finished"] += 1
        elif line.startswith("Your move?"):
            return self.move()
        elif found := re.match(r"Which change\? .* (\d+)\)", line):
            self.seen["chose change"] += 1
            return str(self.dice.randint(1, int(found[1])))


def play(seed, is_watching, seen):
    audit = Audit(seed, is_watching, seen)
    command = [os.environ["PROGRAM"], "--seed", str(seed)]
    command += ["--easy"] * (seed % 2) + ["--watch"] * is_watching
    with subprocess.Popen(command, stdin=subprocess.PIPE, stdout=subprocess.PIPE, text=True) as game:
        for line in game.stdout:
            try:
                answer = audit.read(line.rstrip("\n"))
            except AssertionError as error:
                raise AssertionError(f"fair {seed}, day {audit.day}: {line}") from error
            if answer:
                print(answer, file=game.stdin, flush=True)
    assert game.returncode == 0


signal.alarm(300)  # A prompt that was never flushed would leave both sides waiting.
seen = Counter()
for seed in range(120):
    play(seed, seed >= 100, seen)
print(dict(seen))
assert seen["finished"] == 120
assert all(seen[event] for event in ["bought", "refused", "forced", "dragged", "chose change"])
for name in STALLS:
    assert all(seen[f"{name} {event}"] for event in ["first owner", "passes", "can't buy anything"])
