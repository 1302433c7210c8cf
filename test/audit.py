#!/usr/bin/env python3
"""Plays the built game through pipes, and checks what it prints against books kept here.

The books follow the rules in README.md and share nothing with the program. The player asks
for the ways to pay at each turn, and makes random offers and swaps, most of which must be refused.
In some fairs the player keeps coins, and changes the list at either prompt. Some are only watched.
"""
import os
import random
import re
import resource
import signal
import subprocess
from collections import Counter
from copy import deepcopy
from functools import partial

from auditing.rules import (
    CURSED, POINTS, PRICES, SELLER, STALLS, cells, coins, faces, moves, on_menu, plain_purchases,
    sparing, value, ways_to_make, ways_to_swap,
)

PLAYED = range(100)
WATCHED = range(100, 120)
KEEPING = range(1030, 1090)  # About one fair in 60 shows a shortened menu, and these have several.

# Each of these has to come up in some fair, or the checks on it would pass without being tried.
EVENTS = [
    *["bought", "refused", "forced", "dragged", "way of more than 5 coins"],
    *["swap refused", "forced_by_swap", "dragged_by_swap"],
    *["chose change", "chose coins to swap", "keep at the menu"],
    *["menu cut", "menu of only kept coins", "menu of both groups"],
    *["spared the menu", "had to give a kept coin", "poor stall had nothing as good"],
    *[
        f"{name} {event}"
        for name in STALLS
        for event in ["first owner", "swaps", "passes", "can't buy or swap"]
    ],
]


class Audit:
    def __init__(self, seed, is_watching, is_keeping, seen):
        self.dice, self.is_watching, self.seen = random.Random(seed), is_watching, seen
        self.purses, self.scores, self.record = {}, Counter(), []
        self.prices, self.sold = {}, set()  # since the last delivery
        self.day, self.expected, self.news = 0, None, []
        self.waiting, self.passes, self.purchases, self.rows = [], [], [], 0  # today
        self.questions, self.reply, self.judge_reply = [], [], None
        self.moves = None  # Pip's, worked out once a turn
        self.menu, self.chosen_change = [], None
        self.is_keeping, self.kept, self.kept_at_menu = is_keeping, set(), None
        self.won, self.standings = Counter(), []

    def order(self):
        seats = list(STALLS)
        return [seats[(self.day - 1 + turn) % 4] for turn in range(4)]

    def for_sale(self, sold):
        return {ware: self.prices[ware] for ware in SELLER if ware not in sold}

    def see_price(self, ware, points, price):
        assert int(points) == POINTS[ware] and int(price) in PRICES[POINTS[ware]]
        assert self.prices.setdefault(ware, int(price)) == int(price)

    def take_turn(self, name):
        assert self.waiting[:1] == [name]
        del self.waiting[0]
        self.moves = None

    def dawn(self, day, returns):
        assert not self.waiting and int(day) == self.day + 1
        self.day += 1
        assert returns == ["TONIGHT", f"on night {self.day + 2}", "tomorrow night"][self.day % 3]
        self.waiting = self.order()
        self.plan_questions()

    def board_row(self, arrow, name, score, purse, stall):
        if name not in self.purses:
            self.purses[name] = coins(purse)
            if self.purses[name][CURSED]:
                self.record.append(name)
                self.seen[f"{name} first owner"] += 1
        assert name == self.order()[self.rows % 4] and (arrow == ">") == (name == self.waiting[0])
        self.rows += 1
        assert int(score) == self.scores[name]
        assert self.purses[name] == coins(purse)
        lots = re.findall(r"(\w+) (\d+) \(\+(\d)\)", stall)
        assert [ware for ware, *_ in lots] == [w for w in STALLS[name] if w not in self.sold]
        for ware, price, points in lots:
            self.see_price(ware, points, price)

    def no_sale(self, name, words):
        # The board may not have shown a new delivery's prices yet, so this is judged at night.
        self.take_turn(name)
        self.passes.append((name, words, deepcopy(self.purses), set(self.sold)))

    def judge_passes(self):
        for name, words, purses, sold in self.passes:
            could_move = any(changes for *_, changes in moves(name, purses, self.for_sale(sold)))
            assert could_move == (words == "passes"), f"{name} {words}"
            self.seen[f"{name} {words}"] += 1
        self.passes = []

    def poor(self):
        with_turns = STALLS if self.day < 12 else self.waiting
        return {name for name in with_turns if value(self.purses[name]) < 10}

    def judge_purchase(self, buyer, ware, payment, poor, purses, sold):
        prices = self.for_sale(sold)
        plain = plain_purchases(buyer, purses, prices)
        if (ware, payment) in plain and SELLER[ware] not in poor:
            for other, _ in plain:
                if SELLER[other] in poor:
                    is_as_good = POINTS[other] >= POINTS[ware] and prices[other] <= prices[ware]
                    assert not is_as_good, f"{buyer} bought {ware}, and not {other}"
                    self.seen["poor stall had nothing as good"] += 1

    def sale(self, buyer, seller, ware, points, price, payment, change):
        payment, change = coins(payment), coins(change or "")
        assert value(payment) - value(change) == int(price)
        assert seller == SELLER[ware] and ware not in self.sold
        self.see_price(ware, points, price)
        if buyer != "Pip" or self.is_watching:  # Like a pass, this is judged at night.
            position = self.poor(), deepcopy(self.purses), set(self.sold)
            self.purchases.append((buyer, ware, tuple(sorted(payment.elements())), *position))
        self.trade(buyer, seller, payment, change, ways_to_make(self.purses[seller], value(change)))
        self.sold.add(ware)
        self.scores[buyer] += int(points)
        self.won[buyer] += int(points)

    def swap(self, trader, rival, payment, change):
        payment, change = coins(payment), coins(change)
        assert value(payment) == value(change) > 0 and not payment & change
        choices = ways_to_swap(self.purses[rival], list(payment.elements()))
        self.trade(trader, rival, payment, change, choices)
        self.seen[f"{trader} swaps"] += 1
        self.seen.update(forced_by_swap=payment[CURSED], dragged_by_swap=change[CURSED])

    def trade(self, buyer, seller, payment, change, choices):
        self.take_turn(buyer)
        assert buyer != seller
        assert not payment - self.purses[buyer] and not change - self.purses[seller]
        if self.chosen_change is not None:
            assert seller == "Pip" and change == self.chosen_change
        elif seller == "Pip" and not self.is_watching:
            assert on_menu(choices, self.kept) == {tuple(sorted(change.elements()))}
            self.seen["spared the menu"] += len(choices) > 1
            self.seen["had to give a kept coin"] += bool(self.kept & set(change))
        self.chosen_change = None
        is_stripped = change == self.purses[seller] and change.total() > payment.total()
        self.purses[buyer] += change
        self.purses[buyer] -= payment
        self.purses[seller] += payment
        self.purses[seller] -= change
        self.record += [seller] * payment[CURSED] + [buyer] * change[CURSED]
        if payment[CURSED]:
            self.news.append(f"  * {buyer} forces the cursed coin on {seller}!")
        if change[CURSED]:
            self.news.append(f"  * The cursed coin comes out in {buyer}'s change!")
        if is_stripped:
            self.news.append(f"  * That takes every coin that {seller} had.")
        self.seen.update(forced=payment[CURSED], dragged=change[CURSED])

    def night(self, day, holder):
        assert int(day) == self.day and not self.waiting
        self.judge_passes()
        while self.purchases:
            self.judge_purchase(*self.purchases.pop())
        assert [name for name, purse in self.purses.items() if purse[CURSED]] == [holder]
        self.scores[holder] -= 2
        if self.day % 3 == 0:
            self.record = self.record[:-2] or self.record[:1]
            home = self.record[-1]
            self.purses[holder] -= Counter([CURSED])
            self.purses[home] += Counter([CURSED])
            self.scores[home] -= 5
            self.prices, self.sold = {}, set()
            route = "finds it's already home" if home == holder else "rolls home in the dark"
            self.expected = f"  * It {route}, and bites {home} (-5)!"

    def result_row(self, name, wares, curse, score):
        assert int(wares) == self.won[name]
        assert int(wares) + int(curse) == int(score) == self.scores[name]
        self.standings.append(name)

    def verdict(self, winners):
        assert self.day == 12
        assert self.standings == sorted(STALLS, key=lambda name: -self.scores[name])
        best = max(self.scores.values())
        assert set(winners.split(" and ")) == {n for n in self.purses if self.scores[n] == best}
        self.seen["finished"] += 1

    def pips_moves(self):
        if self.moves is None:
            self.moves = list(moves("Pip", self.purses, self.for_sale(self.sold)))
        return self.moves

    def judge_ways(self, only, lines):
        expected = []
        for verb, other, points, payment, changes in self.pips_moves():
            if changes and only in (None, verb.split()[1]):
                cursed = [CURSED in change for change in changes]
                warning = (
                    [f"curses {other}"] if CURSED in payment
                    else ["drags the coin out"] if all(cursed)
                    else ["risks the coin"] * any(cursed)
                )
                home = (self.record + ["its next owner"])[-3:][0]
                warning = [f"{words} (home: {home})" for words in warning]
                back = ["exact"] if changes == {()} else sorted(map(faces, changes))
                expected.append([f"{verb} {faces(payment)}", f"+{points}", back, *warning])
                self.seen["way of more than 5 coins"] += len(payment) > 5
        if not expected:
            wish = "buy that" if only in SELLER else f"swap with {only.title()}"
            assert lines == [f"You have no way to {wish}."]
            return
        listed = [cells(line) for line in lines]
        for row in listed:
            row[2] = sorted(row[2].removeprefix("get ").split(" or "))
        assert sorted(listed) == sorted(expected), f"ways {only or ''}"
        names = list(SELLER) + ["mab", "osric", "wren"]
        places = [(names.index(row[0].split()[1]), value(coins(row[0]))) for row in listed]
        assert places == sorted(places)

    def judge_hint(self, lines):
        allowed = [f"{verb} {faces(paid)}" for verb, *_, paid, works in self.pips_moves() if works]
        assert lines in [[f"Hint: {move}"] for move in allowed + ["pass"]]

    def judge_record(self, lines):
        assert lines == [self.record_line(len(self.record))]

    def record_line(self, links):
        owners = list(self.record)
        home = max(len(owners) - 3, 0)
        owners[home] = f"[{owners[home]}]"
        shown = ["..."] * (len(owners) > links) + owners[-links:]
        return f"Record: {' > '.join(shown)}*   (home: {self.record[home]})"

    def keeping_line(self):
        return f"Keeping: {faces(self.kept) or 'nothing'}"

    def wild_keep(self):
        """Draws any list to keep, which may be refused, or just asks for the present one."""
        words = self.dice.choices([2, 3, 5, 7, 11] * 3 + [CURSED, 4], k=self.dice.randint(0, 3))
        if self.dice.random() < 0.1:
            words, self.kept = ["none"], set()
        elif words and not {4, CURSED} & set(words):
            self.kept = set(words)
        self.news.append(
            "The coins are 2, 3, 5, 7, 11 and the cursed 13. Put spaces between them." if 4 in words
            else "Nobody keeps the cursed coin." if CURSED in words
            else self.keeping_line()
        )
        return " ".join(map(str, ["keep", *words]))

    def wild_offer(self):
        """Draws any offer, and returns it if it must fail before change is counted."""
        ware = self.dice.choice(list(SELLER))
        payment = Counter(self.dice.choices([2, 3, 5, 7, 11, CURSED], k=self.dice.randint(1, 2)))
        if ware in self.sold:
            self.expected = f"{SELLER[ware]} has sold out of {ware}."
        elif SELLER[ware] == "Pip":
            self.expected = "You can't buy from your own stall."
        elif payment - self.purses["Pip"]:
            self.expected = "You don't have those coins."
        elif value(payment) < self.prices[ware]:
            self.expected = f"That comes to {value(payment)}, and the price is {self.prices[ware]}."
        else:
            return None
        return f"buy {ware} {faces(payment.elements())}"

    def wild_swap(self):
        """Draws any swap, which may or may not work."""
        rival = self.dice.choice(list(STALLS))
        payment = self.dice.choices([2, 3, 5, 7, 11, CURSED], k=self.dice.randint(1, 2))
        if rival == "Pip":
            self.expected = "You can't swap with yourself."
        elif Counter(payment) - self.purses["Pip"]:
            self.expected = "You don't have those coins."
        else:
            return self.offer_swap(rival, payment)
        return f"swap {rival} {faces(payment)}"

    def offer_swap(self, rival, payment):
        if ways_to_swap(self.purses[rival], payment):
            self.expected = f"Pip swaps with {rival}: pays {faces(payment)} and gets "
        else:
            held = faces(self.purses[rival].elements()) or "nothing"
            self.expected = f"{rival} can't make {sum(payment)} in other coins from {held}."
            self.seen["swap refused"] += 1
        return f"swap {rival} {faces(payment)}"

    def move(self):
        assert self.waiting[0] == "Pip"
        affordable = self.pips_moves()
        assert any(changes for *_, changes in affordable)
        if self.questions:
            question, self.judge_reply = self.questions.pop()
            return question
        if self.is_keeping and self.dice.random() < 0.2:
            return self.wild_keep()
        if self.dice.random() < 0.2 and (offer := self.wild_offer()):
            return offer
        if self.dice.random() < 0.1:
            return self.wild_swap()
        if self.dice.random() < 0.05:
            self.expected = "Pip passes."
            return "pass"
        verb, seller, _, payment, works = self.dice.choice(affordable)
        if verb.startswith("swap"):
            return self.offer_swap(seller, payment)
        ware = verb.removeprefix("buy ")
        bought = f"Pip buys {seller}'s {ware} (+{POINTS[ware]}) for {self.prices[ware]}"
        self.expected = f"{bought}: pays {faces(payment)} " if works else f"{seller} can't make"
        self.seen["bought" if works else "refused"] += 1
        return f"buy {ware} {' '.join(map(str, payment))}"

    def plan_questions(self):
        ware = self.dice.choice(list(SELLER))
        rival = self.dice.choice(list(STALLS)).lower()
        self.questions = [
            ("ways", partial(self.judge_ways, None)),
            (f"ways {ware}", partial(self.judge_ways, ware)),
            (f"{self.dice.choice(['ways', 'swap'])} {rival}", partial(self.judge_ways, rival)),
            ("hint", self.judge_hint),
            ("record", self.judge_record),
        ]

    def choose_change(self, count):
        (paid, ware, owed), *rows = self.menu
        purse = self.purses["Pip"]
        if ware:
            self.see_price(ware, POINTS[ware], value(coins(paid)) - int(owed))
            ways = ways_to_make(purse, int(owed))
        else:
            assert value(coins(paid)) == int(owed)
            ways = ways_to_swap(purse, list(coins(paid).elements()))
        self.seen["menu cut"] += on_menu(ways, self.kept_at_menu) != ways
        self.seen["menu of only kept coins"] += all(self.kept_at_menu & set(way) for way in ways)
        self.seen["menu of both groups"] += (
            on_menu(ways, self.kept_at_menu) != sparing(ways, self.kept_at_menu)
        )
        ways = on_menu(ways, self.kept_at_menu)
        assert [int(number) for number, *_ in rows] == list(range(1, count + 1)) and count > 1
        assert sorted(give for _, give, *_ in rows) == sorted(map(faces, ways))
        for _, give, left, named in rows:
            assert coins(left) == purse - coins(give) + coins(paid)
            given_up = faces(coin for coin in coins(give).elements() if coin in self.kept_at_menu)
            assert named == (given_up or None), f"give {give} gives up kept {given_up or 'nothing'}"
        if self.is_keeping and self.dice.random() < 0.3:
            self.seen["keep at the menu"] += 1
            return self.wild_keep()
        number, give, *_ = self.dice.choice(rows)
        self.expected = f"Pip's {ware} " if ware else f"swaps with Pip: pays {paid} "
        self.chosen_change = coins(give)
        self.seen["chose change" if ware else "chose coins to swap"] += 1
        return number

    def read(self, line):
        """Checks one line, and returns the answer if it's a prompt."""
        if self.judge_reply:
            if not line.startswith("Your move?"):
                self.reply.append(line)
                return None
            self.judge_reply(self.reply)
            self.reply, self.judge_reply = [], None
        if self.news:
            assert line == self.news.pop(0)
            return None
        was_expected = self.expected is not None
        if was_expected:
            assert self.expected in line
            self.expected = None
        else:
            assert not re.search("and bites|cursed coin|takes every coin", line) or self.day == 0
        assert not line.startswith("Keeping:")
        line = line.replace(" (you)", "")
        if found := re.fullmatch(r"=== Day (\d+) of 12\. The coin returns (.+)\. ===", line):
            self.dawn(*found.groups())
        elif found := re.fullmatch(r"  (\w+) +(\d+) +(-?\d+) +(-?\d+)", line):
            self.result_row(*found.groups())
        elif found := re.fullmatch(r"([> ]) (\w+) +(-?\d+)  (.+?)  +(.+)", line):
            self.board_row(*found.groups())
        elif line.startswith("Record:"):
            assert line == self.record_line(6)
            self.news += [self.keeping_line()] * bool(self.kept)
        elif found := re.fullmatch(
            r"(\w+) buys (\w+)'s (\w+) \(\+(\d)\) for (\d+): pays (.+) (?:exactly|and gets (.+) back)\.",
            line,
        ):
            self.sale(*found.groups())
        elif found := re.fullmatch(r"(\w+) swaps with (\w+): pays (.+) and gets (.+) back\.", line):
            self.swap(*found.groups())
        elif found := re.fullmatch(r"(\w+) (passes|can't buy or swap)\.", line):
            assert found[0] != "Pip passes." or was_expected or self.is_watching
            self.no_sale(*found.groups())
        elif found := re.match(r"Night (\d+): the coin whispers in (\w+)'s purse \(-2\)", line):
            self.night(*found.groups())
        elif found := re.fullmatch(r"(.+) (wins the fair|share the win)!", line):
            self.verdict(found[1])
        elif line.startswith("Your move?"):
            return self.move()
        elif found := re.match(r"\w+ pays (.+) for your (\w+), and you owe (\d+) in change", line):
            self.menu, self.kept_at_menu = [found.groups()], self.kept
        elif found := re.fullmatch(r"\w+ hands you (.+), and you owe (\d+) in other coins:", line):
            self.menu, self.kept_at_menu = [(found[1], None, found[2])], self.kept
        elif found := re.fullmatch(
            r" +(\d+)\) +give (.+?) +leaving you (.+?)(?:  +gives up kept (.+))?", line
        ):
            self.menu.append(found.groups())
        elif found := re.match(r"Which change\? .* (\d+)\)", line):
            return self.choose_change(int(found[1]))


def play(seed, seen, is_watching=False, is_keeping=False):
    audit = Audit(seed, is_watching, is_keeping, seen)
    command = [os.environ["PROGRAM"], "--seed", str(seed)]
    command += ["--easy"] * (seed % 2) + ["--watch"] * is_watching
    with subprocess.Popen(command, stdin=subprocess.PIPE, stdout=subprocess.PIPE, text=True) as game:
        for line in game.stdout:
            try:
                answer = audit.read(line.rstrip("\n"))
            except AssertionError as error:
                raise AssertionError(f"fair {seed}, day {audit.day}: {line}") from error
            if answer:
                print(answer, file=game.stdin, flush=True)
    assert game.returncode == 0


def seconds_used():
    """Returns the processor time of the games so far, which a busy machine hardly changes."""
    usage = resource.getrusage(resource.RUSAGE_CHILDREN)
    return usage.ru_utime + usage.ru_stime


def main():
    signal.alarm(300)  # A prompt that was never flushed would leave both sides waiting.
    seen = Counter()
    for seed in PLAYED:
        play(seed, seen)
    for seed in WATCHED:
        start = seconds_used()
        play(seed, seen, is_watching=True)
        assert seconds_used() - start < 1, f"fair {seed} is slow to watch"
    for seed in KEEPING:
        play(seed, seen, is_keeping=True)
    print(dict(seen))
    assert seen["finished"] == len(PLAYED) + len(WATCHED) + len(KEEPING)
    for event in EVENTS:
        assert seen[event], f"no fair had this: {event}"


if __name__ == "__main__":
    main()
