"""The rules of the fair, worked out the slow and obvious way.

These follow README.md and share nothing with the program, however alike they look. A purse is a
Counter of coins' values, and a handful or a way to make change is a sorted tuple of them.
"""
import re
from collections import Counter
from functools import cache
from itertools import combinations

CURSED = 13
STALLS = {  # The traders in their seats, each with wares of 2, 3 and 4 points.
    "Pip": ["twine", "candles", "lantern"],
    "Mab": ["eggs", "figs", "honey"],
    "Osric": ["nails", "ink", "kettle"],
    "Wren": ["ribbon", "dice", "mask"],
}
SELLER = {ware: seller for seller, wares in STALLS.items() for ware in wares}
POINTS = {ware: points for wares in STALLS.values() for points, ware in enumerate(wares, 2)}
PRICES = {2: range(2, 7), 3: range(5, 10), 4: range(8, 13)}


def coins(text):
    return Counter(int(face) for face in re.findall(r"\d+", text))


def value(purse):
    return sum(purse.elements())


def as_handful(purse):
    return tuple(sorted(purse.elements()))


def handfuls(purse):
    return subsets(as_handful(purse))


@cache
def subsets(held):
    return {part for size in range(len(held) + 1) for part in combinations(held, size)}


def ways_to_make(purse, amount):
    return {handful for handful in handfuls(purse) if sum(handful) == amount}


def faces(handful):
    return " ".join("13*" if coin == CURSED else str(coin) for coin in sorted(handful))


def offers(buyer, purses, prices):
    """Yields each ware and payment that the buyer can afford, with the ways to change it."""
    payments = sorted(handfuls(purses[buyer]))
    for ware, price in prices.items():
        if SELLER[ware] != buyer:
            changes = handfuls(purses[SELLER[ware]])
            for payment in payments:
                if (owed := sum(payment) - price) >= 0:
                    yield ware, payment, {change for change in changes if sum(change) == owed}


def plain_purchases(buyer, purses, prices):
    return [
        (ware, payment) for ware, payment, changes in offers(buyer, purses, prices)
        if changes and not any(CURSED in handful for handful in [payment, *changes])
    ]


def ways_to_swap(purse, payment):
    return {way for way in ways_to_make(purse, sum(payment)) if not set(way) & set(payment)}


def swaps(trader, purses):
    """Yields each rival and handful that the trader could offer, with the ways to match it."""
    for rival in STALLS:
        if rival != trader:
            for payment in sorted(handfuls(purses[trader]) - {()}):
                yield rival, payment, ways_to_swap(purses[rival], payment)


def sparing(group, kept):
    return {way for way in group if not kept & set(way)} or group


def on_menu(ways, kept):
    cursed = {way for way in ways if CURSED in way}
    return sparing(cursed, kept) | sparing(ways - cursed, kept)


def moves(trader, purses, prices):
    """Yields each offer and swap as its command, other trader, points, payment and changes."""
    for ware, payment, changes in offers(trader, purses, prices):
        yield f"buy {ware}", SELLER[ware], POINTS[ware], payment, changes
    for rival, payment, changes in swaps(trader, purses):
        yield f"swap {rival.lower()}", rival, 0, payment, changes
