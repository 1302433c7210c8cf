"""The audit's own account of a fair. Each event is checked against it, and then entered."""
from collections import Counter, namedtuple
from copy import deepcopy
from functools import partial

from .due import Line, LineWith
from .rules import (
    CURSED, POINTS, PRICES, SELLER, STALLS, as_handful, moves, on_menu, plain_purchases, value,
    ways_to_make, ways_to_swap,
)

# How things stood at the start of a turn.
Position = namedtuple("Position", "purses sold poor")


class Books:
    def __init__(self, player, due, seen):
        self.player = player  # None if the fair is only watched
        self.due, self.seen = due, seen
        self.purses, self.record = {}, []
        self.scores, self.won = Counter(), Counter()
        self.prices, self.sold = {}, set()  # since the last delivery
        self.day, self.waiting, self.until_night = 0, [], []
        self.kept, self.chosen_change = set(), None  # as the player has typed them
        self.known_moves = None

    def order(self):
        seats = list(STALLS)
        return [seats[(self.day - 1 + turn) % 4] for turn in range(4)]

    def for_sale(self, sold):
        return {ware: self.prices[ware] for ware in SELLER if ware not in sold}

    def poor(self):
        with_turns = STALLS if self.day < 12 else self.waiting
        return {name for name in with_turns if value(self.purses[name]) < 10}

    def players_moves(self):
        """Returns all that the player could offer. This is slow, so it's done once a turn."""
        if self.known_moves is None:
            self.known_moves = list(moves(self.player, self.purses, self.for_sale(self.sold)))
        return self.known_moves

    def see_purse(self, name, purse):
        if name not in self.purses:
            self.purses[name] = purse
            if purse[CURSED]:
                self.record.append(name)
                self.seen[f"{name} first owner"] += 1
        assert self.purses[name] == purse

    def see_price(self, ware, points, price):
        assert points == POINTS[ware] and price in PRICES[points]
        assert self.prices.setdefault(ware, price) == price

    def dawn(self, day):
        assert not self.waiting and day == self.day + 1
        self.day = day
        self.waiting = self.order()

    def take_turn(self, name):
        assert self.waiting[:1] == [name]
        del self.waiting[0]
        self.known_moves = None

    def put_off(self, check, *move):
        """Checks a move at night, since the board may not have shown a delivery's prices yet."""
        position = Position(deepcopy(self.purses), set(self.sold), self.poor())
        self.until_night.append(partial(check, position, *move))

    def no_trade(self, name, words):
        self.put_off(self.check_pass, name, words)
        self.take_turn(name)

    def check_pass(self, position, name, words):
        offers = moves(name, position.purses, self.for_sale(position.sold))
        assert any(changes for *_, changes in offers) == (words == "passes"), f"{name} {words}"
        self.seen[f"{name} {words}"] += 1

    def sale(self, buyer, seller, ware, points, price, payment, change):
        assert value(payment) - value(change) == price
        assert seller == SELLER[ware] and ware not in self.sold
        self.see_price(ware, points, price)
        if buyer != self.player:
            self.put_off(self.check_poor_stalls, buyer, ware, as_handful(payment))
        self.trade(buyer, seller, payment, change, ways_to_make(self.purses[seller], value(change)))
        self.sold.add(ware)
        self.scores[buyer] += points
        self.won[buyer] += points

    def check_poor_stalls(self, position, buyer, ware, payment):
        prices = self.for_sale(position.sold)
        plain = plain_purchases(buyer, position.purses, prices)
        if (ware, payment) in plain and SELLER[ware] not in position.poor:
            for other, _ in plain:
                if SELLER[other] in position.poor:
                    is_as_good = POINTS[other] >= POINTS[ware] and prices[other] <= prices[ware]
                    assert not is_as_good, f"{buyer} bought {ware}, and not {other}"
                    self.seen["poor stall had nothing as good"] += 1

    def swap(self, trader, rival, payment, change):
        assert value(payment) == value(change) > 0 and not payment & change
        ways = ways_to_swap(self.purses[rival], as_handful(payment))
        self.trade(trader, rival, payment, change, ways)
        self.seen[f"{trader} swaps"] += 1
        self.seen.update(forced_by_swap=payment[CURSED], dragged_by_swap=change[CURSED])

    def trade(self, buyer, seller, payment, change, ways):
        self.take_turn(buyer)
        assert buyer != seller
        assert not payment - self.purses[buyer] and not change - self.purses[seller]
        self.check_players_change(seller, change, ways)
        if payment[CURSED]:
            self.record.append(seller)
            self.due.add(Line(f"  * {buyer} forces the cursed coin on {seller}!"))
        if change[CURSED]:
            self.record.append(buyer)
            self.due.add(Line(f"  * The cursed coin comes out in {buyer}'s change!"))
        if change == self.purses[seller] and change.total() > payment.total():
            self.due.add(Line(f"  * That takes every coin that {seller} had."))
        self.purses[buyer] = self.purses[buyer] + change - payment
        self.purses[seller] = self.purses[seller] + payment - change
        self.seen.update(forced=payment[CURSED], dragged=change[CURSED])

    def check_players_change(self, seller, change, ways):
        """The player gives the change that they picked, or else the only way on their menu."""
        if self.chosen_change is not None:
            assert seller == self.player and change == self.chosen_change
        elif seller == self.player:
            assert on_menu(ways, self.kept) == {as_handful(change)}
            self.seen["spared the menu"] += len(ways) > 1
            self.seen["had to give a kept coin"] += bool(self.kept & set(change))
        self.chosen_change = None

    def night(self, day, holder):
        assert day == self.day and not self.waiting
        while self.until_night:
            self.until_night.pop(0)()
        assert [name for name, purse in self.purses.items() if purse[CURSED]] == [holder]
        self.scores[holder] -= 2
        if self.day % 3 == 0:
            self.record = self.record[:-2] or self.record[:1]
            home = self.record[-1]
            self.purses[holder] -= Counter([CURSED])
            self.purses[home] += Counter([CURSED])
            self.scores[home] -= 5
            self.prices, self.sold = {}, set()
            route = "finds it's already home" if home == holder else "rolls home in the dark"
            self.due.add(LineWith(f"  * It {route}, and bites {home} (-5)!"))
