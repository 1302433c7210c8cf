"""Reads the game's lines. It hands what happened to the books, and each prompt to the player."""
import re

from . import shown
from .due import Line, Reply
from .rules import STALLS, coins

READERS = []


def reads(pattern):
    """Marks a method as the one for lines that match. The first that matches gets the line."""
    def register(method):
        READERS.append((re.compile(pattern), method))
        return method
    return register


class Reader:
    def __init__(self, books, player, due, seen):
        self.books, self.player, self.due, self.seen = books, player, due, seen
        self.board_rows, self.menu, self.standings = 0, None, []

    def read(self, line):
        """Checks one line, and returns the answer if it's a prompt."""
        foreseen = self.due.meet(line)
        if isinstance(foreseen, (Line, Reply)):
            return None
        assert not line.startswith("Keeping:")
        line = line.replace(" (you)", "")
        if not foreseen:
            self.check_unforeseen(line)
        for pattern, method in READERS:
            if found := pattern.fullmatch(line):
                return method(self, *found.groups())
        return None

    def check_unforeseen(self, line):
        """There's no starred news but what the books foresaw, and no pass but one that was typed."""
        is_opening_rules = self.books.day == 0
        assert is_opening_rules or not re.search("and bites|cursed coin|takes every coin", line)
        assert line != f"{self.books.player} passes."

    @reads(r"=== Day (\d+) of 12\. The coin returns (.+)\. ===")
    def dawn(self, day, returns):
        day = int(day)
        self.books.dawn(day)
        assert returns == ["TONIGHT", f"on night {day + 2}", "tomorrow night"][day % 3]
        self.player.plan_questions()

    # This has to come before a board's row, whose pattern matches it too.
    @reads(r"  (\w+) +(\d+) +(-?\d+) +(-?\d+)")
    def result_row(self, name, wares, curse, score):
        assert int(wares) == self.books.won[name]
        assert int(wares) + int(curse) == int(score) == self.books.scores[name]
        self.standings.append(name)

    @reads(r"([> ]) (\w+) +(-?\d+)  (.+?)  +(.+)")
    def board_row(self, arrow, name, score, purse, stall):
        books = self.books
        assert name == books.order()[self.board_rows % 4]
        self.board_rows += 1
        assert (arrow == ">") == (name == books.waiting[0]) and int(score) == books.scores[name]
        books.see_purse(name, coins(purse))
        lots = re.findall(r"(\w+) (\d+) \(\+(\d)\)", stall)
        assert [ware for ware, *_ in lots] == [w for w in STALLS[name] if w not in books.sold]
        for ware, price, points in lots:
            books.see_price(ware, int(points), int(price))

    @reads(r"(Record:.*)")
    def board_record(self, line):
        assert line == shown.record_line(self.books, 6)
        if self.books.kept:
            self.due.add(Line(shown.keeping_line(self.books)))

    @reads(
        r"(\w+) buys (\w+)'s (\w+) \(\+(\d)\) for (\d+): pays (.+) (?:exactly|and gets (.+) back)\."
    )
    def sale(self, buyer, seller, ware, points, price, payment, change):
        payment, change = coins(payment), coins(change or "")
        self.books.sale(buyer, seller, ware, int(points), int(price), payment, change)

    @reads(r"(\w+) swaps with (\w+): pays (.+) and gets (.+) back\.")
    def swap(self, trader, rival, payment, change):
        self.books.swap(trader, rival, coins(payment), coins(change))

    @reads(r"(\w+) (passes|can't buy or swap)\.")
    def no_trade(self, name, words):
        self.books.no_trade(name, words)

    @reads(r"Night (\d+): the coin whispers in (\w+)'s purse \(-2\).*")
    def night(self, day, holder):
        self.books.night(int(day), holder)

    @reads(r"(.+) (?:wins the fair|share the win)!")
    def verdict(self, winners):
        scores = self.books.scores
        assert self.books.day == 12
        assert self.standings == sorted(STALLS, key=lambda name: -scores[name])
        best = max(scores.values())
        assert set(winners.split(" and ")) == {name for name in STALLS if scores[name] == best}
        self.seen["finished"] += 1

    @reads(r"Your move\?.*")
    def move_prompt(self):
        assert self.books.waiting[0] == self.books.player
        assert any(changes for *_, changes in self.books.players_moves())
        return self.player.move()

    @reads(r"\w+ pays (.+) for your (\w+), and you owe (\d+) in change.*")
    def sale_menu(self, paid, ware, owed):
        self.menu = shown.Menu(paid, ware, int(owed), self.books.kept)

    @reads(r"\w+ hands you (.+), and you owe (\d+) in other coins:")
    def swap_menu(self, paid, owed):
        self.menu = shown.Menu(paid, None, int(owed), self.books.kept)

    @reads(r" +(\d+)\) +give (.+?) +leaving you (.+?)(?:  +gives up kept (.+))?")
    def menu_row(self, *cells):
        self.menu.rows.append(cells)

    @reads(r"Which change\? .* (\d+)\).*")
    def change_prompt(self, count):
        self.menu.check(self.books, int(count))
        return self.player.choose_change(self.menu)
