"""Checks what the player is shown against the books: the ways, hints, the record and menus."""
import re

from .rules import (
    CURSED, POINTS, SELLER, as_handful, coins, faces, on_menu, sparing, value, ways_to_make,
    ways_to_swap,
)


def record_line(books, links):
    owners = list(books.record)
    home = max(len(owners) - 3, 0)
    owners[home] = f"[{owners[home]}]"
    shown = ["..."] * (len(owners) > links) + owners[-links:]
    return f"Record: {' > '.join(shown)}*   (home: {books.record[home]})"


def keeping_line(books):
    return f"Keeping: {faces(books.kept) or 'nothing'}"


def check_record(books, lines):
    assert lines == [record_line(books, len(books.record))]


def check_hint(books, lines):
    allowed = [f"{verb} {faces(paid)}" for verb, *_, paid, works in books.players_moves() if works]
    assert lines in [[f"Hint: {move}"] for move in allowed + ["pass"]]


def check_ways(books, only, lines):
    expected = []
    for verb, other, points, payment, changes in books.players_moves():
        if changes and only in (None, verb.split()[1]):
            cursed = [CURSED in change for change in changes]
            warning = (
                [f"curses {other}"] if CURSED in payment
                else ["drags the coin out"] if all(cursed)
                else ["risks the coin"] * any(cursed)
            )
            home = (books.record + ["its next owner"])[-3:][0]
            warning = [f"{words} (home: {home})" for words in warning]
            back = ["exact"] if changes == {()} else sorted(map(faces, changes))
            expected.append([f"{verb} {faces(payment)}", f"+{points}", back, *warning])
            books.seen["way of more than 5 coins"] += len(payment) > 5
    if not expected:
        wish = "buy that" if only in SELLER else f"swap with {only.title()}"
        assert lines == [f"You have no way to {wish}."]
        return
    listed = [re.split(r"  +", line.strip()) for line in lines]
    for row in listed:
        row[2] = sorted(row[2].removeprefix("get ").split(" or "))
    assert sorted(listed) == sorted(expected), f"ways {only or ''}"
    names = list(SELLER) + ["mab", "osric", "wren"]
    places = [(names.index(row[0].split()[1]), value(coins(row[0]))) for row in listed]
    assert places == sorted(places)


class Menu:
    """A menu of change as it was printed, and what was kept then. A swap's has no ware."""

    def __init__(self, paid, ware, owed, kept):
        self.paid, self.ware, self.owed, self.kept = paid, ware, owed, kept
        self.rows = []  # each way's number, coins, what it leaves, and the kept coins that it names

    def check(self, books, count):
        purse, payment = books.purses[books.player], coins(self.paid)
        if self.ware:
            books.see_price(self.ware, POINTS[self.ware], value(payment) - self.owed)
            ways = ways_to_make(purse, self.owed)
        else:
            assert value(payment) == self.owed
            ways = ways_to_swap(purse, as_handful(payment))
        offered = on_menu(ways, self.kept)
        books.seen["menu cut"] += offered != ways
        books.seen["menu of only kept coins"] += all(self.kept & set(way) for way in ways)
        books.seen["menu of both groups"] += offered != sparing(ways, self.kept)
        assert [int(number) for number, *_ in self.rows] == list(range(1, count + 1)) and count > 1
        assert sorted(give for _, give, *_ in self.rows) == sorted(map(faces, offered))
        for _, give, left, named in self.rows:
            assert coins(left) == purse - coins(give) + payment
            given_up = faces(coin for coin in coins(give).elements() if coin in self.kept)
            assert named == (given_up or None), f"give {give} gives up kept {given_up or 'nothing'}"
