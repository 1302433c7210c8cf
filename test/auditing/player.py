"""Plays Pip at random. For each line that he types, he says what the game has to print next."""
import random
from collections import Counter
from functools import partial

from . import shown
from .due import Line, LineWith, Reply
from .rules import CURSED, POINTS, SELLER, STALLS, coins, faces, value, ways_to_swap


class RandomPlayer:
    def __init__(self, seed, is_keeping, books, due, seen):
        self.dice, self.is_keeping = random.Random(seed), is_keeping
        self.books, self.due, self.seen = books, due, seen
        self.questions = []  # still to ask before today's move, each with the check of its reply

    def plan_questions(self):
        ware = self.dice.choice(list(SELLER))
        rival = self.dice.choice(list(STALLS)).lower()
        verb = self.dice.choice(["ways", "swap"])
        self.questions = [
            ("ways", partial(shown.check_ways, self.books, None)),
            (f"ways {ware}", partial(shown.check_ways, self.books, ware)),
            (f"{verb} {rival}", partial(shown.check_ways, self.books, rival)),
            ("hint", partial(shown.check_hint, self.books)),
            ("record", partial(shown.check_record, self.books)),
        ]

    def move(self):
        if self.questions:
            question, check = self.questions.pop()
            self.due.add(Reply(check))
            return question
        if self.is_keeping and self.dice.random() < 0.2:
            return self.wild_keep()
        if self.dice.random() < 0.2 and (offer := self.wild_purchase()):
            return offer
        if self.dice.random() < 0.1:
            return self.wild_swap()
        if self.dice.random() < 0.05:
            self.due.add(LineWith("Pip passes."))
            return "pass"
        verb, seller, _, payment, works = self.dice.choice(self.books.players_moves())
        if verb.startswith("swap"):
            return self.offer_swap(seller, payment)
        return self.offer_purchase(verb.removeprefix("buy "), payment, works)

    def choose_change(self, menu):
        if self.is_keeping and self.dice.random() < 0.3:
            self.seen["keep at the menu"] += 1
            return self.wild_keep()
        number, give, *_ = self.dice.choice(menu.rows)
        told = f"Pip's {menu.ware} " if menu.ware else f"swaps with Pip: pays {menu.paid} "
        self.due.add(LineWith(told))
        self.books.chosen_change = coins(give)
        self.seen["chose change" if menu.ware else "chose coins to swap"] += 1
        return number

    def wild_keep(self):
        """Draws any list to keep, which may be refused, or just asks for the present one."""
        words = self.dice.choices([2, 3, 5, 7, 11] * 3 + [CURSED, 4], k=self.dice.randint(0, 3))
        if self.dice.random() < 0.1:
            words, self.books.kept = ["none"], set()
        elif words and not {4, CURSED} & set(words):
            self.books.kept = set(words)
        self.due.add(Line(
            "The coins are 2, 3, 5, 7, 11 and the cursed 13. Put spaces between them." if 4 in words
            else "Nobody keeps the cursed coin." if CURSED in words
            else shown.keeping_line(self.books)
        ))
        return " ".join(map(str, ["keep", *words]))

    def wild_payment(self):
        return self.dice.choices([2, 3, 5, 7, 11, CURSED], k=self.dice.randint(1, 2))

    def wild_purchase(self):
        """Draws any purchase, and returns it if it must fail before change is counted."""
        ware = self.dice.choice(list(SELLER))
        payment = Counter(self.wild_payment())
        if ware in self.books.sold:
            refusal = f"{SELLER[ware]} has sold out of {ware}."
        elif SELLER[ware] == "Pip":
            refusal = "You can't buy from your own stall."
        elif payment - self.books.purses["Pip"]:
            refusal = "You don't have those coins."
        elif value(payment) < self.books.prices[ware]:
            refusal = f"That comes to {value(payment)}, and the price is {self.books.prices[ware]}."
        else:
            return None
        self.due.add(LineWith(refusal))
        return f"buy {ware} {faces(payment.elements())}"

    def wild_swap(self):
        """Draws any swap, which may or may not work."""
        rival = self.dice.choice(list(STALLS))
        payment = self.wild_payment()
        if rival == "Pip":
            refusal = "You can't swap with yourself."
        elif Counter(payment) - self.books.purses["Pip"]:
            refusal = "You don't have those coins."
        else:
            return self.offer_swap(rival, payment)
        self.due.add(LineWith(refusal))
        return f"swap {rival} {faces(payment)}"

    def offer_purchase(self, ware, payment, works):
        seller = SELLER[ware]
        bought = f"Pip buys {seller}'s {ware} (+{POINTS[ware]}) for {self.books.prices[ware]}"
        told = f"{bought}: pays {faces(payment)} " if works else f"{seller} can't make"
        self.due.add(LineWith(told))
        self.seen["bought" if works else "refused"] += 1
        return f"buy {ware} {' '.join(map(str, payment))}"

    def offer_swap(self, rival, payment):
        purse = self.books.purses[rival]
        if ways_to_swap(purse, payment):
            told = f"Pip swaps with {rival}: pays {faces(payment)} and gets "
        else:
            held = faces(purse.elements()) or "nothing"
            told = f"{rival} can't make {sum(payment)} in other coins from {held}."
            self.seen["swap refused"] += 1
        self.due.add(LineWith(told))
        return f"swap {rival} {faces(payment)}"
