#!/usr/bin/env python3
"""Plays the built game through pipes, and checks what it prints against books of its own.

The player asks for the ways to pay at each turn, and makes random offers and swaps, most of which
must be refused. In some fairs the player keeps coins, and changes the list at either prompt. Some
are only watched. The parts are in auditing/, and share nothing with the program.
"""
import os
import resource
import signal
import subprocess
from collections import Counter

from auditing.books import Books
from auditing.due import Due
from auditing.player import RandomPlayer
from auditing.reader import Reader
from auditing.rules import STALLS

PLAYED = range(100)
WATCHED = range(100, 120)
KEEPING = range(1030, 1090)  # About one fair in 60 shows a shortened menu, and these have several.

# Each of these has to come up in some fair, or the checks on it would pass without being tried.
EVENTS = [
    *["bought", "refused", "forced", "dragged", "way of more than 5 coins"],
    *["swap refused", "forced_by_swap", "dragged_by_swap"],
    *["chose change", "chose coins to swap", "keep at the menu"],
    *["menu cut", "menu of only kept coins", "menu of both groups"],
    *["spared the menu", "had to give a kept coin", "poor stall had nothing as good"],
    *[
        f"{name} {event}"
        for name in STALLS
        for event in ["first owner", "swaps", "passes", "can't buy or swap"]
    ],
]


def play(seed, seen, is_watching=False, is_keeping=False):
    due = Due()
    books = Books(None if is_watching else "Pip", due, seen)
    reader = Reader(books, RandomPlayer(seed, is_keeping, books, due, seen), due, seen)
    command = [os.environ["PROGRAM"], "--seed", str(seed)]
    command += ["--easy"] * (seed % 2) + ["--watch"] * is_watching
    with subprocess.Popen(command, stdin=subprocess.PIPE, stdout=subprocess.PIPE, text=True) as game:
        for line in game.stdout:
            try:
                answer = reader.read(line.rstrip("\n"))
            except AssertionError as error:
                raise AssertionError(f"fair {seed}, day {books.day}: {line}") from error
            if answer:
                print(answer, file=game.stdin, flush=True)
    assert game.returncode == 0


def seconds_used():
    """Returns the processor time of the games so far, which a busy machine hardly changes."""
    usage = resource.getrusage(resource.RUSAGE_CHILDREN)
    return usage.ru_utime + usage.ru_stime


def main():
    signal.alarm(300)  # A prompt that was never flushed would leave both sides waiting.
    seen = Counter()
    for seed in PLAYED:
        play(seed, seen)
    for seed in WATCHED:
        start = seconds_used()
        play(seed, seen, is_watching=True)
        assert seconds_used() - start < 1, f"fair {seed} is slow to watch"
    for seed in KEEPING:
        play(seed, seen, is_keeping=True)
    print(dict(seen))
    assert seen["finished"] == len(PLAYED) + len(WATCHED) + len(KEEPING)
    for event in EVENTS:
        assert seen[event], f"no fair had this: {event}"


if __name__ == "__main__":
    main()
