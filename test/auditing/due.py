"""What the game has to print next. Whoever foresees some output puts it on one queue."""
from collections import deque
from dataclasses import dataclass, field
from typing import Callable


@dataclass
class Line:
    """Exactly this line, which has nothing more to tell."""
    text: str


@dataclass
class LineWith:
    """A line that has these words in it, and is then read like any other."""
    words: str


@dataclass
class Reply:
    """All the lines up to the next prompt for a move, which are then checked together."""
    check: Callable
    lines: list = field(default_factory=list)


class Due:
    def __init__(self):
        self.queue = deque()

    def add(self, output):
        self.queue.append(output)

    def meet(self, line):
        """Checks the line against what's due, and returns that, or None if nothing is."""
        if not self.queue:
            return None
        due = self.queue[0]
        if isinstance(due, Reply):
            if not line.startswith("Your move?"):
                due.lines.append(line)
                return due
            self.queue.popleft().check(due.lines)
            return self.meet(line)
        assert line == due.text if isinstance(due, Line) else due.words in line, f"expected {due}"
        return self.queue.popleft()
