#!/usr/bin/env python3
# Types at a terminal that can't be drawn on. This needs a real one, since the simulated terminal
# doesn't end a read at Ctrl-D.
import itertools
import os
import pty
import select
import subprocess

PROMPT = "docket> "
CTRL_D = "\x04"

# What a clerk might do, short of publishing: a line, the answer to its question if it asks one,
# and whether it's a quit.
GESTURES = [
    ("quit\n", None, True),
    (CTRL_D, None, True),
    ("\n", None, False),
    ("pubish\n", None, False),
    ("list" + CTRL_D * 2, None, False),
    ("publish\n", CTRL_D, False),
    ("move\n", CTRL_D, False),
]


class Terminal:
    def __init__(self):
        self.keyboard, device = pty.openpty()
        self.program = subprocess.Popen(
            [os.environ["PROGRAM"]],
            stdin=device,
            stdout=device,
            stderr=device,
            env={**os.environ, "TERM": "dumb"},
        )
        os.close(device)

    def __enter__(self):
        assert self.press("")
        return self

    def __exit__(self, *_):
        os.close(self.keyboard)
        self.program.kill()
        self.program.wait()

    def press(self, keys, until=PROMPT):
        """Returns the reply, which ends in `until`, or None if the program has left."""
        reply = b""
        try:
            os.write(self.keyboard, keys.encode())
            while not reply.endswith(until.encode()):
                assert select.select([self.keyboard], [], [], 30)[0], f"stuck after {reply}"
                piece = os.read(self.keyboard, 4096)
                if not piece:
                    return None
                reply += piece
        except OSError:
            return None
        return reply.decode()

    def has_case(self):
        return "1 case on the docket." in (self.press("list\n") or "")


with Terminal() as terminal:
    terminal.press("add A\n")
    terminal.press(CTRL_D)
    assert terminal.has_case(), "one Ctrl-D discarded the work"

# Whatever the clerk does, unpublished work is only discarded by two quits in a row.
for gestures in itertools.product(GESTURES, repeat=3):
    with Terminal() as terminal:
        terminal.press("add A\n")
        terminal.press("group\n")
        was_quit = False
        for keys, answer, is_quit in gestures:
            reply = terminal.press(keys, until="]\r\n" if answer else PROMPT)
            if answer:
                reply = terminal.press(answer)
            if was_quit and is_quit:
                assert reply is None and terminal.program.wait(30) == 0, f"{gestures} didn't leave"
                break
            assert reply is not None, f"{gestures} discarded the work"
            was_quit = is_quit
        else:
            assert terminal.has_case(), f"{gestures} discarded the work"
