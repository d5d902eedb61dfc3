#!/usr/bin/env python3
# Tests pastes, Ctrl-C, Ctrl-D and a hang-up with the built program, $PROGRAM, on a real terminal.
import fcntl
import os
import pty
import random
import select
import signal
import subprocess
import termios
import time

CTRL_C = "\x03"
CTRL_D = "\x04"
QUESTION = "Discard unsaved changes?"
PATIENCE = 30  # seconds


class Session:
    """A session with an unsaved change, which is waiting for a command."""

    def __init__(self, term, on_hangup=signal.SIG_DFL, stdout=None):
        def take_terminal():
            os.setsid()
            fcntl.ioctl(0, termios.TIOCSCTTY, 0)
            signal.signal(signal.SIGHUP, on_hangup)

        self.keyboard, device = pty.openpty()
        self.process = subprocess.Popen(
            [os.environ["PROGRAM"]], stdin=device, stdout=stdout or device, stderr=device,
            env={"TERM": term}, preexec_fn=take_terminal)
        os.close(device)
        os.set_blocking(self.keyboard, False)
        self.shown = bytearray()
        self.press("", "> ")
        self.press("supply 1\r", "> ")

    def __enter__(self):
        return self

    def __exit__(self, *_):
        self.process.kill()

    def press(self, keys, *expected):
        """Types the keys, and waits for the terminal to show each text in turn."""
        unsent, start = keys.encode(), len(self.shown)
        while unsent:
            unsent = self.exchange(unsent)
        for text in expected:
            while text.encode() not in self.shown[start:]:
                self.exchange(b"")
            start = self.shown.index(text.encode(), start) + len(text.encode())

    def exchange(self, unsent):
        """Reads what's shown, or sends what the terminal has room for. Returns what's left."""
        ends = [self.keyboard]
        can_read, can_write, _ = select.select(ends, ends if unsent else [], [], PATIENCE)
        assert can_read or can_write, self.shown[-500:]
        if can_read:
            self.shown += os.read(self.keyboard, 65536)
        return unsent[os.write(self.keyboard, unsent):] if can_write else unsent

    def paste(self, text, *expected):
        """Pastes as tmux does, with brackets around the text if the program has asked for them."""
        while select.select([self.keyboard], [], [], 0)[0]:
            self.exchange(b"")
        keys = text.replace("\n", "\r")
        if self.shown.rfind(b"\x1b[?2004h") > self.shown.rfind(b"\x1b[?2004l"):
            keys = f"\x1b[200~{keys}\x1b[201~"
        self.press(keys, *expected)

    def ask(self, keys, term):
        """Types keys that bring up the question, and waits until it's ready for an answer."""
        self.press(keys, QUESTION, "> " if term == "dumb" else "[y/N]")

    def settle(self):
        """Reads until the terminal has been quiet for a moment."""
        while select.select([self.keyboard], [], [], 0.1)[0]:
            self.exchange(b"")

    def exit_code(self):
        return self.process.wait(PATIENCE)


def take_file(name):
    with open(name) as file:
        text = file.read()
    os.remove(name)
    return text


for term in ["xterm", "dumb"]:
    # The lines after an answer all run, whether they come with the question or once it's shown.
    up_to_split = "supply 10\rvalves 200\rhead a 4 1 lawn\rhead b 4 1 lawn\rplan\rsplit 1 b\r"
    with Session(term) as session:
        fronts = "".join(f"head front{n} 1.85 1.6 lawn\r" for n in range(1, 201))
        session.press(f"{up_to_split}yes\r{fronts}plan\rsave g\r", "Saved g.zones.")
        assert b"202 of 202 heads placed" in session.shown and b"error" not in session.shown
        assert take_file("g.zones").count("head ") == 202

    with Session(term) as session:
        session.press(up_to_split, "Split zone 1?")
        session.press("yes\rhead c 1 1 lawn\rhead d 1 1 lawn\rsave g\r", "Saved g.zones.")
        session.press("plan\r", "4 of 4 heads placed")
        assert take_file("g.zones").count("head ") == 4

    # So do those that come with the keys for a list. A command isn't taken for an answer in silence.
    with Session(term) as session:
        session.press(up_to_split.replace("split 1 b", "split 1"), "b (4.00 gpm")
        pick = "1\r" if term == "dumb" else " \r"
        session.press(f"{pick}yes\rquit\rplan\rplan\r", "error: expected yes or no", "on 2 valves")

    # Ctrl-C drops a half-typed line and asks. At the question it declines, as it does at a list.
    with Session(term) as session:
        for half_typed in ["", "supply 2", "yes"]:
            session.press(half_typed, half_typed)
            session.ask(CTRL_C, term)
            session.press(CTRL_C, "Nothing was changed.", "> ")
        session.press("head a 1 1 lawn\rremove\r", "a (1.00 gpm")
        session.press(CTRL_C, "No heads were picked.", "> ")
        session.press("save g\r", "Saved g.zones.", "> ")
        assert take_file("g.zones").startswith("supply 1.00\n")
        session.press("supply 2" + CTRL_C)
        assert session.exit_code() == 0

    with Session(term) as session:
        session.ask(CTRL_C, term)
        session.press("yes\r")
        assert session.exit_code() == 0

    # Only a yes stops, however often Ctrl-D is pressed.
    with Session(term) as session:
        session.ask(CTRL_D, term)
        session.press("no\r", "Nothing was changed.", "> ")
        for _ in range(3):
            session.ask(CTRL_D, term)
            session.press(CTRL_D, "input ended" if term == "dumb" else "Nothing was changed.", "> ")
        session.ask(CTRL_D, term)
        session.press("yes\r")
        assert session.exit_code() == 0

    # After a no, the design is still there to save, and then there's nothing to ask.
    with Session(term) as session:
        session.ask(CTRL_D, term)
        session.press("n\r", "Nothing was changed.", "> ")
        session.press(f"save {term}\r", f"Saved {term}.zones.", "> ")
        session.press(CTRL_D)
        assert session.exit_code() == 0
        assert open(f"{term}.zones").read().startswith("supply 1.00\n")

    # A hang-up ends the session, even during the question. If the signal is ignored, it ends as it
    # does for any input that can't be read.
    for on_hangup, exit_code in [(signal.SIG_DFL, -signal.SIGHUP), (signal.SIG_IGN, 2)]:
        for keys in ["", "quit\r", CTRL_D]:
            with Session(term, on_hangup) as session:
                if keys:
                    session.ask(keys, term)
                os.close(session.keyboard)
                assert session.exit_code() == exit_code, (term, on_hangup, keys)

# Without a yes, no run of keys loses the design, however fast they come and whatever is waiting for
# them. A y that Enter doesn't follow isn't a yes.
for seed in range(24):
    rng = random.Random(seed)
    with Session("dumb" if seed % 4 == 3 else "xterm") as session:
        session.press("head a 1 1 lawn\r", "> ")
        others = rng.sample([CTRL_D, CTRL_D * 2, "y", "quit\r", "remove\r"], rng.randrange(6))
        for _ in range(300):
            session.press(rng.choice([CTRL_C, CTRL_C * 3] + others))
            time.sleep(rng.choice([0, 0, 0.0001, 0.0005, 0.003]))

        # If Ctrl-C empties the input just as a read begins, it's only seen once that read returns.
        session.press(CTRL_D)

        # Any question or list may be open by now. Ctrl-C closes it, or else brings one up.
        for _ in range(100):
            session.settle()
            assert session.process.poll() is None, seed
            start = len(session.shown)
            session.press(CTRL_C)
            session.settle()
            if session.shown[start:].endswith(b"Nothing was changed.\r\n> "):
                break
        session.press("save g\r", "Saved g.zones.")
        assert "head a " in take_file("g.zones"), seed

# Nor does a Ctrl-C that comes just as a menu opens or closes.
with Session("xterm") as session:
    rng = random.Random(0)
    session.press("head a 1 1 lawn\r", "> ")
    for _ in range(20000):
        session.press(rng.choice([CTRL_C, "remove\r"]))
        time.sleep(rng.random() / 5000)
    session.settle()
    assert session.process.poll() is None

# In a pipeline such as `zones | tee log`, Ctrl-C also ends the program that reads the output.
reader, writer = os.pipe()
with Session("xterm", stdout=writer) as session:
    os.close(reader)
    session.ask(CTRL_C, "xterm")
    session.press("no\r", "Nothing was changed.", "> ")
    session.press("save g\r", "Saved g.zones.")
    assert take_file("g.zones").startswith("supply 1.00\n")


def draw_script(rng):
    """Returns lines that name their heads, and follow each question with its answer."""
    script = "supply 10\nvalves 999\nsave g\n"
    for n in range(1, rng.randint(2, 6)):
        script += f"head a{n} 1 1 bed\nhead b{n}\t1 1 bed\nmove a{n} b{n} to {10 * n}\n"
        script += rng.choice([
            f"split {10 * n} b{n}\n" + rng.choice(["yes", "Y", "no", " n "]),
            "open g\n" + rng.choice(["yes", "no"]),
            "save other\nno",
        ]) + "\n"
        script += "".join(f"head é{n}-{i} 1 1 lawn\n" for i in range(rng.choice([0, 2, 300])))
    return script + "save last\n"


# However a paste is cut into pieces, it leaves the design that it leaves when it's piped.
open("other.zones", "w").close()
for seed in range(40):
    rng = random.Random(seed)
    script = draw_script(rng)
    subprocess.run([os.environ["PROGRAM"]], input=script.encode(), capture_output=True, check=True)
    piped = take_file("g.zones"), take_file("last.zones")

    answers = [at + 1 for at in range(len(script)) if script.startswith(("\nyes", "\nno"), at)]
    cuts = rng.sample(range(len(script)), rng.randrange(4)) + answers[:rng.randrange(3)]
    ends = sorted({0, *cuts})
    with Session("dumb" if seed % 4 == 3 else "xterm") as session:
        for start, end in zip(ends, ends[1:]):
            session.paste(script[start:end])
            time.sleep(rng.choice([0, 0.002, 0.1]))
        session.paste(script[ends[-1]:], "Saved last.zones.")
        assert (take_file("g.zones"), take_file("last.zones")) == piped, seed

# A line of any length is run whole or reported. The terminal keeps only 4,095 bytes of one.
for size in [4094, 4095, 4096, 4097, 20000]:
    with Session("xterm") as session:
        line = "remove a".ljust(size - 2) + "b1"
        session.paste(f"head a 1 1 x\nhead b 1 1 x\nhead b1 1 1 x\n{line}\nsave g\n", "Saved g")
        is_refused = b"error: " in session.shown
        left = [row.split()[1] for row in take_file("g.zones").splitlines() if "head" in row]
        assert left == (["a", "b", "b1"] if is_refused else ["b"]), (size, left)
        assert is_refused == (size >= 4095), size
