#!/usr/bin/env python3
# Tests pastes, Ctrl-C, Ctrl-D and a hang-up with the built program, $PROGRAM, on a real terminal.
import fcntl
import os
import pty
import random
import select
import signal
import subprocess
import termios
import time

CTRL_C = "\x03"
CTRL_D = "\x04"
QUESTION = "Discard unsaved changes?"
PATIENCE = 30  # seconds
UP_TO_SPLIT = "supply 10\rvalves 200\rhead a 4 1 lawn\rhead b 4 1 lawn\rplan\rsplit 1 b\r"


class Session:
    """A session with an unsaved change, which is waiting for a command."""

    def __init__(self, term, on_hangup=signal.SIG_DFL, stdout=None):
        def take_terminal():
            os.setsid()
            fcntl.ioctl(0, termios.TIOCSCTTY, 0)
            signal.signal(signal.SIGHUP, on_hangup)

        self.keyboard, device = pty.openpty()
        self.process = subprocess.Popen(
            [os.environ["PROGRAM"]], stdin=device, stdout=stdout or device, stderr=device,
            env={"TERM": term}, preexec_fn=take_terminal)
        os.close(device)
        os.set_blocking(self.keyboard, False)
        self.shown = bytearray()
        self.press("", "> ")
        self.press("supply 1\r", "> ")

    def __enter__(self):
        return self

    def __exit__(self, *_):
        self.process.kill()

    def press(self, keys, *expected):
        """Types the keys, and waits for the terminal to show each text in turn."""
        unsent, start = keys.encode(), len(self.shown)
        while unsent:
            unsent = self.exchange(unsent)
        for text in expected:
            while text.encode() not in self.shown[start:]:
                self.exchange(b"")
            start = self.shown.index(text.encode(), start) + len(text.encode())

    def exchange(self, unsent):
        """Reads what's shown, or sends what the terminal has room for. Returns what's left."""
        ends = [self.keyboard]
        can_read, can_write, _ = select.select(ends, ends if unsent else [], [], PATIENCE)
        assert can_read or can_write, self.shown[-500:]
        if can_read:
            self.shown += os.read(self.keyboard, 65536)
        return unsent[os.write(self.keyboard, unsent):] if can_write else unsent

    def paste(self, text, *expected):
        """Pastes as tmux does, with brackets around the text if the program has asked for them."""
        while select.select([self.keyboard], [], [], 0)[0]:
            self.exchange(b"")
        keys = text.replace("\n", "\r")
        if self.shown.rfind(b"\x1b[?2004h") > self.shown.rfind(b"\x1b[?2004l"):
            keys = f"\x1b[200~{keys}\x1b[201~"
        self.press(keys, *expected)

    def ask(self, keys, term):
        """Types keys that bring up the question, and waits until it's ready for an answer."""
        self.press(keys, QUESTION, "> " if term == "dumb" else "[y/N]")

    def settle(self):
        """Reads until the terminal has been quiet for a moment."""
        while select.select([self.keyboard], [], [], 0.1)[0]:
            self.exchange(b"")

    def exit_code(self):
        return self.process.wait(PATIENCE)


def take_file(name):
    with open(name) as file:
        text = file.read()
    os.remove(name)
    return text


def term_for(seed):
    """Every fourth random session gets a terminal that can't draw menus."""
    return "dumb" if seed % 4 == 3 else "xterm"


def draw_script(rng):
    """Returns lines that name their heads, and follow each question with its answer."""
    script = "supply 10\nvalves 999\nsave g\n"
    for n in range(1, rng.randint(2, 6)):
        script += f"head a{n} 1 1 bed\nhead b{n}\t1 1 bed\nmove a{n} b{n} to {10 * n}\n"
        script += rng.choice([
            f"split {10 * n} b{n}\n" + rng.choice(["yes", "Y", "no", " n "]),
            "open g\n" + rng.choice(["yes", "no"]),
            "save other\nno",
        ]) + "\n"
        script += "".join(f"head é{n}-{i} 1 1 lawn\n" for i in range(rng.choice([0, 2, 300])))
    return script + "save last\n"


def lines_pasted_with_a_question_all_run(term):
    with Session(term) as session:
        fronts = "".join(f"head front{n} 1.85 1.6 lawn\r" for n in range(1, 201))
        session.press(f"{UP_TO_SPLIT}yes\r{fronts}plan\rsave g\r", "Saved g.zones.")
        assert b"202 of 202 heads placed" in session.shown and b"error" not in session.shown
        assert take_file("g.zones").count("head ") == 202


def lines_pasted_once_a_question_is_shown_all_run(term):
    with Session(term) as session:
        session.press(UP_TO_SPLIT, "Split zone 1?")
        session.press("yes\rhead c 1 1 lawn\rhead d 1 1 lawn\rsave g\r", "Saved g.zones.")
        session.press("plan\r", "4 of 4 heads placed")
        assert take_file("g.zones").count("head ") == 4


def lines_that_come_with_the_keys_for_a_list_are_run_or_reported(term):
    """The first plan is taken for the answer to quit's question, but not in silence."""
    with Session(term) as session:
        session.press(UP_TO_SPLIT.replace("split 1 b", "split 1"), "b (4.00 gpm")
        pick = "1\r" if term == "dumb" else " \r"
        session.press(f"{pick}yes\rquit\rplan\rplan\r", "error: expected yes or no", "on 2 valves")


def a_paste_in_any_pieces_leaves_the_design_that_a_pipe_does(seed):
    rng = random.Random(seed)
    script = draw_script(rng)
    open("other.zones", "w").close()
    subprocess.run([os.environ["PROGRAM"]], input=script.encode(), capture_output=True, check=True)
    piped = take_file("g.zones"), take_file("last.zones")

    answers = [at + 1 for at in range(len(script)) if script.startswith(("\nyes", "\nno"), at)]
    cuts = rng.sample(range(len(script)), rng.randrange(4)) + answers[:rng.randrange(3)]
    ends = sorted({0, *cuts})
    with Session(term_for(seed)) as session:
        for start, end in zip(ends, ends[1:]):
            session.paste(script[start:end])
            time.sleep(rng.choice([0, 0.002, 0.1]))
        session.paste(script[ends[-1]:], "Saved last.zones.")
        assert (take_file("g.zones"), take_file("last.zones")) == piped, seed


def a_long_line_is_run_whole_or_reported(size):
    """The terminal keeps only 4,095 bytes of a line."""
    with Session("xterm") as session:
        line = "remove a".ljust(size - 2) + "b1"
        session.paste(f"head a 1 1 x\nhead b 1 1 x\nhead b1 1 1 x\n{line}\nsave g\n", "Saved g")
        is_refused = b"error: " in session.shown
        left = [row.split()[1] for row in take_file("g.zones").splitlines() if "head" in row]
        assert left == (["a", "b", "b1"] if is_refused else ["b"]), (size, left)
        assert is_refused == (size >= 4095), size


def ctrl_c_drops_a_half_typed_line_and_declines_a_question_or_a_list(term):
    with Session(term) as session:
        for half_typed in ["", "supply 2", "yes"]:
            session.press(half_typed, half_typed)
            session.ask(CTRL_C, term)
            session.press(CTRL_C, "Nothing was changed.", "> ")
        session.press("head a 1 1 lawn\rremove\r", "a (1.00 gpm")
        session.press(CTRL_C, "No heads were picked.", "> ")
        session.press("save g\r", "Saved g.zones.", "> ")
        assert take_file("g.zones").startswith("supply 1.00\n")
        session.press("supply 2" + CTRL_C)
        assert session.exit_code() == 0


def ctrl_c_stops_after_a_yes(term):
    with Session(term) as session:
        session.ask(CTRL_C, term)
        session.press("yes\r")
        assert session.exit_code() == 0


def ctrl_d_stops_only_after_a_yes_however_often_it_is_pressed(term):
    with Session(term) as session:
        session.ask(CTRL_D, term)
        session.press("no\r", "Nothing was changed.", "> ")
        for _ in range(3):
            session.ask(CTRL_D, term)
            session.press(CTRL_D, "input ended" if term == "dumb" else "Nothing was changed.", "> ")
        session.ask(CTRL_D, term)
        session.press("yes\r")
        assert session.exit_code() == 0


def after_a_no_the_design_can_be_saved_and_ctrl_d_stops_at_once(term):
    with Session(term) as session:
        session.ask(CTRL_D, term)
        session.press("n\r", "Nothing was changed.", "> ")
        session.press(f"save {term}\r", f"Saved {term}.zones.", "> ")
        session.press(CTRL_D)
        assert session.exit_code() == 0
        assert open(f"{term}.zones").read().startswith("supply 1.00\n")


def no_run_of_keys_loses_the_design_without_a_yes(seed):
    """That holds however fast they come, and a y that Enter doesn't follow isn't a yes."""
    rng = random.Random(seed)
    with Session(term_for(seed)) as session:
        session.press("head a 1 1 lawn\r", "> ")
        others = rng.sample([CTRL_D, CTRL_D * 2, "y", "quit\r", "remove\r"], rng.randrange(6))
        for _ in range(300):
            session.press(rng.choice([CTRL_C, CTRL_C * 3] + others))
            time.sleep(rng.choice([0, 0, 0.0001, 0.0005, 0.003]))

        # If Ctrl-C empties the input just as a read begins, it's only seen once that read returns.
        session.press(CTRL_D)

        # Any question or list may be open by now. Ctrl-C closes it, or else brings one up.
        for _ in range(100):
            session.settle()
            assert session.process.poll() is None, seed
            start = len(session.shown)
            session.press(CTRL_C)
            session.settle()
            if session.shown[start:].endswith(b"Nothing was changed.\r\n> "):
                break
        session.press("save g\r", "Saved g.zones.")
        assert "head a " in take_file("g.zones"), seed


def ctrl_c_just_as_a_menu_opens_or_closes_does_not_end_the_session():
    with Session("xterm") as session:
        rng = random.Random(0)
        session.press("head a 1 1 lawn\r", "> ")
        for _ in range(20000):
            session.press(rng.choice([CTRL_C, "remove\r"]))
            time.sleep(rng.random() / 5000)
        session.settle()
        assert session.process.poll() is None


def the_session_outlives_the_program_that_reads_its_output():
    """In a pipeline such as `zones | tee log`, Ctrl-C ends that program too."""
    reader, writer = os.pipe()
    with Session("xterm", stdout=writer) as session:
        os.close(reader)
        session.ask(CTRL_C, "xterm")
        session.press("no\r", "Nothing was changed.", "> ")
        session.press("save g\r", "Saved g.zones.")
        assert take_file("g.zones").startswith("supply 1.00\n")


def a_hang_up_ends_the_session_even_during_a_question(term):
    """If the signal is ignored, it ends as it does for any input that can't be read."""
    for on_hangup, exit_code in [(signal.SIG_DFL, -signal.SIGHUP), (signal.SIG_IGN, 2)]:
        for keys in ["", "quit\r", CTRL_D]:
            with Session(term, on_hangup) as session:
                if keys:
                    session.ask(keys, term)
                os.close(session.keyboard)
                assert session.exit_code() == exit_code, (term, on_hangup, keys)


def main():
    for term in ["xterm", "dumb"]:
        lines_pasted_with_a_question_all_run(term)
        lines_pasted_once_a_question_is_shown_all_run(term)
        lines_that_come_with_the_keys_for_a_list_are_run_or_reported(term)
        ctrl_c_drops_a_half_typed_line_and_declines_a_question_or_a_list(term)
        ctrl_c_stops_after_a_yes(term)
        ctrl_d_stops_only_after_a_yes_however_often_it_is_pressed(term)
        after_a_no_the_design_can_be_saved_and_ctrl_d_stops_at_once(term)
        a_hang_up_ends_the_session_even_during_a_question(term)

    for seed in range(40):
        a_paste_in_any_pieces_leaves_the_design_that_a_pipe_does(seed)
    for size in [4094, 4095, 4096, 4097, 20000]:
        a_long_line_is_run_whole_or_reported(size)
    for seed in range(24):
        no_run_of_keys_loses_the_design_without_a_yes(seed)
    ctrl_c_just_as_a_menu_opens_or_closes_does_not_end_the_session()
    the_session_outlives_the_program_that_reads_its_output()


main()
