#!/usr/bin/env python3
# Holds the built program up under a real shell, by flow control and by signals.
#
# Keep this to what needs a real terminal. src/main.tests has exact times, on a simulated one.
import codecs, fcntl, os, re, select, signal, struct, termios, time

HELD_UP = "Paused: the screen was held up"
ENTER, CTRL_Z = "\r", "\x1a"


class Game:
    """A game that has been played for a second, on a terminal of 80 by 24."""

    def __init__(self, under_shell=True):
        self.master, self.slave = os.openpty()
        fcntl.ioctl(self.slave, termios.TIOCSWINSZ, struct.pack("HHHH", 24, 80, 0, 0))
        self.decoder, self.output = codecs.getincrementaldecoder("utf-8")(), ""
        command = 'exec "$PROGRAM" --seed 7'
        self.child = os.fork()
        if self.child == 0:
            os.close(self.master)
            os.setsid()
            fcntl.ioctl(self.slave, termios.TIOCSCTTY, 0)
            for stream in range(3):
                os.dup2(self.slave, stream)
            os.execvp("sh", ["sh", "-i"] if under_shell else ["sh", "-c", command])

        if under_shell:
            self.type(f"({command})\r")
        self.wait_for("Press Enter")
        self.pid = os.tcgetpgrp(self.master)
        self.type(ENTER)
        self.wait_for("New ball in 2")

    def __enter__(self):
        return self

    def __exit__(self, *_):
        for pid in {self.pid, self.child}:
            os.kill(pid, signal.SIGKILL)
        os.waitpid(self.child, 0)
        os.close(self.master)
        os.close(self.slave)

    def type(self, keys):
        os.write(self.master, keys.encode())

    def wait(self, seconds):
        end = time.monotonic() + seconds
        while (left := end - time.monotonic()) > 0:
            if select.select([self.master], [], [], left)[0]:
                self.output += self.decoder.decode(os.read(self.master, 65536))

    def screen(self):
        """Plays the output since the screen was last cleared, as far as its text goes."""
        cells, row, column = [[" "] * 80 for _ in range(24)], 0, 0
        drawn = self.output.split("\x1b[2J")[-1]
        for numbers, command, char in re.findall(r"\x1b\[([0-9;?]*)([A-Za-z])|([^\x00-\x1f])", drawn):
            if command == "H":
                row, column = (int(number) - 1 for number in (numbers or "1;1").split(";"))
            elif command == "K":
                cells[row][column:] = " " * (80 - column)
            elif char and column < 80:
                cells[row][column] = char
                column += 1
        return "\n".join("".join(line) for line in cells)

    def expect(self, *texts):
        assert all(text in self.screen() for text in texts), f"{texts} isn't in\n{self.screen()}"

    def wait_for(self, text):
        end = time.monotonic() + 10
        while text not in self.screen() and time.monotonic() < end:
            self.wait(0.02)
        self.expect(text)

    def press_while_held(self, keys, seconds):
        termios.tcflow(self.slave, termios.TCOOFF)
        self.wait(1)
        self.type(keys)
        self.wait(seconds)
        termios.tcflow(self.slave, termios.TCOON)

    def bring_back(self):
        end = time.monotonic() + 10
        while os.tcgetpgrp(self.master) != self.child:
            assert time.monotonic() < end, "it didn't stop"
            self.wait(0.02)
        self.wait(0.2)
        self.output = ""
        self.type("fg\n")  # A shell may leave the terminal raw after SIGTSTP, and then "\r" won't do.


with Game() as game:
    game.press_while_held(CTRL_Z, 10)
    game.bring_back()
    game.wait_for("Paused")
    game.expect("Balls 0", "♥ ♥ ♥")

for keys in ["p", "", "qq"]:
    with Game() as game:
        game.press_while_held(keys, 2)
        game.wait_for(HELD_UP)
        game.type("p")
        game.wait(0.5)
        game.expect(HELD_UP, "Balls 0")
        game.type(ENTER)
        game.wait_for("Balls 1")

with Game() as game:
    os.kill(game.pid, signal.SIGTSTP)
    game.wait(5)
    game.bring_back()
    game.wait_for(HELD_UP)
    game.expect("Balls 0")

# A shell would take the terminal back, even from so short a stop.
with Game(under_shell=False) as game:
    os.kill(game.pid, signal.SIGSTOP)
    game.wait(0.1)
    os.kill(game.pid, signal.SIGCONT)
    game.wait_for("Balls 1")
