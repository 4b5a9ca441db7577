#!/usr/bin/env python3
# Pastes lists into the built program, $PROGRAM, at a real terminal, which cuts long lines short.
import os
import pty
import subprocess
import termios

CTRL_D = "\x04"


def paste(keys, *arguments, turns_cr_into_lf=True):
    keyboard, terminal = pty.openpty()
    modes = termios.tcgetattr(terminal)
    modes[3] &= ~termios.ECHO  # Nothing reads the screen.
    if not turns_cr_into_lf:
        modes[0] &= ~termios.ICRNL
    termios.tcsetattr(terminal, termios.TCSANOW, modes)

    process = subprocess.Popen(
        [os.environ["PROGRAM"], *arguments],
        stdin=terminal, stdout=subprocess.PIPE, stderr=subprocess.PIPE, text=True,
    )
    os.close(terminal)
    with open(keyboard, "wb") as typed:
        typed.write(keys.encode())
        typed.flush()
        output, error = process.communicate(timeout=60)
    return process.returncode, output, error


def expect_refused(outcome):
    code, output, error = outcome
    assert code == 2 and output == "" and "terminal" in error, (code, output[:40], error)


stamps = ",".join(str(number) for number in range(10000, 12000, 2))
expect_refused(paste(stamps + "\r" + CTRL_D))
expect_refused(paste("1\r" + stamps + "\r2\r" + CTRL_D))
expect_refused(paste(stamps + CTRL_D + CTRL_D))

with open("wants.txt", "w") as wants:
    wants.write("1-20000\n")
for name in ["-", "/dev/stdin", "/dev/fd/0"]:
    assert paste("5\r" + CTRL_D, name) == (0, "5\n", "")
    for arguments in [[name], ["wants.txt", "--have", name], ["wants.txt", "--offer", name]]:
        expect_refused(paste(stamps + "\r" + CTRL_D, *arguments))

# Short lines arrive whole, unless the terminal doesn't take their CRs for line breaks.
lines = stamps.replace(",", "\r") + "\n" + CTRL_D
assert paste(lines) == (0, stamps + "\n", "")
expect_refused(paste(lines, turns_cr_into_lf=False))

# So does the longest line that's accepted.
assert paste("12".rjust(4094) + "\r" + CTRL_D) == (0, "12\n", "")
