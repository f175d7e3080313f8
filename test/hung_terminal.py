#!/usr/bin/env python3
# Ends the built program, PROGRAM, by SIGTERM on a terminal that has stopped taking output, which
# neither a simulation nor run.stet can make. What was entered has to be saved all the same.
import os
import pty
import select
import signal
import termios
import time

SHORT_DAY = b"150\t\r\r7\r\r3\t\t5\r10\r\ty\t"


def wait_for(terminal, text):
    shown = b""
    while text not in shown:
        assert select.select([terminal], [], [], 30)[0], f"it didn't show {text}, but {shown}"
        shown += os.read(terminal, 65536)


def saved_names(folder):
    return [name for name in os.listdir(folder) if not name.startswith(".")]


# Presses the keys on the short day's deposit step, once the terminal has hung.
def check(folder, keys, wanted_name, wanted_text):
    os.mkdir(folder)
    terminal, device = pty.openpty()
    pid = os.fork()
    if pid == 0:
        os.login_tty(device)
        os.execl(os.environ["PROGRAM"], "closeout", folder)

    wait_for(terminal, b"Drawer")
    os.write(terminal, SHORT_DAY)
    wait_for(terminal, b"starting change.")
    termios.tcflow(device, termios.TCOOFF)
    os.write(terminal, keys)

    # Nothing can show that the keys were read, so this gives them plenty of time.
    time.sleep(3)
    os.kill(pid, signal.SIGTERM)

    # The program would go on waiting for its terminal, so it's killed once it has saved.
    deadline = time.monotonic() + 15
    while not saved_names(folder) and time.monotonic() < deadline:
        time.sleep(0.05)
    os.kill(pid, signal.SIGKILL)
    os.waitpid(pid, 0)

    names = saved_names(folder)
    assert len(names) == 1 and names[0].startswith(wanted_name), f"{keys} left {names}"
    with open(os.path.join(folder, names[0])) as saved:
        assert wanted_text in saved.read()


check("written", b"w", "slip-", "Deposit $5.00, and keep $150.00")
check("left", b"", "unfinished-", "The drawer is $10.00 short.")
check("left-while-drawing", b"\x1b[Z", "unfinished-", "The drawer is $10.00 short.")
