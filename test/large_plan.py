#!/usr/bin/env python3
# Opens the largest room in the built program, with the highest strengths and the longest stays. It
# changes a shield and an allowance, and carries the shield a long way. Each has to say at once that
# it's working, and to be saved. Then it closes the terminal during a change, which is saved too.
# Every other shield is quick to fit, so that some pay and the advice has to be settled. The workers
# share the fitting, and each has the largest allowance. The first one's largest steps are listed
# throughout.
import fcntl
import json
import os
import select
import struct
import subprocess
import termios
import time

TIME_LIMIT = 120
DAY = 1440


def square(x, y):
    return {"x": x, "y": y}


def across(x, y, length):
    return {"first": square(x, y), "last": square(x + length - 1, y)}


def stop(worker, i):
    x, y = (worker * 7 + i * 37) % 100, (worker * 3 + i * 11) % 25 * 4 + 2
    return {"square": square(x, y), "purpose": {"work": DAY}}


plan = {
    "room": {"width": 100, "height": 100},
    "door": square(0, 99),
    "walls": [],
    "pipes": [
        {"run": across(10 + i % 2 * 45, i // 2 * 4, 25), "strength": 100_000} for i in range(20)
    ],
    "shields": [
        {
            "run": across(10 + i % 5 * 16, i // 5 * 4 + 1, 10),
            "passes_percent": 50,
            "install_minutes": DAY if i % 2 else 1,
            "removal_minutes": DAY if i % 2 else 1,
            "installer": i % 12,
            "remover": i * 5 % 12,
        }
        for i in range(30)
    ],
    "workers": [
        {"name": f"Worker {w + 1}", "stops": [stop(w, i) for i in range(20)], "allowance": 100_000}
        for w in range(12)
    ],
}
with open("plan.json", "w") as file:
    json.dump(plan, file)

terminal, program_side = os.openpty()
fcntl.ioctl(terminal, termios.TIOCSWINSZ, struct.pack("HHHH", 50, 160, 0, 0))
program = subprocess.Popen(
    [os.environ["PROGRAM"], "plan.json"],
    stdin=program_side,
    stdout=program_side,
    start_new_session=True,
    env={**os.environ, "TERM": "xterm-256color"},
)
output = b""


# Returns the seconds that it waited.
def wait_until(what, is_done):
    global output
    start = time.monotonic()
    deadline = start + TIME_LIMIT
    while not is_done():
        assert program.poll() is None and time.monotonic() < deadline, f"gave up waiting for {what}"
        if select.select([terminal], [], [], 0.01)[0]:
            output += os.read(terminal, 1 << 16)
    return time.monotonic() - start


def saved_plan():
    with open("plan.json") as file:
        return json.load(file)


WORKING = "Working…".encode()


# Types the keys of a slow change. Returns the seconds until the cursor's line is back.
def change(keys):
    global output
    output = b""
    os.write(terminal, keys)
    too_late = time.monotonic() + 0.5
    notice = wait_until("a sign of work", lambda: WORKING in output or time.monotonic() > too_late)
    assert WORKING in output, f"after {keys}, nothing said to wait within half a second"
    return notice + wait_until("the figures", lambda: b"Sv/h" in output.rpartition(WORKING)[2])


try:
    wait_until("the first screen", lambda: b"Whole crew" in output and b"recommended" in output)
    assert b"12 over" in output
    os.write(terminal, b"o")
    switch = wait_until("the largest steps", lambda: b"largest" in output)
    assert saved_plan() == plan
    one_change = change(b"ge9\r\r\rl50\r")
    assert b" of 50 over" in output.rpartition(WORKING)[2]
    plan["shields"][0]["passes_percent"] = 9
    plan["workers"][0]["allowance"] = 50
    assert saved_plan() == plan

    # The keys arrive faster than the doses can be worked out, as when an arrow is held down.
    long_move = change(b"m" + b"\x1b[B" * 48 + b"\r")
    plan["shields"][0]["run"] = across(10, 49, 10)
    assert saved_plan() == plan

    os.write(terminal, b"l60\r")
    time.sleep(1)
    os.close(terminal)
    program.wait(TIME_LIMIT)
finally:
    program.kill()
    program.wait()

plan["workers"][0]["allowance"] = 60
assert saved_plan() == plan
assert long_move < 8 * one_change, f"a change took {one_change:.0f} s, and a move {long_move:.0f} s"
assert switch < one_change / 2, f"a change took {one_change:.1f} s, and o {switch:.1f} s"
