#!/usr/bin/env python3
# Fills the built relay's memory until it refuses additions, and keeps it that full. An offer that
# nobody answers then has to move on, and calls have to end. A scene can't show this, since its
# shortage is past the small reserve that these changes draw on.
# Then it has to start again on that data, and put its callbacks back in line.
# The test runner sets PROGRAM and PORT.
import itertools
import os
import select
import socket
import subprocess
import time

PORT = int(os.environ["PORT"])

# The scripts in slow/ set these, to try the real build in 32 MB, and with the most callbacks that
# there can be. The test runner's build needs more, since its code alone takes 8 MB.
MEMORY = os.environ.get("MEMORY", "48M")
CALLBACKS = int(os.environ.get("CALLBACKS", 50))
EARLY_ACCOUNTS = int(os.environ.get("EARLY_ACCOUNTS", 12_000))  # Quicker while nobody waits.

account_numbers = itertools.count()


def token(name):
    return f"{name}-0123456789abcdef"


class Client:
    def __init__(self, first_line):
        self.socket = socket.create_connection(("127.0.0.1", PORT), timeout=60)
        self.lines = self.socket.makefile("rb", buffering=0)
        assert self.ask(first_line).startswith("OK")

    def read(self):
        return self.lines.readline().decode().rstrip("\n")

    def ask(self, line):
        self.socket.sendall(f"{line}\n".encode())
        return self.read()

    def has_news(self, seconds):
        return bool(select.select([self.socket], [], [], seconds)[0])

    def close(self):
        self.lines.close()
        self.socket.close()


def add_account(manager):
    n = next(account_numbers)
    return manager.ask(f"ACCOUNT ann {'d' * 230}{n}.com {'n' * 180}{n}")


def fill_memory(manager):
    for _ in range(100_000):
        reply = add_account(manager)
        if reply == "ERR down":
            return
        assert reply.startswith("OK"), reply
    raise AssertionError("memory never filled")


def leave_callbacks(manager):
    domain = "d" * 249 + ".com"
    assert manager.ask(f"ACCOUNT cy {domain} Absent").startswith("OK")
    for _ in range(CALLBACKS):
        prospect = Client(f"CALL {domain} 1 1 now {'n' * 200}")
        assert prospect.ask(f"CONTACT {'x' * 1016}") == "OK"
        prospect.close()


def check_endings():
    meg, ann, bob = (Client(f"LOGIN {token(name)}") for name in ["meg", "ann", "bob"])
    for _ in range(EARLY_ACCOUNTS):
        assert add_account(meg).startswith("OK")

    assert ann.ask("READY") == "OK"
    pat = Client("CALL acme.com 1 1 now Acme")
    assert ann.read().startswith("OFFER 1 ") and ann.ask("ACCEPT 1") == "OK"
    assert pat.read() == "HELLO ann" and bob.ask("READY") == "OK"
    sam = Client("CALL globex.com 1 1 now Globex")
    assert bob.read().startswith("OFFER 2 ")
    leave_callbacks(meg)

    # The store frees some memory after it first fills, so keep topping it up.
    fill_memory(meg)
    give_up_at = time.monotonic() + 40
    while not bob.has_news(0.1):
        assert time.monotonic() < give_up_at, "the offer never ended"
        fill_memory(meg)

    assert [bob.read(), bob.read()] == ["WITHDRAWN 2 no_answer", "AWAY"]
    assert ann.read().startswith("OFFER 2 ")
    sam.close()
    assert ann.read() == "WITHDRAWN 2 hung_up"
    ann.close()
    assert pat.read() == "BYE dropped"


settings = {
    "STET_MEMORY": MEMORY,
    "SALES_TOKENS": f"ann:{token('ann')},bob:{token('bob')},cy:{token('cy')}",
    "MANAGER_TOKENS": f"meg:{token('meg')}",
}
command = [os.environ["PROGRAM"], "--listen", f"127.0.0.1:{PORT}"]
server = subprocess.Popen(command, env=os.environ | settings, stdout=subprocess.PIPE)
try:
    assert server.stdout.readline().startswith(b"listening")
    check_endings()
    server.kill()
    server.wait()
    server = subprocess.Popen(command, env=os.environ | settings, stdout=subprocess.PIPE)
    assert server.stdout.readline().startswith(b"listening")
    assert Client(f"LOGIN {token('meg')}").ask(f"CALLBACKS {CALLBACKS}") == "OK 2"
finally:
    server.kill()
