#!/usr/bin/env python3
# Fills the built relay's memory with the leads of a team of 200, and offers one person 1,000
# callbacks. Every kind of request then has to get a reply, even if it's `ERR down`, and a hang-up
# has to take effect. A scene can't show this, since nothing is stopped there for using too much.
# The test runner sets PROGRAM and PORT.
import os
import socket
import subprocess

PORT = int(os.environ["PORT"])
TEAM = ["ann", "bob", "cy"] + [f"person{n}" for n in range(197)]
CALLBACKS = 1000

# slow/full_books.sh sets these, to try the memory that README.md asks for.
MEMORY = os.environ.get("MEMORY", "128M")
LEADS = int(os.environ.get("LEADS", 2_500))


def token(name):
    return f"{name}-0123456789abcdef"


class Client:
    def __init__(self):
        self.socket = socket.create_connection(("127.0.0.1", PORT), timeout=60)
        self.lines = self.socket.makefile("rb")

    def read(self):
        line = self.lines.readline()
        assert line, "the relay closed the connection"
        return line.decode().rstrip("\n")

    def send(self, line):
        self.socket.sendall(f"{line}\n".encode())

    def ask(self, line):
        self.send(line)
        return self.read()

    # Skips any notices, and what's left of a listing.
    def check_answered(self):
        while not (reply := self.read()).startswith(("OK", "ERR")):
            pass
        assert reply.startswith("OK") or reply == "ERR down", reply

    def close(self):
        self.lines.close()
        self.socket.close()


def log_in(name):
    client = Client()
    assert client.ask(f"LOGIN {token(name)}").startswith("OK ")
    return client


def dial(domain, name):
    client = Client()
    assert client.ask(f"CALL {domain} 300 20000 now {name}") == "OK waiting"
    return client


def fill_books():
    ann = log_in("ann")
    assert ann.ask("READY") == "OK"
    for n in range(LEADS):
        prospect = dial(f"c{n}.com", f"Firm {n}")
        assert ann.read().startswith(f"OFFER {n + 1} ") and ann.ask(f"ACCEPT {n + 1}") == "OK"
        prospect.close()
        assert ann.read() == f"ENDED {n + 1}"
    return ann


def offer_callbacks():
    for _ in range(CALLBACKS):
        prospect = dial("acme.com", "Acme")
        assert prospect.ask("CONTACT 555 0100") == "OK"
        prospect.close()

    cy = log_in("cy")
    assert cy.ask("READY") == "OK"
    while not cy.read().startswith(f"CALLBACK {LEADS + 1 + CALLBACKS} "):
        pass
    return cy


def check_replies():
    meg = log_in("meg")
    assert meg.ask("ACCOUNT cy acme.com Acme") == "OK 1"
    ann = fill_books()
    pat = dial("initech.com", "Initech")
    assert ann.read().startswith("OFFER ") and ann.ask(f"ACCEPT {LEADS + 1}") == "OK"
    cy = offer_callbacks()

    pat.close()
    assert ann.read() == f"ENDED {LEADS + 1}"
    assert Client().ask("CALL globex.com 300 20000 now Globex") in ("OK waiting", "ERR down")
    assert Client().ask(f"LOGIN {token('bob')}") in ("OK salesperson bob", "ERR down")

    crowd = [Client() for _ in range(40)]
    for n, client in enumerate(crowd):
        client.send(f"CALL g{n}.com 1 1 now G{n}" if n % 2 else f"LOGIN {token(f'person{n}')}")
    for client in crowd:
        client.check_answered()

    for client, lines in [
        (meg, ["TEAM", "ACCOUNTS", "LEADS", "CALLBACKS", "WHY 1", f"READ {LEADS + 2}"]),
        (meg, ["ACCOUNT bob b.com B", "OWNER 2 bob", "BACKUP 2 cy", "COVER ann bob", "LEAVE bob"]),
        (meg, ["SHARE nhs.uk", "RESCORE 2 1 1 now", "JUNK 2", f"DISCARD {LEADS + 2}"]),
        (ann, ["AWAY", "READY"]),
        (cy, [f"ACCEPT {LEADS + 3}", "AWAY"]),
    ]:
        for line in lines:
            client.send(line)
            client.check_answered()


settings = {
    "STET_MEMORY": MEMORY,
    "SALES_TOKENS": ",".join(f"{name}:{token(name)}" for name in TEAM),
    "MANAGER_TOKENS": f"meg:{token('meg')}",
}
command = [os.environ["PROGRAM"], "--listen", f"127.0.0.1:{PORT}"]
server = subprocess.Popen(command, env=os.environ | settings, stdout=subprocess.PIPE)
try:
    assert server.stdout.readline().startswith(b"listening")
    check_replies()
finally:
    server.kill()
