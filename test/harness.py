# What the scripts beside this one share. The test runner, or slow/run.sh, sets PROGRAM and PORT.
import asyncio
import contextlib
import os
import subprocess

PORT = int(os.environ["PORT"])


def token(name):
    return f"{name}-0123456789abcdef"


def tokens(names):
    return ",".join(f"{name}:{token(name)}" for name in names)


# Starts the relay on the data in the current folder, and kills it when the block ends. The settings
# are environment variables.
@contextlib.contextmanager
def launch(team, **settings):
    staff = {"SALES_TOKENS": tokens(team), "MANAGER_TOKENS": tokens(["meg"])}
    command = [os.environ["PROGRAM"], "--listen", f"127.0.0.1:{PORT}"]
    relay = subprocess.Popen(command, env=os.environ | staff | settings, stdout=subprocess.PIPE)
    try:
        yield relay
    finally:
        relay.kill()
        relay.wait()


# The same, but the block begins once the relay is listening.
@contextlib.contextmanager
def serve(team, **settings):
    with launch(team, **settings) as relay:
        assert relay.stdout.readline().startswith(b"listening")
        yield relay


class Client:
    read_timeout = 60  # In seconds, or None.

    def __init__(self, reader, writer):
        self.reader, self.writer = reader, writer

    def send(self, line):
        self.writer.write(f"{line}\n".encode())

    async def read(self):
        async with asyncio.timeout(self.read_timeout):
            line = await self.reader.readline()
        assert line, "the relay closed the connection"
        return line.decode().rstrip("\n")

    async def ask(self, line):
        self.send(line)
        return await self.read()

    async def listing(self, line):
        count = int((await self.ask(line)).removeprefix("OK "))
        return [await self.read() for _ in range(count)]

    async def expect(self, beginning):
        line = await self.read()
        assert line.startswith(beginning), line

    def close(self):
        self.writer.close()


async def connect():
    return Client(*await asyncio.open_connection("127.0.0.1", PORT))


async def log_in(name):
    client = await connect()
    client.send(f"LOGIN {token(name)}")
    await client.expect("OK ")
    return client


# By default, the lead is worth 52 points.
async def dial(domain, name, answers="300 20000 now", expected="OK waiting"):
    client = await connect()
    reply = await client.ask(f"CALL {domain} {answers} {name}")
    assert reply == expected, reply
    return client


async def accept(desk, lead):
    await desk.expect(f"OFFER {lead} ")
    assert await desk.ask(f"ACCEPT {lead}") == "OK"
