#!/usr/bin/env python3
# Fills the built relay's memory until it refuses additions, and keeps it that full. An offer that
# nobody answers then has to move on, and calls have to end. A scene can't show this, since its
# shortage is past the small reserve that these changes draw on.
# Then it has to start again on that data, and put its callbacks back in line.
import asyncio
import itertools
import os
import time

from harness import accept, dial, log_in, serve

TEAM = ["ann", "bob", "cy"]

# slow/run.sh sets these, to try the real build in 32 MB, and with the most callbacks that there can
# be. The test runner's build needs more, since its code alone takes 8 MB.
MEMORY = os.environ.get("MEMORY", "48M")
CALLBACKS = int(os.environ.get("CALLBACKS", 50))
EARLY_ACCOUNTS = int(os.environ.get("EARLY_ACCOUNTS", 12_000))  # Quicker while nobody waits.

account_numbers = itertools.count()


def add_account(manager):
    n = next(account_numbers)
    return manager.ask(f"ACCOUNT ann {'d' * 230}{n}.com {'n' * 180}{n}")


async def fill_memory(manager):
    for _ in range(100_000):
        reply = await add_account(manager)
        if reply == "ERR down":
            return
        assert reply.startswith("OK"), reply
    raise AssertionError("memory never filled")


async def leave_callbacks(manager):
    domain = "d" * 249 + ".com"
    assert (await manager.ask(f"ACCOUNT cy {domain} Absent")).startswith("OK")
    for _ in range(CALLBACKS):
        prospect = await dial(domain, "n" * 200, "1 1 now")
        assert await prospect.ask(f"CONTACT {'x' * 1016}") == "OK"
        prospect.close()


async def check_endings():
    meg, ann, bob = [await log_in(name) for name in ["meg", "ann", "bob"]]
    for _ in range(EARLY_ACCOUNTS):
        assert (await add_account(meg)).startswith("OK")

    assert await ann.ask("READY") == "OK"
    pat = await dial("acme.com", "Acme", "1 1 now")
    await accept(ann, 1)
    assert await pat.read() == "HELLO ann" and await bob.ask("READY") == "OK"
    sam = await dial("globex.com", "Globex", "1 1 now")
    await bob.expect("OFFER 2 ")
    await leave_callbacks(meg)

    # The store frees some memory after it first fills, so keep topping it up.
    await fill_memory(meg)
    give_up_at = time.monotonic() + 40
    withdrawal = asyncio.create_task(bob.read())
    while not withdrawal.done():
        assert time.monotonic() < give_up_at, "the offer never ended"
        await fill_memory(meg)
        await asyncio.wait([withdrawal], timeout=0.1)

    assert [await withdrawal, await bob.read()] == ["WITHDRAWN 2 no_answer", "AWAY"]
    await ann.expect("OFFER 2 ")
    sam.close()
    assert await ann.read() == "WITHDRAWN 2 hung_up"
    ann.close()
    assert await pat.read() == "BYE dropped"


async def check_callbacks():
    meg = await log_in("meg")
    assert await meg.ask(f"CALLBACKS {CALLBACKS}") == "OK 2"


for check in [check_endings, check_callbacks]:
    with serve(TEAM, STET_MEMORY=MEMORY):
        asyncio.run(check())
