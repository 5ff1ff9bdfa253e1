#!/usr/bin/env python3
# Runs the built relay at its largest sizes: a team of 200, a full line of 1,000 prospects who
# all chat, and the longest line and marked domain. Then checks that the books survive a kill, with
# 1,000 corrections of one lead, and so do 1,000 callbacks beside a full line. It also tries the
# settings that it has to refuse.
import asyncio
import resource
import time

from harness import Client, dial, launch, log_in, serve, token

TEAM = [f"rep{n:03}" for n in range(200)]
COMPANIES = 500  # Each has two callers.
MESSAGE = "x" * 1000
CONTACT = "x" * 1016
SHARED = [f"c{n}.com" for n in range(0, COMPANIES, 2)] + ["x" * 249 + ".com"]


def check_refused(manager_tokens):
    with launch(TEAM, MANAGER_TOKENS=manager_tokens) as relay:
        assert relay.wait(20) == 2, manager_tokens


def dial_from(company, expected="OK waiting"):
    return dial(f"c{company}.com", f"Company {company}", expected=expected)


# Accepts every offer, and echoes every message.
async def sell(desk):
    desk.send("READY")
    while True:
        word, *rest = (await desk.read()).split(" ", 2)
        assert word in ("OK", "OFFER", "CALLBACK", "SAID", "ENDED"), (word, rest)
        if word in ("OFFER", "CALLBACK"):
            desk.send(f"ACCEPT {rest[0]}")
        elif word == "SAID":
            desk.send(f"SAY {rest[0]} {rest[1]}")


# Returns the salesperson's name.
async def chat(number, prospect):
    name = (await prospect.read()).removeprefix("HELLO ")
    assert await prospect.ask(f"SAY {number} {MESSAGE}") == "OK"
    assert await prospect.read() == f"SAID {name} {number} {MESSAGE}"
    prospect.close()
    return name


async def books():
    manager = await log_in("meg")
    assert await manager.listing("SHARED") == sorted(SHARED)
    points = [line.split()[2] for line in await manager.listing("TEAM")]
    return points, await manager.listing("WHY 1")


async def busy_day():
    started = time.monotonic()
    prospects = [await dial_from(n // 2) for n in range(2 * COMPANIES)]
    await dial_from(COMPANIES, "ERR line_full")
    print(f"filled the line in {time.monotonic() - started:.1f} s")

    manager = await log_in("meg")
    for domain in SHARED:
        assert await manager.ask(f"SHARE {domain}") == f"OK {domain}"

    desks = [await log_in(name) for name in TEAM]
    sellers = asyncio.gather(*map(sell, desks))
    chats = asyncio.gather(*(chat(n, prospect) for n, prospect in enumerate(prospects)))
    done, _ = await asyncio.wait([sellers, chats], return_when=asyncio.FIRST_COMPLETED)
    names = done.pop().result()
    sellers.cancel()
    await asyncio.gather(sellers, return_exceptions=True)
    print(f"served everyone by {time.monotonic() - started:.1f} s")

    assert names[0::2] == names[1::2], "two callers from one company got different owners"
    points, explanation = await books()
    assert sum(int(it.removeprefix("points=")) for it in points) == 52 * COMPANIES
    assert sum(line.startswith("team ") for line in explanation) == len(TEAM)
    assert await (await log_in("meg")).ask("x" * 1025) == "ERR line_too_long"


# Lead 1 ends up costing 100.
async def correct_often():
    manager = await log_in("meg")
    before = await manager.listing("WHY 1")
    corrections = [("0 0 browsing", 2), (f"{2**63 - 1} {2**63 - 1} now", 100)] * 500
    for answers, cost in corrections:
        assert await manager.ask(f"RESCORE 1 {answers}") == f"OK {cost}"

    points, explanation = await books()
    assert sum(int(it.removeprefix("points=")) for it in points) == 52 * (COMPANIES - 1) + 100
    assert explanation[: len(before)] == before
    added = [line.split(" ", 3)[3] for line in explanation[len(before) :]]
    assert added == [f"{answers} cost={cost}" for answers, cost in corrections]
    return points, explanation


async def listed(manager, after):
    return [int(line.split()[0]) for line in await manager.listing(f"CALLBACKS {after}")]


# The day's calls took the numbers up to 1,000.
async def busy_night(relay):
    started = time.monotonic()
    for n in range(1000):
        prospect = await dial_from(COMPANIES + n // 2)
        assert await prospect.ask(f"CONTACT {CONTACT}") == "OK"
        prospect.close()

    live = [await dial_from(2 * COMPANIES + n) for n in range(1000)]
    await dial_from(0, "ERR line_full")
    manager = await log_in("meg")
    assert await live[0].ask("CONTACT 555 0100") == "ERR callbacks_full"
    assert await manager.ask("DISCARD 1001") == "OK"
    assert await live[0].ask("CONTACT 555 0100") == "OK"
    assert await live[0].ask(f"CONTACT {CONTACT}") == "OK"
    assert await live[1].ask("CONTACT 555 0100") == "ERR callbacks_full"
    assert await listed(manager, "") == list(range(1002, 1102))
    assert await listed(manager, 1999) == [2000]
    print(f"filled the callbacks and the line in {time.monotonic() - started:.1f} s")
    relay.kill()  # The live callers are still connected.


async def next_morning():
    started = time.monotonic()
    manager = await log_in("meg")
    sellers = asyncio.gather(*[sell(await log_in(name)) for name in TEAM])
    rows = []
    for after in range(1001, 2001, 100):
        while any(" - " in row for row in await manager.listing(f"CALLBACKS {after}")):
            assert not sellers.done(), sellers.exception()
        rows += await manager.listing(f"CALLBACKS {after}")
    print(f"dealt the callbacks in {time.monotonic() - started:.1f} s")

    assert [int(row.split()[0]) for row in rows] == list(range(1002, 2002))
    takers = [row.split()[1] for row in rows[1:-1]]
    assert takers[0::2] == takers[1::2], "two callbacks from one company got different owners"
    points, _ = await books()
    assert sum(int(it.removeprefix("points=")) for it in points) == 52 * 2 * COMPANIES + 100
    assert await manager.ask("DONE 2001") == "OK"
    assert await manager.ask("READ 2001") == f"OK {CONTACT}"
    sellers.cancel()
    await asyncio.gather(sellers, return_exceptions=True)
    assert await (await dial_from(0)).ask("CONTACT 555 0100") == "OK"  # Accepted ones don't count.


def run(work):
    return asyncio.run(asyncio.wait_for(work, 200))


Client.read_timeout = None  # A prospect may wait all day, so only `run` has a time limit.
_, max_files = resource.getrlimit(resource.RLIMIT_NOFILE)
resource.setrlimit(resource.RLIMIT_NOFILE, (min(max_files, 8192), max_files))
check_refused(f"meg:{token(TEAM[0])}")  # A salesperson has that token too.
check_refused(f"Meg:{token('meg')}")
with serve(TEAM):
    run(busy_day())
    saved = run(correct_often())

with serve(TEAM) as relay:
    assert run(books()) == saved
    run(busy_night(relay))

with serve(TEAM) as relay:
    run(next_morning())
    relay.terminate()
    assert relay.wait(20) == 0
