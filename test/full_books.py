#!/usr/bin/env python3
# Fills the built relay's memory with the leads of a team of 200, and offers one person 1,000
# callbacks. Every kind of request then has to get a reply, even if it's `ERR down`, and a hang-up
# has to take effect. A scene can't show this, since nothing is stopped there for using too much.
import asyncio
import os

from harness import accept, connect, dial, log_in, serve, token

TEAM = ["ann", "bob", "cy"] + [f"person{n}" for n in range(197)]
CALLBACKS = 1000

# slow/run.sh sets these, to try the memory that README.md asks for.
MEMORY = os.environ.get("MEMORY", "128M")
LEADS = int(os.environ.get("LEADS", 2_500))


# Skips any notices, and what's left of a listing.
async def check_answered(client):
    while not (reply := await client.read()).startswith(("OK", "ERR")):
        pass
    assert reply.startswith("OK") or reply == "ERR down", reply


async def ask_and_close(first_line):
    client = await connect()
    reply = await client.ask(first_line)
    client.close()
    return reply


async def fill_books():
    ann = await log_in("ann")
    assert await ann.ask("READY") == "OK"
    for n in range(LEADS):
        prospect = await dial(f"c{n}.com", f"Firm {n}")
        await accept(ann, n + 1)
        prospect.close()
        assert await ann.read() == f"ENDED {n + 1}"
    return ann


async def offer_callbacks():
    for _ in range(CALLBACKS):
        prospect = await dial("acme.com", "Acme")
        assert await prospect.ask("CONTACT 555 0100") == "OK"
        prospect.close()

    cy = await log_in("cy")
    assert await cy.ask("READY") == "OK"
    while not (await cy.read()).startswith(f"CALLBACK {LEADS + 1 + CALLBACKS} "):
        pass
    return cy


async def check_replies():
    meg = await log_in("meg")
    assert await meg.ask("ACCOUNT cy acme.com Acme") == "OK 1"
    ann = await fill_books()
    pat = await dial("initech.com", "Initech")
    await accept(ann, LEADS + 1)
    cy = await offer_callbacks()

    pat.close()
    assert await ann.read() == f"ENDED {LEADS + 1}"
    assert await ask_and_close("CALL globex.com 300 20000 now Globex") in ("OK waiting", "ERR down")
    assert await ask_and_close(f"LOGIN {token('bob')}") in ("OK salesperson bob", "ERR down")

    crowd = [await connect() for _ in range(40)]
    for n, client in enumerate(crowd):
        client.send(f"CALL g{n}.com 1 1 now G{n}" if n % 2 else f"LOGIN {token(f'person{n}')}")
    for client in crowd:
        await check_answered(client)

    for client, lines in [
        (meg, ["TEAM", "ACCOUNTS", "LEADS", "CALLBACKS", "WHY 1", f"READ {LEADS + 2}"]),
        (meg, ["ACCOUNT bob b.com B", "OWNER 2 bob", "BACKUP 2 cy", "COVER ann bob", "LEAVE bob"]),
        (meg, ["SHARE nhs.uk", "RESCORE 2 1 1 now", "JUNK 2", f"DISCARD {LEADS + 2}"]),
        (ann, ["AWAY", "READY"]),
        (cy, [f"ACCEPT {LEADS + 3}", "AWAY"]),
    ]:
        for line in lines:
            client.send(line)
            await check_answered(client)


with serve(TEAM, STET_MEMORY=MEMORY):
    asyncio.run(check_replies())
