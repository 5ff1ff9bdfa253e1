# Reviews

## 2027-01-08, at db713a4

Three bugs, none of them in RESCORE. All of this was tried on the built relay, over TCP:
- 3,600 random acceptances, corrections, junk rulings, leaves, moves, hires and kills, with TEAM
  compared to a separate model after each. Four connections correcting one lead at once, through a
  junk ruling and a kill. Forty callers from one new company at once.
- Strangers, wrong roles, repeats, the largest numbers and lines, split and pasted lines, names in
  several scripts, and the 30-second and five-minute deadlines in real time.
- Data from the build before RESCORE, a second relay on the same data, data behind a link, and each
  data file cut short, altered or removed. The books were whole, or the relay refused to start.
- A team of 200 with 1,000 callbacks and 1,000 live callers, all linked in one chain. The longest
  pause was 3.4 s, when all the callers hung up together.

Low memory, a failing disk and public addresses weren't tried.

### Bugs, worst first

Each begins on empty books. The team is ann, bob and cy, and meg is the manager. Every call gives
the answers `300 20000 now`.

**1. A company that a manager moved can be forgotten, and is then dealt to someone else.**
- *Input.* Ann accepts three calls: 1 from acme.io as Acme Labs, 2 from acme.io as Acme, and 3 from
  acme.com as Acme. Meg sends `JUNK 1`, `JUNK 2`, `OWNER 1 bob` and `JUNK 3`. With Ann and Bob
  READY, call 4 comes from acme.com as Acme.
- *Right answer.* Bob is offered it as owner, for nothing. NOTES.md says that a company that a
  manager moved is never forgotten, and ACCOUNTS lists `1 owner=bob backup=- acme.com Acme` both
  before and after `JUNK 3`.
- *What it did.* `FIND acme.com Acme` got `OK new`, and Ann got `OFFER 4 new 52 …`. She accepted and
  paid 52 points. ACCOUNTS then listed `acme.com Acme` twice, once as Bob's and once as hers.
- Two leads are enough to lose the domain alone. Ann accepts gmail.com and then acme.com, both as
  Acme. After `JUNK 1`, `OWNER 1 bob` and `JUNK 2`, ACCOUNTS lists acme.com as Bob's, but
  `FIND acme.com Acme Labs` gets `OK new`.

**2. Stopping the relay records everyone who is READY as having dodged a callback.**
- *Input.* Ann, Bob and Cy sign in and go READY, in that order. A call from acme.com as Acme leaves a
  contact and hangs up, and Ann gets `CALLBACK 1 new 52 …`. Stop the relay with SIGTERM, and start
  it again. Ann goes READY, accepts 1, and sends `WHY 1`.
- *Right answer.* WHY has no offer to Bob or Cy. Neither was sent one: their only notice was
  `BYE shutting_down`. README.md tells a manager to read `offered name time unavailable` as a dodge
  or as leave, and nobody did either.
- *What it did.* In three runs of three, WHY had `offered bob TIME unavailable` and
  `offered cy TIME unavailable`, beside the same line for Ann. They stay in the record for good.

**3. ACCOUNTS goes on listing a domain that only a junk lead gave.**
- *Input.* Ann accepts four calls as Acme, from prank.com, bigco.com, acme.com and gmail.com. Meg
  sends `JUNK 1`, `JUNK 2` and `ACCOUNTS`.
- *Right answer.* `1 owner=ann backup=- acme.com Acme`. NOTES.md says that ACCOUNTS then shows the
  domain of the earliest genuine lead.
- *What it did.* It listed `1 owner=ann backup=- bigco.com Acme`. Only the listing is wrong, since
  `FIND bigco.com BigCo` gets `OK new`.

### Gaps, for the owner to decide

README.md or NOTES.md gives the rule behind each of these, and each was seen as described.
- **A large company can be won for nothing, and RESCORE can't put that right.** Ann wins Acme with a
  2-point prank, and then takes its genuine 100-point call as owner. After `JUNK 1`, RESCORE of
  either lead gets `OK 0`, so she keeps Acme with no points. This bears on NOTES.md's open question.
- **A dropped chat isn't followed up.** If a salesperson's connection ends just after ACCEPT, a
  prospect who left a contact gets `BYE dropped`. READ has the contact, but CALLBACKS lists nothing.
- **Passes can leave no trace.** If everyone passes and the caller hangs up with no contact, WHY gets
  `ERR no_such_lead`, so a manager never learns that a prospect was turned down.
- **A token that's missing for one start leaves that person on leave,** even once it's put back. They
  get no calls and no catch-up until a manager sends RETURN.
- **One caller can use up all 1,000 contacts,** unless the proxy limits them. Everyone else then gets
  `ERR callbacks_full`, and the false ones have to be discarded one at a time.
- **A discarded contact can still be read in the data files.**

Earlier tickets settled these, which also still happen: a false call attaches another company's
domain, UNSHARE sends all of a domain's callers to its oldest account, two callers are dealt apart
once their link hangs up, an absent owner's callback holds linked callers back, AWAY dodges a
callback, and one person can take several of the night's callbacks in a row.
