# Reviews

Bugs 1, 2, 3, 5 and 6 below have since been fixed, as has the gap on direction marks. The owner
accepted bug 4 as a limit, which README.md gives, and the other gaps stay as they are.

## 2027-01-08, at db713a4

Three bugs, none of them in RESCORE. All of this was tried on the built relay, over TCP:
- 3,600 random acceptances, corrections, junk rulings, leaves, moves, hires and kills, with TEAM
  compared to a separate model after each. Four connections correcting one lead at once, through a
  junk ruling and a kill. Forty callers from one new company at once.
- Strangers, wrong roles, repeats, the largest numbers and lines, split and pasted lines, names in
  several scripts, and the 30-second and five-minute deadlines in real time.
- Data from the build before RESCORE, a second relay on the same data, data behind a link, and each
  data file cut short, altered or removed. The books were whole, or the relay refused to start.
- A team of 200 with 1,000 callbacks and 1,000 live callers, all linked in one chain. The longest
  pause was 3.4 s, when all the callers hung up together.

Low memory, a failing disk and public addresses weren't tried.

### Bugs, worst first

Each begins on empty books. The team is ann, bob and cy, and meg is the manager. Every call gives
the answers `300 20000 now`.

**1. A company that a manager moved can be forgotten, and is then dealt to someone else.**
- *Input.* Ann accepts three calls: 1 from acme.io as Acme Labs, 2 from acme.io as Acme, and 3 from
  acme.com as Acme. Meg sends `JUNK 1`, `JUNK 2`, `OWNER 1 bob` and `JUNK 3`. With Ann and Bob
  READY, call 4 comes from acme.com as Acme.
- *Right answer.* Bob is offered it as owner, for nothing. NOTES.md says that a company that a
  manager moved is never forgotten, and ACCOUNTS lists `1 owner=bob backup=- acme.com Acme` both
  before and after `JUNK 3`.
- *What it did.* `FIND acme.com Acme` got `OK new`, and Ann got `OFFER 4 new 52 …`. She accepted and
  paid 52 points. ACCOUNTS then listed `acme.com Acme` twice, once as Bob's and once as hers.
- Two leads are enough to lose the domain alone. Ann accepts gmail.com and then acme.com, both as
  Acme. After `JUNK 1`, `OWNER 1 bob` and `JUNK 2`, ACCOUNTS lists acme.com as Bob's, but
  `FIND acme.com Acme Labs` gets `OK new`.

**2. Stopping the relay records everyone who is READY as having dodged a callback.**
- *Input.* Ann, Bob and Cy sign in and go READY, in that order. A call from acme.com as Acme leaves a
  contact and hangs up, and Ann gets `CALLBACK 1 new 52 …`. Stop the relay with SIGTERM, and start
  it again. Ann goes READY, accepts 1, and sends `WHY 1`.
- *Right answer.* WHY has no offer to Bob or Cy. Neither was sent one: their only notice was
  `BYE shutting_down`. README.md tells a manager to read `offered name time unavailable` as a dodge
  or as leave, and nobody did either.
- *What it did.* In three runs of three, WHY had `offered bob TIME unavailable` and
  `offered cy TIME unavailable`, beside the same line for Ann. They stay in the record for good.

**3. ACCOUNTS goes on listing a domain that only a junk lead gave.**
- *Input.* Ann accepts four calls as Acme, from prank.com, bigco.com, acme.com and gmail.com. Meg
  sends `JUNK 1`, `JUNK 2` and `ACCOUNTS`.
- *Right answer.* `1 owner=ann backup=- acme.com Acme`. NOTES.md says that ACCOUNTS then shows the
  domain of the earliest genuine lead.
- *What it did.* It listed `1 owner=ann backup=- bigco.com Acme`. Only the listing is wrong, since
  `FIND bigco.com BigCo` gets `OK new`.

### Gaps, for the owner to decide

README.md or NOTES.md gives the rule behind each of these, and each was seen as described.
- **A large company can be won for nothing, and RESCORE can't put that right.** Ann wins Acme with a
  2-point prank, and then takes its genuine 100-point call as owner. After `JUNK 1`, RESCORE of
  either lead gets `OK 0`, so she keeps Acme with no points. This bears on NOTES.md's open question.
- **A dropped chat isn't followed up.** If a salesperson's connection ends just after ACCEPT, a
  prospect who left a contact gets `BYE dropped`. READ has the contact, but CALLBACKS lists nothing.
- **Passes can leave no trace.** If everyone passes and the caller hangs up with no contact, WHY gets
  `ERR no_such_lead`, so a manager never learns that a prospect was turned down.
- **A token that's missing for one start leaves that person on leave,** even once it's put back. They
  get no calls and no catch-up until a manager sends RETURN.
- **One caller can use up all 1,000 contacts,** unless the proxy limits them. Everyone else then gets
  `ERR callbacks_full`, and the false ones have to be discarded one at a time.
- **A discarded contact can still be read in the data files.**

Earlier tickets settled these, which also still happen: a false call attaches another company's
domain, UNSHARE sends all of a domain's callers to its oldest account, two callers are dealt apart
once their link hangs up, an absent owner's callback holds linked callers back, AWAY dodges a
callback, and one person can take several of the night's callbacks in a row.

## 2027-01-08, at 1d8f4de

Three more bugs, from where the review above didn't look. The code is the same, so its three stand.
These were tried on the built relay, over TCP:
- Who gets the next 300 leads after a leave, a hire, a junk ruling or a correction.
- A full disk, failing writes and failing syncs, for up to 45 seconds, with offers and a chat open.
  No refused change was saved, and the books were the same after a kill.
- A team of 200 whose leads fill 512 MB, with up to 1,000 callbacks on offer, and then hang-ups,
  sign-outs, deadlines and restarts. With room to spare, one owner accepted 2,000 open offers in 26 s.
- SIGTERM with 200 people READY and 1,000 live calls with contacts. All came back as callbacks.
- A prospect who stops reading, a CALL and CONTACT sent without waiting for a reply, README.md's ways
  to undo a false call, half an hour of silence in real time, and about 90 more odd names and domains.

Scenes that aren't committed tried a public address's calls over 20 minutes, and that a discarded
contact is gone from the files after a day, with or without restarts. Both held.

### Bugs, worst first

Each begins on empty books. The team is ann, bob and cy unless it says otherwise, and meg is the
manager.

**4. A colleague's leave, or a new hire, takes away part of someone else's catch-up.**
- *Input.* Every call is from a new company, and gives `1000 250000 now`, for 100 points. Meg sends
  `LEAVE cy`. Bob is signed out, and Ann accepts nine calls. Meg sends `RETURN cy`. From then on all
  three are READY, calls come one at a time, and each is accepted.
- *Right answer.* Bob makes up all 900 points on Ann, as he does if Cy is only signed out. Neither
  Ann nor Bob had leave. NOTES.md says that time away that isn't leave is caught up, and README.md
  that the others catch up after one person takes the night's new companies.
- *What it did.* Of the next nine calls, Bob got six and Cy three. TEAM then had `behind=0.00` for
  all three, with Ann at 900 points and Bob at 600, and call 19 went to Ann. After 300 more calls Bob
  was still 300 short, at 10,600 to her 10,900. Those 300 went to Cy, who had that much more than
  Ann since coming back, though all that she was ahead by was dealt during his leave.
- It's worse in a larger team. With only ann and bob, Ann accepts ten calls while Bob is signed out,
  and then eight people are hired. Bob made up 200 of the 1,000 points, and no more in 300 calls.
- A refund is cut down too. With Cy on leave, Ann and Bob accept three calls each. After `RETURN cy`,
  Meg rules Bob's three junk. He got his 300 points back, but made up only two leads on Ann.

**5. On a full disk, someone else's missed callback gets a live caller turned away after 30 seconds.**
- *Input.* All three are READY. A call from acme.com as Acme leaves a contact and hangs up, and Ann
  is offered the callback. Three seconds later Globex calls from globex.com, and is offered to Bob.
  Neither answers. The disk is full from 20 to 35 seconds after Globex's call, which was done with
  `strace -f -e inject=pwrite64,pwritev,pwritev2,fallocate:error=ENOSPC -p PID`.
- *Right answer.* Globex goes on waiting, and is offered to Cy. NOTES.md gives a prospect five
  minutes, and says that on a full disk other calls still run out on time. It allows an early end
  only when memory is short. Without the callback, the same offer did move on.
- *What it did.* In three runs of three, Globex got `BYE nobody_available` after 30 seconds, with Cy
  READY and free. The disk had room five seconds later, but the lead was gone with no record.

**6. In the memory that README.md asks for, calls and sign-ins can be cut off with no reply.**
- *Input.* The team has 200 people, and `STET_MEMORY=512M`. Meg sends `ACCOUNT cy acme.com Acme`, and
  Ann accepts 14,000 new companies. Then 1,000 calls from Acme leave a contact and hang up. Cy signs
  in, goes READY and is offered them all. While he has those offers, somebody sends CALL or LOGIN.
- *Right answer.* `OK`, or else `ERR down`, which NOTES.md gives for when memory is short.
- *What it did.* Each connection got nothing for five seconds and was then reset, even Meg's. The log
  had dozens of tasks a second stopped for memory, and `cleanup failed`. Those who were already
  connected carried on, and calls worked again once Cy's offers ran out. It was the same with 14,700
  leads and 600 callbacks.

### Gaps, for the owner to decide

- **An ACCEPT that gets `ERR down` counts as no answer.** If the disk is still bad when the offer
  runs out, that salesperson is marked away, and WHY has `no_answer` for them, however often they tried.
- **An accepted callback can't be handed on.** After its taker leaves the team and OWNER moves the
  company, the new owner isn't shown it in CALLBACKS, and READ gets `ERR no_contact`. Only a manager
  can see that the prospect is still waiting.
- **An owner is offered all of their callbacks at once,** with the same 30 seconds for all. One who
  comes back to 20 and doesn't accept them in time is marked away, and so gets no live calls.
- **A phone number with invisible direction marks is refused,** and pasted ones can have them.
  CONTACT with U+202D and U+202C around the number gets `ERR bad_text`, as does Hebrew with U+200F.
- **Waiting prospects can shut the staff out.** With a hard limit of 1,024 open files, 448 callers
  took every connection, and Ann's LOGIN got `BYE full`. README.md doesn't say how many files to allow.
- **Deadlines follow the machine's date.** In a scene, setting it back ten minutes made an open offer
  last over ten minutes, though Bob was READY.
