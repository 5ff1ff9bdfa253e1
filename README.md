# Fair Dealing of Leads

This is a live chat relay for a sales team that would otherwise quarrel over its leads. A prospect
dials in over TCP with a company name, an email domain and three answers. The relay sends them to the
salesperson who owns that company, or to the named backup. It offers a new company to whoever is
furthest behind their fair share. It then carries the chat, and can explain every assignment. A
prospect whom nobody answers can be called back. NOTES.md has the finer rules.

- [Running it](#running-it)
- [The protocol](#the-protocol)
- [What's fair](#whats-fair)
- [Limits](#limits)
- [What's proved](#whats-proved)
- [What's checked on every change](#whats-checked-on-every-change)
- [What's only tested](#whats-only-tested)
- [Working on it](#working-on-it)

## Running it

Build the relay and start it. The names in SALES_TOKENS are the team, and the books are saved in the
folder `data`.

    stet build
    export SALES_TOKENS=ann:ann-0123456789abcdef,bob:bob-0123456789abcdef
    export MANAGER_TOKENS=meg:meg-0123456789abcdef
    tmp/main --listen 127.0.0.1:7000 --data data

Once it says that it's listening, paste this into bash in a second terminal. It plays both Ann and
the relay's first prospect, each on a connection of their own.

    exec {ann}<>/dev/tcp/127.0.0.1/7000 {pat}<>/dev/tcp/127.0.0.1/7000
    hear() { while read -r -t 1 line <&"${!1}"; do echo "$1: $line"; done; }
    send() { echo "$2" >&"${!1}"; hear "$1"; }
    send ann 'LOGIN ann-0123456789abcdef'
    send ann 'READY'
    send pat 'CALL acme.com 300 20000 now Acme, Inc.'; hear ann
    send ann 'ACCEPT 1'; hear pat
    send pat 'SAY How much is it?'; hear ann
    send ann 'SAY 1 Less than you think.'; hear pat
    send ann 'WHY 1'

It prints what the relay sends to each of them. Only the times will differ.

    ann: OK salesperson ann
    ann: OK
    pat: OK waiting
    ann: OFFER 1 new 52 acme.com 300 20000 now Acme, Inc.
    ann: OK
    pat: HELLO ann
    pat: OK
    ann: SAID 1 How much is it?
    ann: OK
    pat: SAID ann Less than you think.
    ann: OK 8
    ann: lead 1 acme.com 300 20000 now Acme, Inc.
    ann: called 2027-01-07T20:15:02.113Z
    ann: score 52 = (7 for size + 6 for budget) x 4 for timing
    ann: company new account=1
    ann: offered ann 2027-01-07T20:15:02.113Z furthest_behind
    ann: team ann available behind=0.00
    ann: team bob signed_out behind=-
    ann: accepted ann 2027-01-07T20:15:04.120Z cost=52

You can also type the same lines by hand, with `nc 127.0.0.1 7000` for each person.

For real use, make each token from 16 random bytes, and put the relay behind TLS, since it speaks
plain text. That proxy has to limit each address, since the relay can't see past it. Read
[the limits](#limits) too, which say how much memory and how many open files it needs.

## The protocol

A request is one line of UTF-8, of up to 1,024 bytes. Its reply is `OK …` or `ERR word`, and
src/refusal.stet explains each word but `line_too_long`. A listing is `OK n` and then n lines.
Notices arrive between replies. `BYE reason` is the last line of a connection that the relay ends.
Invisible direction marks are dropped from a request before it's read.

| Who | Request | What it does |
|-|-|-|
| A prospect | `CALL domain employees budget timing company name` | Dials in, as the first line. The budget is in dollars, and the timing is `now`, `quarter`, `year` or `browsing` |
| | `CONTACT text` | Says how to reach them, before `HELLO`. If the call then ends unaccepted, it becomes a callback, and after five minutes they get `BYE will_call_back` |
| | `SAY text` | Chats, after `HELLO`. To hang up, close the connection |
| Staff | `LOGIN token` | Signs in, as the first line |
| | `TEAM` | Lists everyone's points, and how far behind they are among those not on leave |
| | `ACCOUNTS [after]`, `LEADS [after]` | List 100 known companies, or accepted leads, after that number |
| | `FIND domain company name` | Says which account such a caller would match |
| | `WHY lead` | Explains an assignment, with the facts as they were |
| | `SHARED` | Lists the domains that are marked as shared |
| | `CALLBACKS [after]` | Lists 100 open callbacks, each as `lead taker called domain employees budget timing company name`. The taker is `-` until it's accepted. A salesperson sees only those that they accepted |
| | `READ lead` | Gives the contact, to a manager or to whoever accepted that lead |
| | `DONE lead` | Closes an accepted callback, from its taker or a manager |
| A salesperson | `READY`, `AWAY` | Start and stop offers |
| | `ACCEPT lead`, `PASS lead` | Answer an offer. A callback can't be passed, and accepting it starts no chat |
| | `SAY lead text`, `END lead` | Chat, and end a chat |
| A manager | `ACCOUNT owner domain company name` | Adds a known company, unless ACCOUNTS lists it already |
| | `OWNER account name` | Gives a company to someone |
| | `BACKUP account name`, `COVER owner name` | Name the backup for one company, or for all of an owner's. `-` names nobody |
| | `LEAVE name`, `RETURN name` | Begin and end leave |
| | `RESCORE lead employees budget timing` | Corrects an accepted lead's answers, and replies with what it now costs |
| | `JUNK lead` | Rules a lead junk, and replies with the points refunded |
| | `DISCARD lead` | Removes an unaccepted callback and its contact |
| | `SHARE domain`, `UNSHARE domain` | Mark a domain as shared by unrelated companies, and take the mark off. The reply names it as it was reduced, so `SHARE leeds.nhs.uk` gets `OK nhs.uk` |

| To | Notice |
|-|-|
| A prospect | `HELLO name`, `SAID name text` |
| A salesperson | `OFFER lead new\|owner\|backup score domain employees budget timing company name`, `CALLBACK` with the same fields, `WITHDRAWN lead reason`, `SAID lead text`, `ENDED lead`, and `AWAY` after a missed offer |

An offer lasts 30 seconds. `WITHDRAWN` gives one of these reasons for ending it.

| Reason | What happened |
|-|-|
| `no_answer` | The 30 seconds ran out, which also marks the salesperson away |
| `unavailable` | The salesperson went away, signed out or went on leave |
| `rerouted` | The call's account, owner or backup changed, or it now waits for a caller who is linked to it |
| `hung_up` | The prospect's connection ended |
| `discarded` | A manager discarded the callback |

`BYE` gives one of these.

| Reason | To | What happened |
|-|-|-|
| `ended` | A prospect | The salesperson ended the chat |
| `dropped` | A prospect | The salesperson's connection ended, or was replaced, during the chat |
| `nobody_available` | A prospect | Nobody accepted the call in five minutes, or memory was too short to offer it again |
| `will_call_back` | A prospect | Nobody accepted the call in five minutes, but it has a contact and is now a callback |
| `replaced` | A salesperson | They signed in on another connection |
| `idle` | Anyone | The first line, or the rest of any line, didn't come in 30 seconds, or a prospect was silent for half an hour |
| `full` | Anyone | The relay has no room for another connection |
| `shutting_down` | Anyone | The relay is stopping |

## What's fair

A lead scores from 2 to 100. Add the points for its size and its budget, and multiply them by the
factor for its timing.

| Employees | Points | Budget in dollars | Points | Timing | Factor |
|-|-|-|-|-|-|
| 0 to 9 | 1 | 0 to 999 | 1 | `browsing` | 1 |
| 10 to 49 | 2 | 1,000 to 9,999 | 3 | `year` | 2 |
| 50 to 249 | 4 | 10,000 to 49,999 | 6 | `quarter` | 3 |
| 250 to 999 | 7 | 50,000 to 249,999 | 10 | `now` | 4 |
| 1,000 or more | 10 | 250,000 or more | 15 | | |

Accepting a new company costs its score, and makes you its owner. A known company's call costs
nothing. Your fair share is the average of those who are available for the lead, so if nobody has had
leave, it goes to whoever has the fewest points. Any two people are compared only on the leads that
were dealt while both were on the team and neither was on leave.

If a prospect misstated their answers, a manager can RESCORE the lead, as often as needed. One that
won its company then costs the new score, and whoever accepted it moves by the difference at once.
Open offers stand, and nobody is told. A known company's lead still costs nothing, and so does a junk
one, though LEADS shows what that was refunded. LEADS and CALLBACKS keep the prospect's own answers,
and each correction adds `rescored manager time employees budget timing cost=N` to the end of WHY.

## Limits

### The machine

- **Give the relay at least 512 MB.** It keeps the books in memory, at about 200 bytes a lead for each
  member of the team, so a team of 200 fills that with about 14,000 leads. Each event works on a copy
  of the line, so as the books near that, a request gets `ERR down` while the line is too long to fit.
- **Allow it two open files for each connection, and 128 more.** A hard limit of 8,192 is enough for a
  team of 200, a full line of 1,000 and 2,800 chats. With a hard limit of 1,024, about 450 callers
  take every connection, and the staff are shut out with `BYE full`.
- **Deadlines follow the machine's date.** Setting it back ten minutes makes an open offer last ten
  minutes longer, and setting it forward ends offers and waiting calls early.
- **An ACCEPT that got `ERR down` can end as `no_answer`.** If no later try succeeds before the offer
  runs out, that salesperson is marked away, and WHY says that they didn't answer.
- **A token that's missing for one start leaves that person on leave,** even once it's put back. They
  get no calls and no catch-up until a manager sends RETURN.
- **Contacts are saved as plain text,** and one that's replaced or discarded can stay in the files for
  a day.

### Fair shares

- **A colleague's leave or a new hire can cut someone's catch-up short.** Say that Bob falls 900
  points behind Ann while Cy is on leave. Once Cy is back, each lead that Bob takes puts Cy behind
  him. So Bob makes up only 600, Cy gets 300, and all three then count as level. The more people
  were on leave or have been hired since, the less is made up. Refunds have the same limit: all of
  the points come back, but they may bring fewer new leads than they cost. In a simulated year of
  ordinary leave, this typically came to about 50 points in 25,000.
- **A company that was won by a prank can be kept for nothing.** If it then calls in earnest, that
  call is free. Once the prank is ruled junk, the owner keeps both the company and the refund, and
  RESCORE of either lead charges nothing.

### Matching

- **Callers at a shared domain are matched by name alone,** as those at gmail.com are. Two callers
  from one firm who give different names count as two companies, and two companies with one name count as
  one. Until a manager marks it with SHARE, everyone at a domain such as nhs.uk counts as one company.
  Marking it moves nothing that was already won, so then give each company its own ACCOUNT.
- **Names have to be nearly the same.** "Pepsi Co" isn't "PepsiCo", since "Co" is dropped only as a
  word of its own.
- **Callers who are linked only through a third can get different owners.** Waiting callers who share
  a name or a domain are linked, and are dealt as one company. The two ends of such a chain can part
  if the caller between them hangs up, or was known all along.
- **A false call can attach another company's domain to an account,** since nothing that a prospect
  says is verified. Once a call with bigco.com and the name Acme is accepted, BigCo's callers go to
  Acme's owner for nothing.
  - *To see it,* find the first lead with that domain in LEADS. In its WHY, the `lead` line has
    bigco.com, but the `company` line has Acme's account and `by=name`. BigCo's own leads then have
    that account and `by=domain`.
  - *To undo it,* rule that lead JUNK. If other leads have given bigco.com since, they keep it
    attached, and `ACCOUNT owner bigco.com BigCo` splits it off, unless ACCOUNTS lists that domain.
  - If its WHY says `company new`, the false call won the account, and ACCOUNT gets `ERR exists`.
    JUNK undoes that too, unless a manager has moved the account or a genuine lead has given that
    domain. Then OWNER gives the whole account to the right person.

### Callbacks

- **A callback for an absent owner with no backup can wait for that whole absence.** If its company
  was new at any time since it dialed in, it also holds back the new callers who are linked to it,
  for just as long, and across restarts. Live ones among them run out their five minutes.
  - *To see it,* look in CALLBACKS for an old one whose taker is `-`. FIND with its domain and name
    gives its account, its owner and `backup=-`, and TEAM says where that owner is.
  - *To end it,* name someone who is there, with BACKUP, COVER or OWNER. The hold ends when they
    accept the callback. DISCARD ends it at once, but loses the lead, so READ the contact first.
- **At most 1,000 contacts can be unaccepted,** and none expires. Then CONTACT gets
  `ERR callbacks_full` until some are accepted or discarded, even if the rest are false.
- **A salesperson can dodge a callback by AWAY or by signing out.** Either moves the offer on, since
  the relay can't tell a dodge from a real absence.
  - *To see it,* read the lead's WHY once it's accepted. It has `offered name time unavailable`, with
    the time of the offer. Going on leave gives the same line, and letting the offer run out gives
    `no_answer`. Stopping the relay adds no line. Only each person's latest ended offer is shown.
- **Whoever is READY first can take all of the night's new companies.** New companies then go to
  whoever is furthest behind, but a colleague's leave or a new hire can cut that catch-up short.
- **An accepted callback can't be handed on.** Even after OWNER moves the company, only its taker and
  the managers can list it, read its contact or close it.
- **A dropped chat doesn't become a callback.** If the salesperson's connection ends after ACCEPT, the
  prospect gets `BYE dropped`. READ still has any contact, but CALLBACKS lists nothing.
- **An owner is offered all of their callbacks at once, with the same 30 seconds.** One who comes back
  to 20 and doesn't accept them in time is marked away, and gets no live calls until they send READY.

## What's proved

The compiler proves the rules below for every input, and those on calls cover callbacks too. The
proofs begin at a parsed request, and end at the relay's tables and at each connection's outbox, where
its notices wait to be sent. They go by what the tables hold, and take the store's word for what its
tables do. They cover requests that finish, and the store may still turn one away with `ERR down`.

- **Matching.** A caller is known exactly when their name or their unmarked domain is on record, for
  an account that isn't forgotten, for a lead that isn't junk or in a moved company's listing. If
  several match, a domain beats a name, then they count in that order, and then the oldest wins.
- **Shared domains.** A marked domain never matches an account. SHARE and UNSHARE change that one
  mark, and no account, points, chat or explanation.
- **Offers.** A known company is offered to its owner if they're available, and otherwise only to the
  backup. Available means signed in, READY, not on leave and, for a live call, not having passed it.
  A new company is offered to whoever is furthest behind, of those who are available and aren't
  deciding on another new one. That person alone is sent the offer.
- **Open offers.** Whoever has an offer is still signed in, READY and not on leave, and the company is
  still new, or is one that they own or back up. A known company's call always has an offer if its
  owner or backup is available.
- **One owner.** Waiting callers are linked if they share a name or an unmarked domain, directly or
  through other waiting callers. While one is on offer as a new company, no caller who is linked to
  them has an offer, or has gone from new to known while waiting.
- **Waiting.** If somebody is free to take a new company, it has an offer, unless some other caller
  has one or has gone from new to known while waiting. So a caller who was known all along, and has no
  offer, can't hold it up alone.
- **Leave.** While someone is on leave, only a junk ruling or a correction changes how far behind each
  colleague they are. Going on leave and coming back don't change it. A correction never changes it
  for someone who wasn't working when that lead was accepted.
- **Charges.** Only whoever has an offer can accept it. That charges them the lead's score or nothing,
  charges nobody else, and records the charge on the lead.
- **Junk.** An accepted lead can be ruled junk exactly once. That gives whoever paid exactly the
  recorded charge, in their total and against each colleague, and changes nobody else's points.
- **Corrections.** Only a manager can RESCORE a lead, and they can correct any accepted one. If that
  lead was charged for and isn't junk, its recorded charge becomes the new score, and the points of
  whoever accepted it move by exactly the difference. No other points or lead change, nor does any
  owner, offer or chat, and nobody gets a notice.
- **Managers.** Once the relay has started, nothing but a manager's request corrects a lead, rules one
  junk, lowers anyone's points, begins or ends leave, names a backup, changes an account or changes
  the marks.
- **Chats.** A chat joins the connection that dialed to the one that accepted its offer, for as long
  as it lasts. A message that's taken goes into the other one's outbox, and changes nothing else. An
  outbox's text is read only to send it, and has no other connection's notices.
- **Callbacks.** A CONTACT that gets `OK` is recorded for the sender's own call, and tells nobody.
  Only that caller can replace it, and only a manager's DISCARD of that callback removes it. Until
  then its lead is either accepted, or in the line with an up-to-date saved copy, which a start puts
  back in line. That copy lacks an open offer, and any that ended while there was no room to save it.
  Accepting a lead takes it out of both.
- **Contacts.** READ gives a lead's contact to a manager or to whoever accepted that lead, and to
  nobody else. No other request looks at a contact.
- **Scores.** A lead's score is above 0 and at most 100, and better answers never lower it.

## What's checked on every change

These rules aren't proved. The relay checks them as it runs, and doesn't save a change that breaks one.

- A company that matches an account is taken only by its owner or backup, at no cost, so it's never
  won twice. One that matches none is paid for, and then belongs to its taker. This check looks the
  company up for itself, though by the same keys, marks and indexes.
- Nobody takes a lead while on leave.
- Everyone's points are the cost of their leads that aren't junk. This doesn't cover how far behind
  they are, which is counted apart.
- A lead is saved with its explanation, and only a junk ruling or a recorded correction changes it,
  so none is accepted twice. No assignment or correction is lost or rewritten.

## What's only tested

Everything else rests on tests, which try some inputs and not all of them. That includes these parts.

- **Requests.** Tests show that lines are parsed, that a manager is told by their token and that a
  fair request is accepted. They show that CALL, READY, AWAY, PASS, ACCOUNT, OWNER, BACKUP and COVER
  record what was asked, and that ACCEPT, JUNK, LEAVE and RETURN act on the lead or person named.
- **Matching.** Tests cover which spellings count as the same. They also cover what a won account
  keeps on record and in its listing after a junk ruling, and so that every company in ACCOUNTS is
  known.
- **Shared domains.** Tests show that a mark covers its subdomains and no other domain, that a marked
  domain links no callers, and that ACCOUNT ignores it.
- **Offers.** Tests cover an offer's wording, ties and the order of the line. They show that a new
  company waits only for callers who are linked to it, and that those get its owner once it's won.
- **Points.** Tests cover the points for each answer. They show that nothing but a charge, a refund or
  a correction changes how far behind a working person is.
- **Chats and contacts.** Tests show that each connection uses its own outbox, that each notice is
  sent once and in order, and that no message or contact is logged.
- **Reports and callbacks.** Tests cover what WHY and the listings say, the reply to RESCORE, closing
  a callback and refusing to pass one.
- **Deadlines and limits.** Tests cover the deadlines, and the limits on sign-ins, calls and contacts.
- **Failures.** Tests show that the relay survives stops, crashes, a bad disk and low memory, and that
  the accounts in older data behave as they did.

## Working on it

talk.stet turns each line into an event, changes.stet hands it to the store, and events.stet carries
it out as one change to the tables in state.stet. After it, dispatch.stet brings the offers up to
date, using matching.stet to find the account, links.stet to group the callers and routing.stet to
choose the salesperson. team.stet keeps the books, marks.stet the shared domains, and listings.stet
what ACCOUNTS shows. The claims about every event are on `events.handle`, and fairness.stet and
proofs/events.stet define most of their terms.

An unaccepted callback is a call in the line that has no connection. The line isn't saved, so
calls.stet keeps a saved copy of each call that has a contact. contacts.stet keeps the texts to
itself, and callbacks.stet lists and closes the open callbacks.

Run `stet prove --thorough` for the proofs, and `stet test --thorough --scripts` for the tests.
- The tests beside the modules mostly use src/relay.tests, which is a relay with no network or disk.
  src/events.tests compares offers, charges and every notice with the plain model in src/model.tests.
- The tests in src/scenes/ run the whole program on a simulated network, disk and clock, and have the
  races and the faults.
- The scripts in test/ run a development build, and share test/harness.py. test/run.py runs a team of
  200 against 1,000 waiting prospects and 1,000 callbacks.

The other two scripts fill the relay's memory. A development build's code takes more of that, so
slow/run.sh runs them on the real build. Run it by hand, after `stet build`.

| What it checks | In test/ | With slow/run.sh |
|-|-|-|
| Offers move on, calls end, and the relay starts again on full data | low_memory.py, in 48 MB | `low_memory` in 32 MB, and `full_line` in 512 MB with 1,000 callbacks |
| Requests get a reply, with a team of 200 and 1,000 callbacks on offer | full_books.py, in 128 MB | `full_books`, in 512 MB |
