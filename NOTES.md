# Notes

## Open questions
- Who gets a caller with a domain that a moved company kept, and another account's name? A kept domain
  is to take no caller from another account, but a domain comes before a name. They go to the moved
  company, as they did before the junk ruling. Otherwise one such call would take its domain away.

## Rules that must always hold
1. A known company's call goes to its owner or the named backup, and never to anyone else.
2. Two callers from one new company get the same owner, even if they call at the same moment.
3. A new company is offered to the available salesperson who is furthest behind their fair share.
4. Time on leave earns no catch-up claim.
5. Ruling a lead junk refunds exactly the points it cost, as last corrected, and only once.
6. Every assignment can be explained, and none that was confirmed is lost or rewritten.
7. What's said in a chat reaches the other person in that chat, and nobody else.
8. Only a manager can correct a lead, rule one junk, record leave, move a company, name a backup,
   discard a callback or change which domains are marked as shared.
9. No call waits for a caller who was known from the start and is on offer to nobody.
10. A marked domain never matches an account or links two callers.
11. Once a prospect's CONTACT gets `OK`, their lead is never lost unless a manager discards it, and
    it's never accepted twice.
12. A contact reaches only managers and the salesperson who accepted that lead. It's in no notice,
    listing, explanation or log.
13. Callbacks keep the rules on owners and backups, one owner for a new company, fair shares, leave
    and refunds.
14. A correction changes no owner, and nobody's points but those of whoever accepted that lead.
15. A company that ACCOUNTS lists is never dealt as new to a caller who gives its listed domain and
    name.
16. WHY never says that someone was unavailable merely because the relay stopped.
17. On a full disk, no callback shortens a live caller's five minutes.

## Other rules
**Matching**
- A caller is matched by email domain first, and then by company name. Either is enough.
- A subdomain counts as its company's domain. A personal one, such as gmail.com, matches nothing.
  Both go by the lists in src/company.stet.
- A marked domain and its subdomains count as personal, in ACCOUNT too. So marking an ending that
  the lists already know, such as co.uk, leaves every company under it matched by name alone.
- SHARE and UNSHARE apply at once to waiting calls. An offer that no longer fits is withdrawn as
  `rerouted`. Neither changes an owner, anyone's points, a chat or an earlier explanation.
- An unmarked domain matches again, even for accounts and leads that were made while it was marked.
  If several accounts have it, every caller from it goes to the oldest.
- If a lead's domain was marked when it was accepted, WHY has `shared` and that mark after the
  `company` line. That line is as of the offer, so it can say `by=domain` if the mark came later.
- Names are compared without case, accents, spaces, punctuation, "The" or a legal form such as "Inc".
  A legal form is dropped only as a last word of its own, so neither "Acme Co.Ltd" nor "Acme™" is
  "Acme". A placeholder such as "N/A" is refused, even if it's a real name such as "Freelancer Ltd".
- An account is also known by each domain and name that its accepted leads gave, unless they're junk.
  One unverified call is enough.
- A company that was won is forgotten once all of its leads are junk. With a later genuine lead, its
  owner keeps both it and the refund.
- An account that was won loses its own domain or name once only junk leads have given it. ACCOUNTS
  then shows that of its earliest genuine lead, as of the latest junk ruling on any of its leads.
- A moved company keeps the domain and name that ACCOUNTS showed at the move, whatever is ruled junk
  later. One that it had from a later lead matches only if no other account or genuine lead has it.
- ACCOUNT gets `ERR exists` for a domain that ACCOUNTS lists. Given a personal or marked one, it goes
  by the listed names.
- Nothing that a prospect says is verified.

**Offers**
- A salesperson is available when signed in, READY and not on leave, however many chats they have.
  A backup gets a call only if the owner isn't available or has passed it.
- A backup is named for a company or for an owner. The company's own comes first, unless that person
  now owns it.
- Waiting callers are linked if they share an unmarked domain or a name, directly or through other
  waiting callers. A link lasts only while the caller who makes it waits, so if they hang up, the
  two whom they linked can get different owners. Companies that already have different owners aren't
  merged: a caller who is linked to both goes by their domain.
- Each salesperson is offered one new company at a time. A tie goes to the name that sorts first.
- A new company's caller waits while a caller who is linked to them has an offer, or matches an
  account but hasn't done so ever since dialing in. If that comes about while they're on offer, it's
  withdrawn as `rerouted`. Of two offers of new companies, the one ahead in line stands.
- An offer lasts 30 seconds, and missing it marks the salesperson away. It isn't withdrawn just
  because the owner, or someone further behind, becomes available.
- Passing is free and final for that live call, and WHY shows it. Of the offers that ended, WHY shows
  only the latest to each person.
- A prospect who has waited five minutes and has no offer is told that nobody is available, or that
  they'll be called back if they left a contact. An unaccepted call with no contact leaves no record.

**Callbacks**
- A call with a contact that ends unaccepted, in any way, becomes a callback with the same number.
  Until then CALLBACKS doesn't list it and DISCARD doesn't apply, though a manager can READ it.
- CONTACT has the same limit on its line as any request, so its text can be 1,016 bytes.
- At most 1,000 contacts are unaccepted at once, counting those of live calls. Replacing one is
  always allowed. Callbacks don't count among the 1,000 waiting prospects.
- A callback counts as a waiting caller in the rules above, across restarts too, but it waits until
  it's accepted or discarded.
- The line has the live calls by number, and then the callbacks by number. No offer is withdrawn
  just to make room for a live call.
- Whoever is offered a callback can't pass it, and anyone else's PASS gets `not_offered`. Passes of
  the live call no longer count, but WHY has its ended offers as the callback's own.
- An offer that was still open at a crash or a stop is left out of WHY.
- DONE or a junk ruling closes an accepted callback, and its contact can still be read. Moving the
  company doesn't change who may read or close it.
- DISCARD leaves no record of the callback or its contact, but its number isn't used again.

**The books**
- A known company's call costs nothing. A company is paid for once, by the lead that won it.
- Someone who is signed out, away or passing falls behind, and is then offered new companies first.
- A colleague's leave or a new hire can cut that catch-up short, and the one after a refund too.
  Whoever wasn't working when the gap arose gets some of the leads that would have closed it.
- RESCORE of a junk lead gets `OK 0` and a line in WHY with `cost=0`, and moves no points. LEADS still
  shows the cost that was refunded.
- A junk ruling can't be undone. All staff can read the books.
- A correction counts against those who were working when the lead was accepted, as a refund does,
  whoever has gone on leave, come back or been hired since.
- In WHY, the `score` and `accepted` lines stay as they were. Corrections and a junk ruling follow in
  the order that they were made. A correction that's sent twice is listed twice.
- A new hire starts level with everyone. Someone whose token is removed is put on leave at the next
  start, and keeps their companies until a manager moves them.
- Moving a company moves no points. A company that a manager added or moved is never forgotten.

**Connections**
- A salesperson starts out away. A second sign-in replaces their first, and when their connection
  ends, so do their chats. Leave and AWAY don't end a chat.
- What's said isn't saved, and a restart ends every live call.
- A refused first line closes the connection. A line with a control character, even a tab, is refused.
- The direction marks U+061C, U+200E, U+200F, U+202A to U+202E and U+2066 to U+2069 are dropped from
  every request before it's read. They're never saved or passed on, but count toward its 1,024 bytes.
- A public address may try 30 wrong tokens, and then one every two seconds. A token of 16 bytes or
  more is always checked, so guessing can't lock its owner out.
- At most 1,000 prospects wait at once, and a public address may make 30 calls in ten minutes.
- A proxy in front has to do the limiting, since the relay sees only its address. If that's a private
  one, no limit on an address applies. If it's public, all callers share one limit.
- After 20 quick lines, a prospect is slowed to two a second. Half an hour of silence ends their call.
- The first line has to arrive within 30 seconds, and so does the rest of any line that has begun.
- When memory is short, any request can get `ERR down`, but calls and chats still end. If it's too
  short even to move a missed offer on, that prospect is told that nobody is available.
- While the disk is failing, any request may get `ERR down`, but nobody who is signed in or has
  dialed in is disconnected. A hang-up or a sign-out then takes effect about a second after the disk
  works again.
- With the disk full, or memory too short to move an offer on, a call that has a contact can outlast
  its five minutes or a hang-up, and its offer the 30 seconds, until there's room. Whoever has that
  offer isn't marked away for it meanwhile. Other calls still run out on time.
- On a full disk, the offer of a call with no contact moves on as usual. Whoever missed it is marked
  away and loses their other offers too, which WHY leaves out if the relay restarts before they're
  accepted.
- If there's too little memory to put the callbacks back in line, the relay doesn't start.
- A message to someone who has 256 notices unsent is refused.
