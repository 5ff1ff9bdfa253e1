# Notes

## Rules that must always hold
In these rules, a call can be a live one or a callback.

1. A known company's call goes to its owner or the named backup, and never to anyone else.
2. Two callers from one new company get the same owner, even if they call at the same moment.
3. A new company is offered to the available salesperson who is furthest behind their fair share.
4. Time on leave earns no catch-up claim.
5. Ruling a lead junk refunds exactly the points it cost, as last corrected, and only once.
6. Every assignment can be explained, and none that was confirmed is lost or rewritten.
7. What's said in a chat reaches the other person in that chat, and nobody else.
8. Only a manager can correct a lead, rule one junk, record leave, move a company, name a backup,
   discard a callback or change which domains are marked as shared.
9. No call waits for a caller who was known from the start and is on offer to nobody.
10. A marked domain never matches an account or links two callers.
11. Once a prospect's CONTACT gets `OK`, their lead is never lost unless a manager discards it, and
    it's never accepted twice.
12. A contact reaches only managers and the salesperson who accepted that lead. It's in no notice,
    listing, explanation or log.
13. A correction changes no owner, and nobody's points but those of whoever accepted that lead.
14. A company that ACCOUNTS lists is never dealt as new to a caller who gives its listed domain and
    name.
15. WHY never says that someone was unavailable merely because the relay stopped.
16. On a full disk, no callback shortens a live caller's five minutes.

## Other rules
These are the ones that neither SPEC.md nor README.md gives.

**Matching**
- A subdomain counts as its company's domain. That and which domains are personal both go by the
  lists in src/company.stet.
- Names are compared without case, accents, spaces, punctuation, "The" or a legal form such as "Inc".
  A legal form is dropped only as a last word of its own, so neither "Acme Co.Ltd" nor "Acme™" is
  "Acme". A placeholder such as "N/A" is refused, even if it's a real name such as "Freelancer Ltd".
- A domain and its subdomains count as personal for just as long as it's marked, even if it's an
  ending such as co.uk. So SHARE and UNSHARE apply at once to waiting calls, and withdraw an offer
  that no longer fits. Once it's unmarked, the domain also matches the accounts and leads that were
  made meanwhile. A lead that was accepted meanwhile has `shared` and the mark after the `company`
  line of its WHY. That line is as of the offer, so it can say `by=domain` if the mark came later.
- An account that was won loses its own domain or name once only junk leads have given it, and is
  forgotten once all of its leads are junk. In place of what it lost, ACCOUNTS lists that of its
  earliest genuine lead, as of the latest junk ruling on any of its leads. But if the listed domain
  is the very one that won the account, it stays for as long as a genuine lead has given it.
- A company that a manager added or moved is never forgotten, and its listing stays as it was then,
  whatever is ruled junk. A domain or a name that it had from a later lead matches only if no other
  account or genuine lead has it. Such a domain still comes before another account's name.
- ACCOUNT gets `ERR exists` for a domain that ACCOUNTS lists. Given a personal one, it goes by the
  listed names.

**Offers**
- A salesperson can be available however many chats they have.
- A company's own backup comes before its owner's, unless that person now owns it.
- Companies that already have different owners aren't merged: a caller who is linked to both goes by
  their domain.
- A tie goes to the name that sorts first.
- Of two offers of new companies that become linked, the one ahead in line stands.
- The line has the live calls by number, and then the callbacks by number.
- An offer isn't withdrawn just because the owner or someone further behind becomes available, or to
  make room for a live call.
- Passing is free and final for that live call, and WHY shows it.
- An offer that was still open at a crash or a stop is left out of WHY.
- A call that's on offer when its five minutes are up gets that offer's full time. An unaccepted call
  with no contact leaves no record.

**Callbacks**
- A call with a contact that ends unaccepted, in any way, becomes a callback with the same number.
  Until then CALLBACKS doesn't list it and DISCARD doesn't apply, though a manager can READ it.
- The contacts of live calls count among the 1,000 that may be unaccepted, and replacing one is
  always allowed. Callbacks don't count among the 1,000 waiting prospects.
- PASS of a callback gets `cannot_pass` from whoever is offered it, and `not_offered` from anyone
  else. Passes of the live call no longer count, but WHY has its ended offers as the callback's own.
- A discarded callback's number isn't used again.
- DONE or a junk ruling closes an accepted callback, and its contact can still be read.

**The books**
- Someone who is signed out, away or passing falls behind, and is then offered new companies first.
- A junk ruling can't be undone.
- A correction counts against those who were working when the lead was accepted, as a refund does,
  whoever has gone on leave, come back or been hired since.
- WHY lists corrections and a junk ruling in the order that they were made. A correction that's sent
  twice is listed twice.
- A new hire starts level with everyone. Someone whose token is removed keeps their companies until a
  manager moves them.
- Moving a company moves no points.

**Connections**
- A salesperson starts out away. Leave and AWAY don't end a chat.
- What's said isn't saved, and a restart ends every live call.
- A refused first line closes the connection. A line with a control character, even a tab, is refused.
- The direction marks that are dropped are U+061C, U+200E, U+200F, U+202A to U+202E and U+2066 to
  U+2069. They count toward a request's 1,024 bytes.
- A public address may try 30 wrong tokens, and then one every two seconds. A token of 16 bytes or
  more is always checked, so guessing can't lock its owner out.
- At most 1,000 prospects wait at once, and a public address may make 30 calls in ten minutes.
- No limit on an address applies behind a proxy that has a private one. If the proxy's is public, all
  callers share one limit.
- After 20 quick lines, a prospect is slowed to two a second.
- A message to someone who has 256 notices unsent is refused.

**A bad disk or short memory**
- While the disk is failing or full, or memory is short, any request may get `ERR down`, but nobody
  who has signed in or dialed in is cut off for it. Calls, chats and offers end as usual, except that:
  - On a failing disk, a hang-up or a sign-out takes effect about a second after the disk works again.
  - With the disk full, or memory too short to move an offer on, a call that has a contact can outlast
    its five minutes or a hang-up, and its offer the 30 seconds, until there's room. Whoever has that
    offer isn't marked away for it meanwhile.
  - On a full disk, whoever misses the offer of a call with no contact still loses all of their
    offers. WHY leaves those out if the relay restarts before their calls are accepted.
  - If memory is too short to move a missed offer on, a prospect with no contact is told that nobody
    is available.
- If there's too little memory to put the callbacks back in line, the relay doesn't start.
