# Notes

## Open questions
- **Does a call from a known company cost its owner points?** The spec deals out only "the rest", so
  here it doesn't. A company is paid for once, by the lead that won it.
- **Does time away from the desk earn a catch-up claim, if it isn't leave?** The spec rules out only
  leave, so here it does. Someone who is signed out, away or passing falls behind, and catches up
  later.
- **Does a junk lead's company keep its owner?** Here a company that was won in a deal is forgotten
  once all of its leads are junk. Otherwise its owner would have both the refund and the company.
- **Is the backup named for a company or for a salesperson?** Here a manager can do either, and the
  company's own backup comes first.

## Rules that must always hold
1. A known company's call goes to its owner or the named backup, and never to anyone else.
2. Two callers from one new company get the same owner, even if they call at the same moment.
3. A new company is offered to the available salesperson who is furthest behind their fair share.
4. Time on leave earns no catch-up claim.
5. Ruling a lead junk refunds exactly the points it cost, and only once.
6. Every assignment can be explained, and none that was confirmed is lost or rewritten.
7. What's said in a chat reaches the other person in that chat, and nobody else.
