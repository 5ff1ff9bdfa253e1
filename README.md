# Fair Dealing of Leads

A live chat relay that sends prospects to the salesperson who already owns their company, and deals
out the rest fairly by estimated value. SPEC.md has the brief, and NOTES.md the rules.
