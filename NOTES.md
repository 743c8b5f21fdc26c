# Notes

## Open questions about the spec
None.

## Rules that must always hold
1. Nobody is marked as told unless they confirmed the latest notice.
2. Nobody is called, or has to call, outside their hours.
3. Nobody makes more calls than their limit.
4. Nobody is on two calls at once.
5. Dividing a list never leaves anyone off it.
6. The account is exact: every member is either told or on the secretary's list, and never both.
7. A list whose report doesn't come back is taken over by whoever handed it out.
8. No plan spends a call on one person when that call could tell two whom it leaves out, neither of
   whom has had a miss. This goes for every caller in the plan.

## Other rules that a user would notice
- A list carries no phone numbers. Everyone has the roster of hours, limits and who knows whom, but
  dials only the numbers they know, and whoever handed them a list.
- Every call that a member places that day counts toward their limit, for any notice: reports, calls
  that ring out and calls that are cut off too. Waiting on an engaged line doesn't.
- The whole call has to fit both people's hours.
- The secretary may issue corrections during the day. Each one voids all earlier confirmations.
- The secretary marks someone as told once the confirmation has got back to her. Someone whose
  confirmation was lost on the way is still on her list.
- Everything happens on one day, and hours are one span that can't cross midnight. Someone who is
  away until 24:00 doesn't come back.
- A call takes 3 minutes, or 1 if it rings out. A call that has begun isn't ended by an absence.
- A call that's cut off confirms nothing and hands over no list.
- Someone who finds a line engaged holds, and goes ahead of new calls when it's free.
- A branch's length is its number of names. A shorter one goes first if the longer one's head can't
  be called yet. Of two that are as long, the one whose head's hours end sooner goes first.
- Not answering, being cut off and not reporting are misses. A member is tried again 15 minutes
  after their first miss and 45 after their second, and is left alone for that notice after their
  third. A caller goes by the misses that they've heard of, so a lost report can mean more tries, or
  sooner. Two misses of one member in the same minute count as one.
- Calls that a plan leaves over go to untold people on the caller's list whose numbers they know.
  With a call still over, a caller doesn't wait or stop while a chain of others could reach someone.
- A plan favors those who can be called soonest and have the most calls, and then trades calls to
  keep rule 8, a caller's last ones first. It goes by its own times: the traded call is made when it
  was planned, or in the caller's first three free minutes once the other person's hours start.
  Whoever is passed over stays on the list, and is reached another way if there is one.
- Whoever takes a list plans it afresh. If it's from a plan with a trade, they also trade a lone
  call for one that tells the same person through someone who is left out, so that the gain isn't
  lost.
- A member who has been told may be called again, to carry a list to people whom the caller
  doesn't know. So a list can name people who have already confirmed.
- A member with a list keeps one call for the report, and refuses a list with fewer than two left.
- Plans use the last third of a member's limit only after everyone's other calls.
- A report is due 20 minutes after the branch should finish, counting 10 for each level of reports,
  or sooner if either person's hours or the lender's own report require it.
- A report that isn't answered is tried again halfway to its due time, and never after that time.
- A lender who is out or on the phone when a report falls due takes the list back as soon as they
  can. If their own list's time is up by then, they drop it all, for their own lender to take over.
- Those who haven't heard of a correction go on spreading the old notice. They stop when they speak
  to someone who has, and still have to be called with the new one.
- The reason beside each name on the secretary's list comes from the whole schedule, so it may be
  more than she could know.
