# Notes

## Open questions about the spec
The spec is a short brief. These are the readings that were chosen, and the owner may want others.

- **Does a list carry phone numbers?** Taken as no. Everyone has the roster of hours, limits and who
  knows whom, but dials only the numbers they know, and whoever handed them a list.
- **What counts toward a call limit?** Every call that a member places that day, for any notice:
  reports, calls that ring out and calls that are cut off too. Waiting on an engaged line doesn't.
- **Do hours bind the caller too?** Taken as yes. The whole call has to fit both people's hours.
- **What is "the latest notice"?** The secretary may issue corrections during the day. Each one
  voids all earlier confirmations.
- **Who marks someone as told?** The secretary, once the confirmation has got back to her. Someone
  whose confirmation was lost on the way is still on her list.
- **Should a plan reach as many people as possible?** Taken as no. It favors those who can be called
  soonest and have the most calls, without looking ahead. So a last call can go to someone who knows
  nobody, and someone whose hours are ending gets no priority. Looking ahead would reach more, but
  would change most schedules, and wouldn't always call the longest branch first.
- **How many calls should be kept for a report?** Taken as one. If it rings out, or the line stays
  engaged until it's due, a branch's confirmations are lost unless someone who has them is called
  again. Keeping two would make bad days less uneven, but reaches fewer people where limits are low.

## Rules that must always hold
1. Nobody is marked as told unless they confirmed the latest notice.
2. Nobody is called, or has to call, outside their hours.
3. Nobody makes more calls than their limit.
4. Nobody is on two calls at once.
5. Dividing a list never leaves anyone off it.
6. The account is exact: every member is either told or on the secretary's list, and never both.
7. A list whose report doesn't come back is taken over by whoever handed it out.

## Other rules that a user would notice
- Everything happens on one day, and hours are one span that can't cross midnight. Someone who is
  away until 24:00 doesn't come back.
- A call takes 3 minutes, or 1 if it rings out. A call that has begun isn't ended by an absence.
- A call that's cut off confirms nothing and hands over no list.
- Someone who finds a line engaged holds, and goes ahead of new calls when it's free.
- A branch's length is its number of names. A shorter one goes first if the longer one's head can't
  be called yet. Of two that are as long, the one whose head's hours end sooner goes first.
- Not answering, being cut off and not reporting are misses. A member is tried again 15 minutes after
  their first miss and 45 after their second, and is left alone for that notice after their third.
  A caller goes by the misses that they've heard of, so a lost report can mean more tries, or sooner.
  Two misses of one member in the same minute count as one.
- Calls that a plan leaves over go to untold people on the caller's list whose numbers they know.
  With a call still over, a caller doesn't wait or stop while a chain of others could reach someone.
- A member who has been told may be called again, to carry a list to people whom the caller
  doesn't know. So a list can name people who have already confirmed.
- A member with a list keeps one call for the report, and refuses a list with fewer than two left.
- Plans use the last third of a member's limit only after everyone's other calls.
- A report is due 20 minutes after the branch should finish, counting 10 for each level of reports,
  or sooner if either person's hours or the lender's own report require it.
- A report that isn't answered is tried again halfway to its due time, and never after that time.
- A lender who is out or on the phone when a report falls due takes the list back as soon as they
  can. If their own list's time is up by then, they drop it all, for their own lender to take over.
- Those who haven't heard of a correction go on spreading the old notice. They stop when they speak
  to someone who has, and still have to be called with the new one.
- The reason beside each name on the secretary's list comes from the whole schedule, so it may be
  more than she could know.
