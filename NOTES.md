# Notes

## Open questions about the spec
- Should rule 8 count a call to someone untold, who could only tell a second through someone who's
  already told? The ticket only describes a call to the told member, and says that plans needn't
  look further, so it doesn't count.
- Should rules 8 and 13 move a told member who is already elsewhere in the plan, if another caller
  could give them more time? We take it that they needn't. Such a member is a caller in the plan,
  and both rules go for the calls and minutes that they have there.

## Rules that must always hold
1. Nobody is marked as told unless they confirmed the latest notice.
2. Nobody is called, or has to call, outside their hours.
3. Nobody makes more calls than their limit.
4. Nobody is on two calls at once.
5. Dividing a list never leaves anyone off it.
6. The account is exact: every member is either told or on the secretary's list, and never both.
7. A list whose report doesn't come back is taken over by whoever handed it out.
8. No plan spends a call on one person when that call could tell two whom it leaves out. A call to
   someone untold tells two if they could tell one more. A call to someone who's already told, in
   person or by phone, does if they could tell two, or one who then tells another. Each has to be
   able to report, and none of them may have had a miss. This goes for every caller in the plan.
9. With `--follow-up`, nobody gives up on a report while they still have a call, a try and the hours
   to ring the secretary.
10. A list that's lent is chased at most once, and never before it's taken back.
11. Telling someone in person uses none of anyone's calls or time.
12. A file with no `told` line gets the answer that it would if there were no such thing, as quickly.
13. No plan leaves out an untold member with a try left whom someone in it has a spare call and the
    free minutes to tell and report on, directly or through one member who's already told. This goes
    for every caller in the plan, including a head who has had a miss or is already told.

## Other rules that a user would notice
- A list carries no phone numbers. Everyone has the roster of hours, limits and who knows whom, but
  dials only the numbers they know, whoever handed them a list, and the secretary for a direct
  report.
- Every call that a member places that day counts toward their limit, for any notice: reports, calls
  that ring out and calls that are cut off too. Waiting on an engaged line doesn't.
- The whole call has to fit both people's hours.
- The secretary may issue corrections during the day. Each one voids all earlier confirmations.
- The secretary marks someone as told once the confirmation has got back to her. Someone whose
  confirmation was lost on the way is still on her list.
- Everything happens on one day, and hours are one span that can't cross midnight. Someone who is
  away until 24:00 doesn't come back.
- A call takes 3 minutes, or 1 if it rings out. A call that has begun isn't ended by an absence.
- A call that's cut off confirms nothing and hands over no list.
- Someone who finds a line engaged holds, and goes ahead of new calls when it's free.
- A branch's length is its number of names. A shorter one goes first if the longer one's head can't
  be called yet. Of two that are as long, the one whose head's hours end sooner goes first.
- Not answering, being cut off and not reporting are misses. A member is tried again 15 minutes
  after their first miss and 45 after their second, and is left alone for that notice after their
  third. A caller goes by the misses that they've heard of, so a lost report can mean more tries, or
  sooner. Two misses of one member in the same minute count as one.
- A call that's planned for later takes one of its caller's calls and its own three minutes, but not
  the time before it.
- Calls that a plan leaves over go to untold people on the caller's list whose numbers they know.
  With a call still over, a caller doesn't wait or stop while a chain of others could reach someone.
- A plan favors those who can be called soonest and have the most calls, and then trades calls to
  keep rule 8, a caller's last ones first, and for someone untold ahead of someone who's told. It
  goes by its own times: the traded call takes the caller's first three free minutes once the other
  person's hours start, counting those of the call that it replaces. Whoever is passed over stays on
  the list, and is reached another way if there is one.
- Whoever takes a list plans it afresh. If it's from a plan with a trade, they also trade a lone
  call for one that tells the same person through someone who is left out, so that the gain isn't
  lost.
- A member who has been told may be called again, to carry a list to people whom the caller
  doesn't know. So a list can name people who have already confirmed.
- A member with a list keeps one call for the report, and refuses a list with fewer than two left.
- Plans use the last third of a member's limit only after everyone's other calls.
- A report is due 20 minutes after the branch should finish, counting 10 for each level of reports,
  or sooner if either person's hours or the lender's own report require it.
- A report that isn't answered is tried again halfway to its due time, and never after that time.
  With `--follow-up`, that only goes for a report that's owed to the secretary.
- A lender who is out or on the phone when a report falls due takes the list back as soon as they
  can. If their own list's time is up by then, they drop it all, for their own lender to take over.
- Those who haven't heard of a correction go on spreading the old notice. They stop when they speak
  to someone who has, and still have to be told the new one. Nobody checks for a correction before a
  late call.
- The reason beside each name on the secretary's list comes from the whole schedule, so it may be
  more than she could know.
- Each tab inside a notice's text prints as one space. Other control characters print as U+FFFD.

### Telling someone in person
- They confirm the notice that's the latest in that minute, even if it's issued in the same minute.
  A later correction voids that, like any other confirmation.
- Someone who is told of a correction in person drops their old list and its report, and tells
  anyone who rings with the old notice that there's a newer.
- A reason on the secretary's list counts an older notice that was confirmed in person, as in
  `nobody has their number, and last confirmed notice 1`.
- The secretary counts them as told from that minute, ahead of any call that starts in it. If that's
  news to her, she plans afresh as soon as she's in and off the phone.
- Hours, absences, engaged lines and who has whose number make no difference. It moves no names
  between lists, brings her no report, and takes away no miss.
- She doesn't ring them just for the news, but may to hand them a list. Others only learn of it as
  they learn of her other confirmations, so someone who already has the name on a list still rings.
- `told` lines may come in any order, and may name a member twice. The account shows the
  confirmation that she had first, which may not be the first that was given. She has what a call
  brings from the minute that it starts.
- A `told` line is a mistake if it has any other form, names the secretary or someone who isn't a
  member, or has a time before the first notice.

### With `--follow-up`
- A member rings the secretary at once, with a direct report, if their report to any other lender
  rings out or is cut off. So does anyone whose report is undelivered and can no longer be made by
  its due time, whoever the lender is, even on coming back from an absence. That's from the first
  minute in which a call would end too late: 18:34, for a report that's due at 18:36.
- A direct report carries all that a report would. It moves no names between lists, except that it
  counts as the report on a list that the secretary lent herself and that's still out.
- One that rings out or is cut off is tried again 15 minutes after the first try began, 45 after the
  second began, and never after the third. The member stops once it's delivered or collected, or on
  taking another list or hearing of a newer notice.
- It gets the secretary's line only in a minute when no other call does, her own included. Waiting
  costs no call, and the member can be rung meanwhile. Of those waiting, whoever holds the most
  confirmations goes first, and then whoever is first in the file.
- A lender who takes back a list chases its head, ahead of their other calls, and holds if the line
  is engaged. Chases go in the order that the lists were taken back. The secretary still chases a
  head whose direct report came after she took the list back.
- There's no chase if, when its turn comes, the lender has the confirmation of everyone on that
  list, or it would use the call kept for their own report, or end later than 6 minutes before
  that's due. The secretary has no report to keep a call or time for. A newer notice ends a lender's
  chases.
- A head who answers a chase hands over all that a report would carry, and owes nothing more on that
  list. A chase neither adds a miss nor takes one away, and doesn't wait for one.
- Neither kind of call gives anyone the news or a list, or counts among the calls in a reason on the
  secretary's list. A caller with an old notice is told that there's a newer one, as in a report.
