# Notes

## Rules that must always hold
1. Nobody is marked as told unless they confirmed the latest notice.
2. Nobody is called, or has to call, outside their hours. The whole call has to fit both people's.
3. Nobody makes more calls than their limit. Every call that they place that day counts, for any
   notice, even a report or a call that rings out or is cut off. Waiting for a line doesn't.
4. Nobody is on two calls at once.
5. Dividing a list never leaves anyone off it.
6. The account is exact: every member is either told or on the secretary's list, and never both.
7. A list whose report doesn't come back is taken over by its lender, as soon as they're in and off
   the phone. If their own list's time is up by then, they drop it all, for their own lender to take
   over.
8. No plan spends a call on one person when that call could tell two whom it leaves out. A call to
   someone untold tells two if they could ring one more who is untold, and not if they could only
   get to them through a told member. A call to someone who's already told, in person or by phone,
   does if they could tell two, or one who then tells another. Each has to be able to report, and
   none of them may have had a miss.
9. No plan leaves out an untold member with a try left whom someone in it has a spare call and the
   free minutes to tell and report on, directly or through one member who's already told. A call
   that's planned for later takes one call and its own three minutes, but not the time before it.
   With a call still over, whoever made the plan doesn't wait or stop while a chain of others could
   reach someone.
10. With `--follow-up`, nobody gives up on a report while they still have a call, a try and the
    hours to ring the secretary.
11. A list that's lent is chased at most once, and never before it's taken back.
12. Telling someone in person uses none of anyone's calls or time.

Rules 8 and 9 go for every caller in a plan, including a head who has had a miss or is already told.
A told member who is already in the plan isn't moved to another caller, even one who could give them
more time. Both rules go by the calls and minutes that they have where they are.

## Other rules that a user would notice

### Calls
- A list carries no phone numbers. Everyone has the roster of hours, limits and who knows whom, but
  dials only the numbers they know, their lender, and the secretary for a direct report.
- Everything happens on one day, and hours are one span that can't cross midnight. Someone who is
  away until 24:00 doesn't come back.
- A call takes 3 minutes, or 1 if it rings out. A call that has begun isn't ended by an absence. One
  that's cut off confirms nothing and hands over no list.
- Someone who finds a line engaged holds, and goes ahead of new calls when it's free.
- Misses count afresh for each notice. A caller goes by those that they've heard of, so a lost
  report can mean more tries, or sooner. Two misses of one member in the same minute count as one.

### Plans
- A branch's length is its number of names. A shorter one goes first if the longer one's head can't
  be called yet.
- A plan favors those who can be called soonest and have the most calls. It uses the last third of a
  member's limit only after everyone's other calls.
- A member who has been told may be called again, to carry a list to people whom the caller
  doesn't know. So a list can name people who have already confirmed.
- A plan trades calls to keep rule 8, a caller's last ones first, and for someone untold ahead of
  someone who's told. The traded call takes the caller's first three free minutes once the other
  person's hours start, counting those of the call that it replaces. Whoever is passed over stays on
  the list, and is reached another way if there is one. Someone whose list is from a plan with a
  trade also trades a lone call for one that tells the same person through someone who is left out,
  so that the gain isn't lost when they plan afresh.

### Reports
- A member with a list keeps one call for the report, and refuses a list with fewer than two left.
- A report is due 20 minutes after the branch should finish, counting 10 for each level of reports,
  or sooner if either person's hours or the lender's own report require it.
- A report that rings out or is cut off is tried again halfway to its due time, and never after that
  time. With `--follow-up`, that only goes for one that's owed to the secretary, and any other goes
  to her at once as a direct report. So does any report that can no longer be made by its due time,
  whoever the lender is, even on coming back from an absence. That's from the first minute in which
  a call would end too late: 18:34, for a report that's due at 18:36.
- A direct report gets the secretary's line only in a minute when no other call does, her own
  included, and the member can be rung meanwhile. Of those waiting, whoever holds the most
  confirmations goes first, and then whoever is first in the file. It moves no names between lists,
  except that it counts as the report on a list that she lent herself and that's still out. One that
  rings out or is cut off is tried again 15 minutes after the first try began, and 45 after the
  second began.
- With `--follow-up`, a lender chases the lists that they take back, in that order and ahead of
  their other calls, and holds if the line is engaged. The secretary does so even if the head's
  direct report came after she took the list back. There's no chase if, when its turn comes, the
  lender has heard a newer notice or has the confirmation of everyone on that list, or if it would
  use the call kept for their own report, or end later than 6 minutes before that's due. The
  secretary has no report to keep a call or time for. A chase neither adds a miss nor takes one
  away, and doesn't wait for one.
- A direct report or an answered chase carries all that a report would, and the head then owes
  nothing more on that list. Neither gives anyone the news or a list, or counts among the calls in a
  reason on the secretary's list.

### Corrections
- Those who haven't heard of a correction go on spreading the old notice, and nobody checks for one
  before a late call. They drop their list and its report when they're told of it in person, or in
  any kind of call with someone who has heard. Hearing that there's a newer notice isn't being told
  it.

### Telling someone in person
- They confirm the notice that's the latest in that minute, even if it's issued in the same minute.
  A later correction voids that, like any other confirmation.
- The secretary counts them as told from that minute, ahead of any call that starts in it. If that's
  news to her, she plans afresh as soon as she's in and off the phone. She doesn't ring them just
  for the news, but may to hand them a list.
- Hours, absences, engaged lines and who has whose number make no difference. It moves no names
  between lists, brings her no report, and takes away no miss.
- `told` lines may come in any order, and may name a member twice. One is a mistake if it isn't of
  the form `told NAME TIME`, names the secretary or someone who isn't a member, or has a time before
  the first notice.

### What's printed
- The account shows the confirmation that the secretary had first, which may not be the first that
  was given. She has what a call brings from the minute that it starts.
- The reason beside each name on her list comes from the whole schedule, so it may be more than she
  could know. It counts an older notice that was confirmed in person, as in
  `nobody has their number, and last confirmed notice 1`.
- Each tab inside a notice's text prints as one space. Other control characters print as U+FFFD.
