# The Club Telephone Tree

A club has to tell everyone that tomorrow's event has moved. This command simulates the members'
phones as the news spreads, and prints the call schedule, who was told, and who the secretary must
still reach.

Each caller divides their list along the numbers that people know, calls the longest branch first,
and hands that branch to whoever answers, with a time to report back by. If someone doesn't answer,
or their report doesn't come, the caller takes the names back and looks for another way to them.

A plan looks ahead in just three ways, and may miss a schedule that reaches more:

- It doesn't leave out someone whom any caller in it has a spare call and the free minutes to tell,
  directly or through one member who's already told. A call that's planned for later takes only its
  own three minutes.
- It doesn't spend a call on one person alone, if that call could tell two whom it leaves out. That
  may be a call to someone untold who could tell one more, or to someone who's already told and
  could tell two, or one who then tells another. It goes by its own times, and doesn't look for
  longer chains or favor anyone who has had a miss. A call that already tells two isn't traded, so
  where calls are scarce, a `told` line can still leave fewer told.
- Of branches that are as long, and ready, the one whose head's hours end soonest is called first.
  That only orders a caller's branches, and doesn't change who is in them.

Each caller plans afresh from the names that they were handed, so now and then a day's schedule
still shows a lone call that an earlier plan, with other times or names, could have put to better
use.

It has these limits too:

- A list is only due after its last name, so one late starter can leave no time to take over from a
  silent head.
- Reports can crowd each other out as the secretary's hours end.
- A club of 100,000 can take minutes, with many numbers and mixed hours, or a `told` line in every
  minute.

## Running it

    stet build -o tmp/phone-tree
    tmp/phone-tree clubs/riverside.txt
    tmp/phone-tree clubs/riverside.txt --no-answer 20 --cut-off 5 --go-silent 10 --seed 7

The options give the percent chance that a call rings out, that an answered call is cut off, and
that someone who takes a list soon goes out for the day. All are 0 by default, and the same seed
gives the same day.

`--follow-up` adds two kinds of call, for the reports that don't get through. A member who can't
report to their lender rings the secretary, which the schedule shows as `direct`. A lender who takes
back a list rings its head to ask for the report, which it shows as `chase`. Both use up calls and
time, so they shorten the secretary's list on the whole, but not on every day.

With no file, it reads standard input:

    tmp/phone-tree <<END
    secretary Ann
    member Ann 17:00-21:00 limit 4 knows Bob Cat
    member Bob 17:00-21:00 limit 3 knows Dev
    member Cat 17:00-21:00 limit 3 knows Dev
    member Dev 18:30-21:00 limit 0
    notice 18:00 The picnic has moved to the hall.
    away Bob 18:00-24:00  # so Cat takes over
    END

| Line | Meaning |
|-|-|
| `member NAME FROM-TO limit N knows NAME...` | Their calling hours, the most calls they'll place, and the numbers they have, if any. A name is one word. |
| `secretary NAME` | The member who starts the calls. |
| `notice TIME TEXT` | The news. A later notice replaces it, and everyone has to be told again. |
| `away NAME FROM-TO` | A time when they neither call nor answer, which the others don't know of. |
| `told NAME TIME` | The secretary told them in person, and they confirmed the notice that was the latest then. It's in the account, but it isn't a call, so it isn't on the schedule. Someone who already has the name on a list still rings. |

`#` starts a comment, except in a notice. The exit code is 0 even if some people weren't reached,
1 for a mistake in the club, 2 for a wrong option or an unreadable file, and 3 for lost output.
A closed pipe, as with `| head`, ends it quietly with 141. NOTES.md has the finer rules.

## What's proved
These hold for every club and every run of bad luck, in any run that finishes. The proofs start at
the club, notices and `told` lines as they were read, and stop at the schedule and account that go
to be printed.

The rules on retries, due times and following up are proved of each step that a phone takes, going
by its own records. It's only tested that the simulation tells the phones of `--follow-up` and of
each failed call and its time, and gives them their turns on time.

**The account**
- Nobody is marked as told unless they confirmed the last notice once it was issued, either in
  person or in a call on the schedule that didn't ring out or get cut off.
- Everyone but the secretary is in the account exactly once. They're marked as told if she told them
  the last notice in person, or if calls on the schedule carried their confirmation of it back to
  her. Otherwise they're on her list.

**The calls**
- Nobody is called, or makes a call, outside their hours.
- Nobody makes more calls than their limit, or is on two calls at once.
- Except to report, people dial only the numbers that they know. Only the secretary gets a direct
  report.
- Not answering, being cut off and not reporting are misses. Before ringing someone again with a
  notice, a caller waits at least 15 minutes after the first miss in their notes, and 45 after the
  second. After the third they stop. Merging two people's notes on a notice loses no miss. Counting
  the misses, keeping them and sending them in calls are only tested.

**The lists**
- From the first notice until her hours are over, the secretary's calling list is the whole club.
- A caller's branches share no names, come from the names in their hands, and are sorted with the
  longest first, and then by whose head's hours end soonest. That they're called in that order is
  only tested.
- Nobody in a plan has a spare call and three free minutes in which to tell someone whom it leaves
  out, directly or through one told member who is left out too. Every minute counts as free that
  none of their own calls takes, from when they're reached.
- No plan spends a call on an untold member who calls nobody, if that call could tell two in one of
  the ways above, then or in any other free minute. The two, and any told member who'd be rung, must
  be left out of the plan and without a miss. It's only tested that the rule holds for a call that
  tells one person through others.
- Those two rules go by the plan's own count of calls, its times, and the names that it considers.
  It considers every untold name in hand that has had no miss. It's only tested that it considers
  those who have a try left after a miss or who are told and could help, that its counts and times
  are right, and that the branches follow it.
- Whoever takes a branch gets all of it. Each name on a list is in its caller's hands or in just one
  branch that they've lent.
- A branch is taken with the due time that its lender set. Except in a direct report, a phone only
  reports to the lender that it has noted, in a call that ends by the time that it has noted. That
  neither changes while it has the list is only tested.
- Handing out a branch, missing someone, getting a report and reclaiming never leave anyone off a
  list. A phone drops its list only when it has reported, has no time left to report, or hears a
  newer notice.
- A lender never reports while a branch is out, or plans to wait past the time that it's due. When
  they look at their list before its own time is up, they take back just the branches that are due.

**Telling someone in person**
- It uses none of anyone's calls, and engages no line. That it delays no call is only tested.
- The account only says "in person" of a member and a time that are on a `told` line. Nobody with
  such a line at or after the last notice is left on her list.
- Only she and that member get the confirmation, until calls carry it to others.
- Once she has someone's confirmation of a notice, no other of that notice replaces it. That she has
  it ahead of that minute's calls, and then doesn't ring them just for the news, is only tested.

**With `--follow-up`**
- Whoever takes a list owes a report until it's delivered or collected, or they take another list or
  hear a newer notice. Their phone doesn't give up while they have a call, a try and the hours to
  ring the secretary. That they do ring her, and at the right time, is only tested.
- A direct report has at most three tries, which start at least 15 and then 45 minutes apart.
- A list is only put down for a chase as it's taken back, and one chase strikes it off, whatever
  comes of it. A chase that doesn't get through adds no miss.
- A lender only chases a list that they lack a confirmation from, and if that leaves a call and six
  minutes for their own report. That they do chase every such list, in order, is only tested.

## What's only tested
Random days, with up to 30 members, three notices, 30 `told` lines and every kind of fault, check
these, both with `--follow-up` and without:

- Reading the file, and every line that's printed, with each branch's names and each name's reason.
- That someone who is away, or has gone silent, neither calls nor answers.
- That each call is the one that should come next, and is made on time: the longest branch that's
  ready, a retry, a report or a chase. Those who are holding go ahead of new calls.
- That a direct report only gets a line that no other call wants, and which of several goes first.
- That someone who is told of a correction in person stops spreading the old notice.
- That there's no direct report or chase without `--follow-up`.
- That an overdue list is reclaimed in the first minute that its lender is in and off the phone.
- How a list is divided and when each report is due, against a plain version of the planner.
- That a caller with a call to spare doesn't wait or give up while their notes show a way to someone
  untold, through names that their plan left out. This tries every chain of calls in clubs of nine.
- That no two callers work on the same name for the latest notice.
- That nothing panics. Indexes and arithmetic that the compiler can't prove are checked at run time.

Other random clubs check that the news spreads. With hours and calls to spare, it gets to everyone
who can be reached through people who are in. Where calls are scarce, and each number is known to
one member, no call on the schedule tells one person where it could have told two, with `told` lines
or without. In trees with just enough calls, everyone is told despite a late starter, missed heads
and `told` lines. Drawn plans with tight hours check that each planned call can be made, try every
call that could tell two in place of each lone one, and try each spare call in every free minute.
The options, the messages about mistakes and the exit codes have fixed examples.

A club of 100,000 who each know five numbers takes about 4 seconds and 400 MB for one notice.
A secretary who knows all 100,000 and has to ring each herself takes about a minute.
`--follow-up` adds a second or two on a bad day. But while the secretary has a call planned for
later, she plans again after each direct report. With half the club waiting on one evening call of
hers, that takes about 35 seconds. `told` lines are much the same. 100,000 of them add about a
second, but while she has a call planned for later, she plans again in each minute that they bring
her news. With that in every minute until an evening call, it takes about 40 seconds.

## The code
src/phone.stet has the rules that each member follows, with planner.stet, trades.stet,
diary.stet, calling_list.stet and notes.stet. exchange.stet connects the phones and holds most of
the claims, network.stet and faults.stet simulate the day, and account.stet draws up the result.

The random days come from samples.tests. audit.tests and replay.tests check them, with the plain
versions in plain_plan.tests and plain_output.tests, which must stay apart from the code they check.
