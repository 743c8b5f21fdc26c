# The Club Telephone Tree

A club has to tell everyone that tomorrow's event has moved. Each member has calling hours, a limit
on their calls and a few numbers that they know, and can make only one call at a time. This command
simulates the members' phones as the news spreads. It prints the call schedule, who was told, and
whom the secretary must still reach.

The secretary starts with a **list** of the whole club. She works out a **plan** of who could ring
whom, which divides the list into **branches**. She rings the first member of the longest branch,
who is its **head**, gives them the news and lends them that branch. The head divides it in the same
way, and then rings their **lender** with a **report** of who has confirmed. If someone doesn't
answer, or their report doesn't come in time, the caller looks for another way to those names.

## Running it

Build the command, and give it a club on standard input:

    stet build -o tmp/phone-tree
    tmp/phone-tree <<END
    secretary Ann
    member Ann 17:00-21:00 limit 4 knows Bob Cat
    member Bob 17:00-21:00 limit 3 knows Dev
    member Cat 17:00-21:00 limit 3 knows Dev
    member Dev 18:30-21:00 limit 0
    member Eve 17:00-21:00 limit 0
    notice 18:00 The picnic has moved to the hall.
    away Bob 18:05-24:00
    END

It prints this:

    Notices
      1  18:00  The picnic has moved to the hall.

    Call schedule
      18:00  Ann -> Bob  notice 1   confirmed, to report by 19:03 on Dev
      18:03  Ann -> Cat  notice 1   confirmed
      19:03  Ann         no report  takes back Dev from Bob
      19:03  Ann -> Cat  notice 1   confirmed, to report by 19:39 on Dev
      19:06  Cat -> Dev  notice 1   confirmed
      19:09  Cat -> Ann  report 1   delivered

    Told of notice 1: 3 of 4
      Bob  confirmed to Ann at 18:00
      Cat  confirmed to Ann at 18:03
      Dev  confirmed to Cat at 19:06

    Ann must still reach: 1
      Eve  17:00-21:00  nobody has their number

Each call in the schedule shows when it starts, who rings whom, what it's for, the number of its
notice, and what came of it. Here Ann tells Bob and lends him Dev's name, but he goes out before
Dev's hours start. When his report falls due at 19:03, she takes the name back and lends it to Cat,
who tells Dev and reports.

The last two sections are the secretary's **account**. Someone counts as told once their
confirmation of the latest notice has got back to her. Everyone else is on her list to reach, with
their hours and the reason. She isn't counted herself.

### Describing a club

The club can also come from a file, as in `tmp/phone-tree clubs/riverside.txt`. It has these kinds
of line, and `#` starts a comment, except in a notice.

| Line | Meaning |
|-|-|
| `member NAME FROM-TO limit N knows NAME...` | This gives their calling hours, the most calls they'll place, and the numbers they have, if any. A name is one word. |
| `secretary NAME` | This member starts the calls. |
| `notice TIME TEXT` | This is the news. A later notice is a correction, which replaces it, and everyone has to be told again. |
| `away NAME FROM-TO` | In this time they neither call nor answer, which the others don't know. |
| `told NAME TIME` | The secretary told them in person, and they confirmed the notice that was the latest then. It's in the account, but it isn't a call, so it isn't on the schedule. Someone who already has the name on a list still rings. |

### Options

`--no-answer`, `--cut-off` and `--go-silent` add bad luck. They give the percent chance that a call
rings out, that an answered call is cut off, and that someone who takes a list soon goes out for the
day. All are 0 by default, and the same `--seed` gives the same day.

    tmp/phone-tree clubs/riverside.txt --no-answer 20 --cut-off 5 --go-silent 10 --seed 7

`--follow-up` adds two kinds of call, for the reports that don't get through. A member who can't
report to their lender rings the secretary with a **direct report**, which the schedule shows as
`direct`. A lender who takes back a list rings its head to ask for the report, which is a **chase**.
Both use up calls and time, so they shorten the secretary's list on the whole, but not on every day.

The exit code is 0 even if some people weren't reached, 1 for a mistake in the club, 2 for a wrong
option or an unreadable file, and 3 for lost output. A closed pipe, as with `| head`, ends the
command quietly with 141. NOTES.md has the finer rules.

## How callers plan

A caller plans afresh before each call, from the names in their hands and the **notes** that calls
have brought them. A member has a **miss** when they don't answer, are cut off or don't report. They
are tried again 15 minutes after their first miss and 45 after their second, and not after their
third. A plan looks ahead in just three ways:

- It doesn't leave out someone whom any caller in it has a spare call and the free minutes to tell,
  directly or through one member who's already told.
- It trades a **lone call**, which tells just one person, for a call that could tell two whom it
  leaves out. That may be a call to someone untold who could tell one more, or to someone who's
  already told and could tell two, or one who then tells another.
- Of branches that are as long, and ready, the one whose head's hours end soonest is called first.
  That only orders a caller's branches, and doesn't change who is in them.

## Limits and timings

- A plan may overlook a schedule that reaches more. It goes by its own times, and doesn't trade for
  longer chains or for anyone who has had a miss. A call that already tells two isn't traded, so
  where calls are scarce, a `told` line can leave fewer told.
- Since each caller plans afresh, a schedule now and then shows a lone call that an earlier plan,
  with other times or names, could have put to better use.
- A list is only due after its last name, so one member whose hours start late can leave no time to
  take over from a silent head.
- Reports can crowd each other out as the secretary's hours end.

A club of 100,000 who each know five numbers takes 4 to 6 seconds and about 400 MB for one notice.
`--follow-up` adds a second or two on a bad day, and 100,000 `told` lines add about a second. Some
clubs of that size take much longer:

- One with many numbers and mixed hours can take minutes.
- A secretary who knows all 100,000 and has to ring each herself takes one to three minutes.
- While the secretary has a call planned for later, she plans again after each direct report. With
  half the club waiting on one evening call of hers, that takes about 35 seconds.
- She also plans again in each minute that a `told` line brings her news. With that in every minute
  until an evening call, it takes from 40 seconds to over four minutes.

## What's proved

These hold for every club and every run of bad luck, in any run that finishes. The proofs start at
the club, notices and `told` lines as they were read, and stop at the schedule and account that go
to be printed. The rules on retries, due times and following up are proved of each step that a phone
takes, going by its own records.

**The account**
- Nobody is marked as told unless they confirmed the last notice once it was issued, either in
  person or in a call on the schedule that didn't ring out or get cut off.
- Everyone but the secretary is in the account exactly once. They're marked as told if she told them
  the last notice in person, or if calls on the schedule carried their confirmation of it back to
  her. Otherwise they're on her list.

**The calls**
- Nobody is called, or makes a call, outside their hours.
- Nobody makes more calls than their limit, or is on two calls at once.
- Except to report, people dial only the numbers that they know. Only the secretary gets a direct
  report.
- Before ringing someone again with a notice, a caller waits at least 15 minutes after the first
  miss in their notes, and 45 after the second. After the third they stop. Merging two people's
  notes on a notice loses no miss.

**The lists**
- From the first notice until her hours are over, the secretary's calling list is the whole club.
- Whoever takes a branch gets all of it. Each name on a list is in its caller's hands or in just one
  branch that they've lent.
- A branch is taken with the due time that its lender set. Except in a direct report, a phone only
  reports to the lender that it has noted, in a call that ends by the time that it has noted.
- Handing out a branch, missing someone, getting a report and taking a branch back never leave
  anyone off a list. A phone drops its list only when it has reported, has no time left to report,
  or hears a newer notice.
- A lender never reports while a branch is out, or plans to wait past the time that it's due. When
  they look at their list before its own time is up, they take back just the branches that are due.

**The plans**
- A caller's branches share no names, come from the names in their hands, and are sorted with the
  longest first, and then by whose head's hours end soonest.
- Nobody in a plan has a spare call and three free minutes in which to tell someone whom it leaves
  out, directly or through one told member who is left out too. Every minute counts as free that
  none of their own calls takes, from when they're reached.
- No plan spends a call on an untold member who calls nobody, if that call could tell two in one of
  the ways under "How callers plan", then or in any other free minute. The two, and any told member
  who'd be rung, must be left out of the plan and without a miss.
- Those two rules go by the plan's own count of calls, its times, and the names that it considers.
  It considers every untold name in hand that has had no miss.

**Telling someone in person**
- It uses none of anyone's calls, and engages no line.
- The account only says "in person" of a member and a time that are on a `told` line. Nobody with
  such a line at or after the last notice is left on the secretary's list.
- Only she and that member get the confirmation, until calls carry it to others.
- Once she has someone's confirmation of a notice, no other of that notice replaces it.

**With `--follow-up`**
- Whoever takes a list owes a report until it's delivered or collected, or they take another list or
  hear a newer notice. Their phone doesn't give up while they have a call, a try and the hours to
  ring the secretary.
- A direct report has at most three tries, which start at least 15 and then 45 minutes apart.
- A list is only put down for a chase as it's taken back, and one chase strikes it off, whatever
  comes of it. A chase that doesn't get through adds no miss.
- A lender only chases a list that they lack a confirmation from, and if that leaves a call and six
  minutes for their own report.

## What's only tested

Everything in this section is tested, and isn't proved. Most of it is checked on random days, with
up to 30 members, three notices, 30 `told` lines and every kind of fault, both with `--follow-up`
and without.

**The command**
- The file is read correctly, and every line that's printed is right, with each branch's names and
  each name's reason. The options, the messages about mistakes and the exit codes have fixed
  examples.
- Nothing panics. Indexes and arithmetic that the compiler can't prove are checked at run time.

**The simulation**
- It tells the phones of `--follow-up` and of each failed call and its time, and gives them their
  turns on time.
- Someone who is away, or has gone silent, neither calls nor answers.
- Those who found a line engaged go ahead of new calls. A direct report only gets a line that no
  other call wants, and the right one of several goes first.

**The calls and the lists**
- Each call is the one that should come next, and is made on time: the first branch in order that's
  ready, a retry, a report or a chase.
- Misses are counted, kept and sent in calls.
- A phone's lender and due time don't change while it has a list.
- An overdue list is taken back in the first minute that its lender is in and off the phone.
- No two callers work on the same name for the latest notice.

**The plans**
- A list is divided, and each report is due, just as a plain version of the planner says.
- A plan considers those who have a try left after a miss, and those who are told and could help.
  Its counts and times are right, each of its calls can be made, and the branches follow it.
- The rule on lone calls also holds for a call that tells one person through others. Random plans
  with tight hours try every call that could tell two in place of each lone one, and each spare call
  in every free minute.
- A caller with a call to spare doesn't wait or give up while their notes show a way to someone
  untold, through names that their plan left out. This tries every chain of calls in clubs of nine.

**Telling someone in person**
- It delays no call. The secretary has the confirmation ahead of that minute's calls, and then
  doesn't ring that member just for the news.
- Someone who is told of a correction in person stops spreading the old notice.

**Following up**
- A member who owes a direct report does ring the secretary, and at the right time. A lender does
  chase every list that they should, in order.
- There's no direct report or chase without `--follow-up`.

**How far the news spreads, in other random clubs**
- With hours and calls to spare, it gets to everyone who can be reached through people who are in.
- Where calls are scarce, and each number is known to one member, no call on the schedule tells one
  person where it could have told two, with `told` lines or without.
- In trees with just enough calls, everyone is told despite a late starter, missed heads and `told`
  lines.

## The code

`stet prove` checks the proofs, and `stet test --scripts` runs all the tests.

| In src/ | What's there |
|-|-|
| main.stet, scenario.stet, printout.stet | These read the options and the club, and print the result. |
| club.stet, hours.stet | These are the roster and the times of day. |
| phone.stet, phone/ | These are the rules that each member follows. phone.stet chooses the next step, and its parts handle calls, reports and chases. |
| calling_list.stet, notes.stet, budget.stet | These are a caller's names, what they've heard, and the calls and time that they have. |
| planner.stet, planner/ | These divide a list into branches. planner.stet opens with a guide to the stages. |
| exchange.stet | This connects the phones, and holds the claims about the whole schedule. |
| network.stet, faults.stet | These simulate the day and its bad luck. |
| account.stet | This draws up the account. |
| days/ | These are tests of whole days, filed by subject. A module's own tests are beside it. |
| samples.tests | This builds clubs and random days for the tests. |
| audit.tests, replay.tests | These check the random days against the rules. |
| plain_plan.tests, plain_output.tests | These are plain versions of the planner and the printout. |

The spec functions, replay.tests and the two plain versions look like copies of the code that they
check. They must stay apart from it, with their own numbers, so that one slip can't change both. The
scripts in test/ try the built command, on clubs of up to 100,000.
