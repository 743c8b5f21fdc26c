# The Club Telephone Tree

A club has to tell everyone that tomorrow's event has moved. This command simulates the members'
phones as the news spreads, and prints the call schedule, who was told, and who the secretary must
still reach.

Each caller divides their list along the numbers that people know, calls the longest branch first,
and hands that branch to whoever answers, with a time to report back by. If someone doesn't answer,
or their report doesn't come, the caller takes the names back and looks for another way to them.

## Running it

    stet build -o tmp/phone-tree
    tmp/phone-tree clubs/riverside.txt
    tmp/phone-tree clubs/riverside.txt --no-answer 20 --cut-off 5 --go-silent 10 --seed 7

The options give the percent chance that a call rings out, that an answered call is cut off, and
that someone who takes a list soon goes out for the day. All are 0 by default, and the same seed
gives the same day. With no file, it reads standard input:

    tmp/phone-tree <<END
    secretary Ann
    member Ann 17:00-21:00 limit 4 knows Bob Cat
    member Bob 17:00-21:00 limit 3 knows Dev
    member Cat 17:00-21:00 limit 3 knows Dev
    member Dev 18:30-21:00 limit 0
    notice 18:00 The picnic has moved to the hall.
    away Bob 18:00-24:00  # so Cat takes over
    END

| Line | Meaning |
|-|-|
| `member NAME FROM-TO limit N knows NAME...` | Their calling hours, the most calls they'll place, and the numbers they have, if any. A name is one word. |
| `secretary NAME` | The member who starts the calls. |
| `notice TIME TEXT` | The news. A later notice replaces it, and everyone has to be told again. |
| `away NAME FROM-TO` | A time when they neither call nor answer, which the others don't know of. |

`#` starts a comment, except in a notice. The exit code is 0 even if some people weren't reached,
1 for a mistake in the club, 2 for a wrong option or an unreadable file, and 3 for lost output.
NOTES.md has the finer rules.

## What's proved
These hold for every club and every run of bad luck, in any run that finishes.

- Nobody is marked as told unless they confirmed the latest notice, in a call on the schedule.
- Nobody is called, or makes a call, outside their hours.
- Nobody makes more calls than their limit, or is on two calls at once.
- Handing out a branch, taking it back and reclaiming it never leave anyone off a caller's list,
  and whoever takes a branch gets all of it.
- Everyone but the secretary is in the account exactly once, and is told just if she holds their
  confirmation of the latest notice.

## What's only tested
- Reading the file, passing the last notice's number to the account, and printing.
- That the news spreads. With hours and calls to spare, it gets to everyone who can be reached
  through people who are in. With tight ones, the planner may miss a schedule that reaches more.
- That the longest branch goes first, and that people dial only numbers that they have.
- That reports bring their confirmations back, that an overdue list is reclaimed on time, and that
  no two callers work on the same name for the latest notice.
- That nothing panics. That a branch is in its caller's hands is checked at each handover.

A club of 100,000 who each know five numbers takes about 4 seconds and 400 MB.

## The code
src/phone.stet has the rules that each member follows, with planner.stet, calling_list.stet and
notes.stet. exchange.stet connects the phones and holds most of the claims, network.stet and
faults.stet simulate the day, and account.stet draws up the result.
