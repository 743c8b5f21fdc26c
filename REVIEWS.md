# Reviews

## 2027-01-08, at 70fb252

### Bug, since fixed: a `told` line for someone who holds numbers leaves the people behind them uncalled

    secretary Ann
    member Ann 17:00-21:00 limit 1 knows Bob Cat
    member Bob 17:00-21:00 limit 0
    member Cat 17:00-21:00 limit 4 knows Dev Eve Fay
    member Dev 17:00-21:00 limit 0
    member Eve 17:00-21:00 limit 0
    member Fay 17:00-21:00 limit 0
    notice 18:00 The picnic has moved.
    told Cat 18:00

**The right answer.** Ann rings Cat to hand her Dev, Eve and Fay, and 4 of 5 are told, as they are
without the last line. Rule 8 in NOTES.md says that no plan spends a call on one person when that
call could tell two whom it leaves out, and the ticket lets her ring Cat to hand over a list.

**What it did.** Its only call is `18:00 Ann -> Bob`. 2 of 5 are told, and Dev, Eve and Fay each
have `wasn't called`. So recording that Cat was told takes Ann's list from one name to three.

**A second case, with calls to spare.** Give Ann `limit 4`, and Bob the hours `20:50-21:00`. She
should hand Cat all three names at 18:00 and ring Bob at 20:50, for 5 of 5, as she does without the
`told` line. But she hands Cat just Dev at 18:00, and just Eve at 18:09. The two reports use up
Cat's calls, and Fay `wasn't called`.

Both cases are as bad with `--follow-up`. It's common where calls are scarce. In 300 drawn clubs of
25, seven in ten knew nobody, and the secretary had eight numbers and four calls. One `told` line at
the time of the notice, for the person she'd have rung first, left fewer told in 157 clubs, by up to
18, and more in 34. With ten calls for her, or five numbers for everyone, the count never changed.

README.md and the earlier ticket on dead ends word rule 8 more narrowly, with the person rung as one
of the two, and that wording isn't broken. The harm is the one that ticket set out to end.

### For the owner to decide
- **Reports can crowd each other out as the secretary's hours end, on a day with no faults.** Her
  hours end at 21:00, and three heads each have one name to ring at once and one who starts at
  20:50. Only two reports fit, so two people who confirmed stay on her list, one of them since
  18:09, even with `--follow-up`. The account is truthful. Should plans allow for that queue?
- **The slow case of `told` can take twice as long as README.md says.** In a club of 100,000 who
  each know five numbers, the notice is at 09:00, and the secretary's one contact starts at 18:00.
  A `told` line in each minute between took the run from 4 seconds to 86. Is that acceptable?

### What was tried, with nothing else found
- 30,000 drawn days of 3 to 60 members, with corrections, absences, `told` lines, tight hours, both
  ends of the day and every fault, with `--follow-up` and without. A separate script rebuilt each
  account from the `told` lines and the printed schedule, and checked hours, limits, absences, and
  that nobody rings just for the news when they have the confirmation. Reordering or doubling the
  `told` lines changed nothing, and no call before the first of them changed.
- Malformed `told` lines, `24:00`, members named `told` and `18:00`, a notice that looks like a
  `told` line, tabs, CR LF, control characters, bad UTF-8, and a huge limit and seed.
- A file that's doubled, cut short, empty, linked or a pipe, the output as input, and a full disk.
- Clubs of 100,000 on good and bad days, in one chain, and with half or nearly all told in person;
  1,000 who all know each other; and 76 notices to 5,000. Each took under 10 seconds.

### What's called proved
With these four slips together in a scratch copy, all 175 claims were still proved. None is in the
program, and the tests catch each one. README.md now says that these parts are only tested.
- `--follow-up` is inverted on its way to the phones.
- A phone is given 00:00 as the time of each failed call, so its retries needn't wait.
- A failed report adds 10 minutes to the phone's own due time.
- The secretary waits 3 minutes after telling someone in person.

## 2027-01-08, at f9cd615

The review above checked that the accounts are true, and tried `told` lines. This one asked whether
the news gets as far as it should when hours differ and a call fails.

### Bug, since fixed: after one missed call, a member whose hours start late makes a branch go out in pieces

    secretary Ann
    member Ann 17:00-21:00 limit 10 knows Bob Cat
    member Bob 20:50-21:00 limit 0
    member Cat 17:00-21:00 limit 4 knows Dev Eve Fay
    member Dev 17:00-21:00 limit 0
    member Eve 17:00-21:00 limit 0
    member Fay 17:00-21:00 limit 0
    notice 18:00 The picnic has moved.
    away Cat 18:00-18:01

**The right answer.** When Cat answers the retry at 18:15, Ann hands her Dev, Eve and Fay, and rings
Bob at 20:50, for 5 of 5. SPEC.md has a caller hand part of the list to whoever answers, with the
longest branch first. Ann has nine calls left, and nothing else to do for two and a half hours.
Bob knows nobody, so his hours should make no difference to Cat's branch. With `17:00-21:00` for
him, the program does hand Cat all three at 18:15.

**What it did.** At 18:15 Ann gives Cat the news and no list. She rings her again at 18:18 with just
Dev, and at 18:27 with just Eve. The two reports use up Cat's calls, and Fay `wasn't called`, for
4 of 5. It's the same with `--follow-up`, or if Cat's hours end at 20:00 and Bob's start then.

It's common. In 300 drawn trees of 25, the secretary had ten calls, three heads, and one more number
for someone who knew nobody and started at 20:30. All 24 were told in every club, and still were if
one head was out for the first ten minutes but nobody started late. With both, 143 clubs lost
people, up to 13, and the secretary had calls left in each.

README.md says that a plan may miss a better schedule, but this one needs no looking ahead. It looks
like the second case in the review above, but has no `told` line, so try a fix on both.

### For the owner to decide
- **One late name can stop a list from being taken over in time.** Ann hands Bob two names that Cat
  also knows, and one who starts at 20:30. Bob goes out at 18:03. His report isn't due until 21:00,
  when Ann's hours end, so none of the three is called, even with `--follow-up`. If the third starts
  at 17:00, Cat reaches the other two. Should a late name go in a list of its own?
- **An old notice can be given out long after its correction.** Cat has a name that starts at 20:00,
  and her lender is out when the correction comes at 18:30. At 20:00 she still passes on the old
  notice. NOTES.md allows it, and the account says so. Should a caller check before so late a call?
- **A large club with many numbers and mixed hours takes minutes.** I drew 100,000 members in
  chapters of 100, who each know their chapter and one other person (a 74 MB file). With the same
  hours for all it took 16 seconds. With spans of one to eight hours it took 99, and about 140 with
  faults. README.md doesn't give this slow case. Does a club like that matter?
- **A tab inside a notice's text is printed as `�`.** Should it be a space?

### What was tried, with nothing else found
- 80,000 drawn days of 4 to 16 members, with mixed hours and no faults. No report was lost, no list
  was refused or taken back, and no head reported without making a call.
- 33,000 drawn days with calls to spare, each run again with one call made to ring out, with
  `--follow-up` and without, and some with a correction. Where all had the same hours, nobody was
  lost. With mixed hours, 12 days lost someone. Of the seven that I read, one was plainly the bug
  above, and the rest ran out of time behind a member who starts late.
- Ten shapes of club, of 1,000 to 50,000, with the same and mixed hours, on good days and bad: all
  knowing all, officers with the whole directory, rings, chapters, and scarce or ample calls.
- Odd and repeated options, `-` or a folder as the file, wide and accented names, a member named
  `->`, and a club of one.
