# Reviews

## 2027-01-08, at 70fb252

### Bug: a `told` line for someone who holds numbers leaves the people behind them uncalled

    secretary Ann
    member Ann 17:00-21:00 limit 1 knows Bob Cat
    member Bob 17:00-21:00 limit 0
    member Cat 17:00-21:00 limit 4 knows Dev Eve Fay
    member Dev 17:00-21:00 limit 0
    member Eve 17:00-21:00 limit 0
    member Fay 17:00-21:00 limit 0
    notice 18:00 The picnic has moved.
    told Cat 18:00

**The right answer.** Ann rings Cat to hand her Dev, Eve and Fay, and 4 of 5 are told, as they are
without the last line. Rule 8 in NOTES.md says that no plan spends a call on one person when that
call could tell two whom it leaves out, and the ticket lets her ring Cat to hand over a list.

**What it did.** Its only call is `18:00 Ann -> Bob`. 2 of 5 are told, and Dev, Eve and Fay each
have `wasn't called`. So recording that Cat was told takes Ann's list from one name to three.

**A second case, with calls to spare.** Give Ann `limit 4`, and Bob the hours `20:50-21:00`. She
should hand Cat all three names at 18:00 and ring Bob at 20:50, for 5 of 5, as she does without the
`told` line. But she hands Cat just Dev at 18:00, and just Eve at 18:09. The two reports use up
Cat's calls, and Fay `wasn't called`.

Both cases are as bad with `--follow-up`. It's common where calls are scarce. In 300 drawn clubs of
25, seven in ten knew nobody, and the secretary had eight numbers and four calls. One `told` line at
the time of the notice, for the person she'd have rung first, left fewer told in 157 clubs, by up to
18, and more in 34. With ten calls for her, or five numbers for everyone, the count never changed.

README.md and the earlier ticket on dead ends word rule 8 more narrowly, with the person rung as one
of the two, and that wording isn't broken. The harm is the one that ticket set out to end.

### For the owner to decide
- **Reports can crowd each other out as the secretary's hours end, on a day with no faults.** Her
  hours end at 21:00, and three heads each have one name to ring at once and one who starts at
  20:50. Only two reports fit, so two people who confirmed stay on her list, one of them since
  18:09, even with `--follow-up`. The account is truthful. Should plans allow for that queue?
- **The slow case of `told` can take twice as long as README.md says.** In a club of 100,000 who
  each know five numbers, the notice is at 09:00, and the secretary's one contact starts at 18:00.
  A `told` line in each minute between took the run from 4 seconds to 86. Is that acceptable?

### What was tried, with nothing else found
- 30,000 drawn days of 3 to 60 members, with corrections, absences, `told` lines, tight hours, both
  ends of the day and every fault, with `--follow-up` and without. A separate script rebuilt each
  account from the `told` lines and the printed schedule, and checked hours, limits, absences, and
  that nobody rings just for the news when they have the confirmation. Reordering or doubling the
  `told` lines changed nothing, and no call before the first of them changed.
- Malformed `told` lines, `24:00`, members named `told` and `18:00`, a notice that looks like a
  `told` line, tabs, CR LF, control characters, bad UTF-8, and a huge limit and seed.
- A file that's doubled, cut short, empty, linked or a pipe, the output as input, and a full disk.
- Clubs of 100,000 on good and bad days, in one chain, and with half or nearly all told in person;
  1,000 who all know each other; and 76 notices to 5,000. Each took under 10 seconds.

### What's called proved
With these four slips together in a scratch copy, all 175 claims were still proved. None is in the
program, and the tests catch each one. README.md now says that these parts are only tested.
- `--follow-up` is inverted on its way to the phones.
- A phone is given 00:00 as the time of each failed call, so its retries needn't wait.
- A failed report adds 10 minutes to the phone's own due time.
- The secretary waits 3 minutes after telling someone in person.
