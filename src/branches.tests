// Whole days on which a plan has to make the most of its calls, through the real main. No report
// goes astray on these days, so `--follow-up` makes no difference.
import server/scenarios
import ./days/helpers { expect_output }

test "a head who missed a call gets the whole branch, ahead of a late starter" with scenarios {
  input = """
    secretary Ann
    member Ann 17:00-21:00 limit 10 knows Bob Cat
    member Bob 20:50-21:00 limit 0
    member Cat 17:00-21:00 limit 4 knows Dev Eve Fay
    member Dev 17:00-21:00 limit 0
    member Eve 17:00-21:00 limit 0
    member Fay 17:00-21:00 limit 0
    notice 18:00 The picnic has moved.
    away Cat 18:00-18:01
    """

  stdout = """
    Notices
      1  18:00  The picnic has moved.

    Call schedule
      18:00  Ann -> Cat  notice 1  no answer
      18:15  Ann -> Cat  notice 1  confirmed, to report by 18:57 on Dev, Eve, Fay
      18:18  Cat -> Dev  notice 1  confirmed
      18:21  Cat -> Eve  notice 1  confirmed
      18:24  Cat -> Fay  notice 1  confirmed
      18:27  Cat -> Ann  report 1  delivered
      20:50  Ann -> Bob  notice 1  confirmed

    Told of notice 1: 5 of 5
      Bob  confirmed to Ann at 20:50
      Cat  confirmed to Ann at 18:15
      Dev  confirmed to Cat at 18:18
      Eve  confirmed to Cat at 18:21
      Fay  confirmed to Cat at 18:24

    Ann must still reach: 0
      (none)

    """

  expect_output(each("", "--follow-up"), input, stdout)
}

test "a head who was told in person gets the whole branch, ahead of a late starter" with scenarios {
  input = """
    secretary Ann
    member Ann 17:00-21:00 limit 4 knows Bob Cat
    member Bob 20:50-21:00 limit 0
    member Cat 17:00-21:00 limit 4 knows Dev Eve Fay
    member Dev 17:00-21:00 limit 0
    member Eve 17:00-21:00 limit 0
    member Fay 17:00-21:00 limit 0
    notice 18:00 The picnic has moved.
    told Cat 18:00
    """

  stdout = """
    Notices
      1  18:00  The picnic has moved.

    Call schedule
      18:00  Ann -> Cat  notice 1  confirmed, to report by 18:42 on Dev, Eve, Fay
      18:03  Cat -> Dev  notice 1  confirmed
      18:06  Cat -> Eve  notice 1  confirmed
      18:09  Cat -> Fay  notice 1  confirmed
      18:12  Cat -> Ann  report 1  delivered
      20:50  Ann -> Bob  notice 1  confirmed

    Told of notice 1: 5 of 5
      Bob  confirmed to Ann at 20:50
      Cat  confirmed to Ann in person at 18:00
      Dev  confirmed to Cat at 18:03
      Eve  confirmed to Cat at 18:06
      Fay  confirmed to Cat at 18:09

    Ann must still reach: 0
      (none)

    """

  expect_output(each("", "--follow-up"), input, stdout)
}

test "a told head further down the tree gets the whole branch, ahead of a late starter"
    with scenarios {
  input = """
    secretary Ann
    member Ann 17:00-21:00 limit 10 knows Bob
    member Bob 17:00-21:00 limit 6 knows Cat Lou
    member Cat 17:00-21:00 limit 4 knows Dev Eve
    member Dev 17:00-21:00 limit 0
    member Eve 17:00-21:00 limit 0
    member Lou 20:50-21:00 limit 0
    notice 18:00 The picnic has moved.
    told Cat 18:00
    """

  stdout = """
    Notices
      1  18:00  The picnic has moved.

    Call schedule
      18:00  Ann -> Bob  notice 1  confirmed, to report by 21:00 on Cat, Dev, Eve, Lou
      18:03  Bob -> Cat  notice 1  confirmed, to report by 18:42 on Dev, Eve
      18:06  Cat -> Dev  notice 1  confirmed
      18:09  Cat -> Eve  notice 1  confirmed
      18:12  Cat -> Bob  report 1  delivered
      20:50  Bob -> Lou  notice 1  confirmed
      20:53  Bob -> Ann  report 1  delivered

    Told of notice 1: 5 of 5
      Bob  confirmed to Ann at 18:00
      Cat  confirmed to Ann in person at 18:00
      Dev  confirmed to Cat at 18:06
      Eve  confirmed to Cat at 18:09
      Lou  confirmed to Bob at 20:50

    Ann must still reach: 0
      (none)

    """

  expect_output(each("", "--follow-up"), input, stdout)
}

test "a last call goes to someone who's already told, if they could tell two" with scenarios {
  input = """
    secretary Ann
    member Ann 17:00-21:00 limit 1 knows Bob Cat
    member Bob 17:00-21:00 limit 0
    member Cat 17:00-21:00 limit 4 knows Dev Eve Fay
    member Dev 17:00-21:00 limit 0
    member Eve 17:00-21:00 limit 0
    member Fay 17:00-21:00 limit 0
    notice 18:00 The picnic has moved.
    told Cat 18:00
    """

  stdout = """
    Notices
      1  18:00  The picnic has moved.

    Call schedule
      18:00  Ann -> Cat  notice 1  confirmed, to report by 18:42 on Dev, Eve, Fay
      18:03  Cat -> Dev  notice 1  confirmed
      18:06  Cat -> Eve  notice 1  confirmed
      18:09  Cat -> Fay  notice 1  confirmed
      18:12  Cat -> Ann  report 1  delivered

    Told of notice 1: 4 of 5
      Cat  confirmed to Ann in person at 18:00
      Dev  confirmed to Cat at 18:03
      Eve  confirmed to Cat at 18:06
      Fay  confirmed to Cat at 18:09

    Ann must still reach: 1
      Bob  17:00-21:00  wasn't called

    """

  expect_output(each("", "--follow-up"), input, stdout)
}

test "a last call goes to a told member who could tell one who then tells another" with scenarios {
  input = """
    secretary Ann
    member Ann 17:00-21:00 limit 1 knows Bob Cat
    member Bob 17:00-21:00 limit 0
    member Cat 17:00-21:00 limit 2 knows Dev
    member Dev 17:00-21:00 limit 2 knows Eve
    member Eve 17:00-21:00 limit 0
    notice 18:00 The picnic has moved.
    told Cat 18:00
    """

  stdout = """
    Notices
      1  18:00  The picnic has moved.

    Call schedule
      18:00  Ann -> Cat  notice 1  confirmed, to report by 18:49 on Dev, Eve
      18:03  Cat -> Dev  notice 1  confirmed, to report by 18:39 on Eve
      18:06  Dev -> Eve  notice 1  confirmed
      18:09  Dev -> Cat  report 1  delivered
      18:12  Cat -> Ann  report 1  delivered

    Told of notice 1: 3 of 4
      Cat  confirmed to Ann in person at 18:00
      Dev  confirmed to Cat at 18:03
      Eve  confirmed to Dev at 18:06

    Ann must still reach: 1
      Bob  17:00-21:00  wasn't called

    """

  expect_output(each("", "--follow-up"), input, stdout)
}

test "the last call of someone further down goes to a told member who could tell two"
    with scenarios {
  input = """
    secretary Ann
    member Ann 17:00-21:00 limit 1 knows Bob
    member Bob 17:00-21:00 limit 2 knows Lou Cat
    member Cat 17:00-21:00 limit 4 knows Dev Eve
    member Dev 17:00-21:00 limit 0
    member Eve 17:00-21:00 limit 0
    member Lou 17:00-21:00 limit 0
    notice 18:00 The picnic has moved.
    told Cat 18:00
    """

  stdout = """
    Notices
      1  18:00  The picnic has moved.

    Call schedule
      18:00  Ann -> Bob  notice 1  confirmed, to report by 18:52 on Cat, Dev, Eve
      18:03  Bob -> Cat  notice 1  confirmed, to report by 18:42 on Dev, Eve
      18:06  Cat -> Dev  notice 1  confirmed
      18:09  Cat -> Eve  notice 1  confirmed
      18:12  Cat -> Bob  report 1  delivered
      18:15  Bob -> Ann  report 1  delivered

    Told of notice 1: 4 of 5
      Bob  confirmed to Ann at 18:00
      Cat  confirmed to Ann in person at 18:00
      Dev  confirmed to Cat at 18:06
      Eve  confirmed to Cat at 18:09

    Ann must still reach: 1
      Lou  17:00-21:00  wasn't called

    """

  expect_output(each("", "--follow-up"), input, stdout)
}

test "nobody is passed over for someone who's already told, and could only tell one"
    with scenarios {
  input = """
    secretary Ann
    member Ann 17:00-21:00 limit 1 knows Bob Cat
    member Bob 17:00-21:00 limit 0
    member Cat 17:00-21:00 limit 2 knows Dev Eve
    member Dev 17:00-21:00 limit 0
    member Eve 17:00-21:00 limit 0
    notice 18:00 The picnic has moved.
    told Cat 18:00
    """

  stdout = """
    Notices
      1  18:00  The picnic has moved.

    Call schedule
      18:00  Ann -> Bob  notice 1  confirmed

    Told of notice 1: 2 of 4
      Bob  confirmed to Ann at 18:00
      Cat  confirmed to Ann in person at 18:00

    Ann must still reach: 2
      Dev  17:00-21:00  wasn't called
      Eve  17:00-21:00  wasn't called

    """

  expect_output(each("", "--follow-up"), input, stdout)
}
