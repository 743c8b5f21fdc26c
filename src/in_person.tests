// Whole days with `told` lines, through the real main.
import server/scenarios
import ./days/helpers { expect_output }

test "someone who is told in person isn't rung, which leaves the call for another" with scenarios {
  input = """
    secretary Ann
    member Ann 17:00-21:00 limit 1 knows Bob Cat
    member Bob 17:00-21:00 limit 0
    member Cat 17:00-21:00 limit 0
    notice 18:00 The picnic has moved.
    told Bob 18:00  # at the door
    """

  stdout = """
    Notices
      1  18:00  The picnic has moved.

    Call schedule
      18:00  Ann -> Cat  notice 1  confirmed

    Told of notice 1: 2 of 2
      Bob  confirmed to Ann in person at 18:00
      Cat  confirmed to Ann at 18:00

    Ann must still reach: 0
      (none)

    """

  expect_output("", input, stdout)
}

test "hours, absences and numbers make no difference to a meeting, and the first of two counts"
    with scenarios {
  input = """
    secretary Ann
    told Lou 22:15
    member Ann 17:00-21:00 limit 4 knows Bob
    member Bob 17:00-21:00 limit 0
    member Kim 17:00-21:00 limit 0
    member Lou 17:00-21:00 limit 0
    notice 18:00 The picnic has moved.
    away Bob 17:00-24:00
    told Bob 19:30
    told Bob 18:15
    """

  stdout = """
    Notices
      1  18:00  The picnic has moved.

    Call schedule
      18:00  Ann -> Bob  notice 1  no answer

    Told of notice 1: 2 of 3
      Bob  confirmed to Ann in person at 18:15
      Lou  confirmed to Ann in person at 22:15

    Ann must still reach: 1
      Kim  17:00-21:00  nobody has their number

    """

  expect_output("", input, stdout)
}

test "the secretary may ring someone whom she told in person, to hand them a list" with scenarios {
  input = """
    secretary Ann
    member Ann 17:00-21:00 limit 4 knows Bob
    member Bob 17:00-21:00 limit 3 knows Dev
    member Dev 17:00-21:00 limit 0
    notice 18:00 The picnic has moved.
    told Bob 18:00
    """

  stdout = """
    Notices
      1  18:00  The picnic has moved.

    Call schedule
      18:00  Ann -> Bob  notice 1  confirmed, to report by 18:36 on Dev
      18:03  Bob -> Dev  notice 1  confirmed
      18:06  Bob -> Ann  report 1  delivered

    Told of notice 1: 2 of 2
      Bob  confirmed to Ann in person at 18:00
      Dev  confirmed to Bob at 18:03

    Ann must still reach: 0
      (none)

    """

  expect_output("", input, stdout)
}

test "a head still rings someone told in person, and the account shows the first confirmation back"
    with scenarios {
  input = """
    secretary Ann
    member Ann 17:00-21:00 limit 4 knows Bob
    member Bob 17:00-21:00 limit 3 knows Dev
    member Dev 17:00-21:00 limit 0
    notice 18:00 The picnic has moved.
    told Dev 18:01
    told Bob 18:30
    """

  stdout = """
    Notices
      1  18:00  The picnic has moved.

    Call schedule
      18:00  Ann -> Bob  notice 1  confirmed, to report by 18:36 on Dev
      18:03  Bob -> Dev  notice 1  confirmed
      18:06  Bob -> Ann  report 1  delivered

    Told of notice 1: 2 of 2
      Bob  confirmed to Ann at 18:00
      Dev  confirmed to Ann in person at 18:01

    Ann must still reach: 0
      (none)

    """

  expect_output("", input, stdout)
}

test "a list isn't chased if the rest of its confirmations were given in person" with scenarios {
  input = """
    secretary Ann
    member Ann 17:00-21:00 limit 4 knows Bob
    member Bob 17:00-21:00 limit 3 knows Dev
    member Dev 17:00-21:00 limit 0
    notice 18:00 The picnic has moved.
    away Bob 18:02-24:00
    told Dev 18:20
    """

  stdout = """
    Notices
      1  18:00  The picnic has moved.

    Call schedule
      18:00  Ann -> Bob  notice 1   confirmed, to report by 18:36 on Dev
      18:36  Ann         no report  takes back Dev from Bob

    Told of notice 1: 2 of 2
      Bob  confirmed to Ann at 18:00
      Dev  confirmed to Ann in person at 18:20

    Ann must still reach: 0
      (none)

    """

  expect_output("--follow-up", input, stdout)
}
