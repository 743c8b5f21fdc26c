// Days on which calls fail or reports don't come, so that callers try again or take over.
import server/scenarios
import ./helpers { expect_output }

test "a call that's cut off confirms nothing, and is tried again after 15 and 45 minutes"
    with scenarios {
  input = """
    secretary Ann
    member Ann 17:00-21:00 limit 9 knows Bob
    member Bob 17:00-21:00 limit 3 knows Cat
    member Cat 17:00-21:00 limit 0
    notice 18:00 The picnic has moved.
    """

  stdout = """
    Notices
      1  18:00  The picnic has moved.

    Call schedule
      18:00  Ann -> Bob  notice 1  cut off
      18:15  Ann -> Bob  notice 1  cut off
      19:00  Ann -> Bob  notice 1  cut off

    Told of notice 1: 0 of 2
      (none)

    Ann must still reach: 2
      Bob  17:00-21:00  no confirmation in 3 calls
      Cat  17:00-21:00  wasn't called

    """

  expect_output("--cut-off 100", input, stdout)
}
