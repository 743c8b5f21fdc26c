// Days that show the order of a caller's calls, and how they fit people's hours.
import server/scenarios
import ./helpers { expect_output }

test "calls go on until midnight, and whoever is left isn't called" with scenarios {
  input = """
    secretary Ann
    member Ann 17:00-24:00 limit 9 knows Bob Cat Dev
    member Bob 17:00-24:00 limit 0
    member Cat 17:00-24:00 limit 0
    member Dev 17:00-24:00 limit 0
    notice 23:54 The picnic has moved.
    """

  stdout = """
    Notices
      1  23:54  The picnic has moved.

    Call schedule
      23:54  Ann -> Bob  notice 1  confirmed
      23:57  Ann -> Cat  notice 1  confirmed

    Told of notice 1: 2 of 3
      Bob  confirmed to Ann at 23:54
      Cat  confirmed to Ann at 23:57

    Ann must still reach: 1
      Dev  17:00-24:00  wasn't called

    """

  expect_output("", input, stdout)
}
