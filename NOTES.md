# Notes

## Open questions about the spec
The spec is a short brief. These are the readings that were chosen, and the owner may want others.

- **Does a list carry phone numbers?** Taken as no. Everyone has the roster of hours, limits and who
  knows whom, but dials only the numbers they know, and whoever handed them a list.
- **What counts toward a call limit?** Every call that a member places that day, for any notice:
  reports, calls that ring out and calls that are cut off too. Waiting on an engaged line doesn't.
- **Do hours bind the caller too?** Taken as yes. The whole call has to fit both people's hours.
- **What is "the latest notice"?** The secretary may issue corrections during the day. Each one
  voids all earlier confirmations.
- **Who marks someone as told?** The secretary, once the confirmation has got back to her. Someone
  whose confirmation was lost on the way is still on her list.

## Rules that must always hold
1. Nobody is marked as told unless they confirmed the latest notice.
2. Nobody is called, or has to call, outside their hours.
3. Nobody makes more calls than their limit.
4. Nobody is on two calls at once.
5. Dividing a list never leaves anyone off it.
6. The account is exact: every member is either told or on the secretary's list, and never both.
7. A list whose report doesn't come back is taken over by whoever handed it out.
