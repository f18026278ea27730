# Notes

## Rules that must always hold
1. I'm never told to offer a part that doesn't fit the customer's vehicle, or that I last said doesn't.
2. I'm never told to offer a type of part that's already in the basket, and I get three reminders at most.
3. Nothing is suggested just because it's popular.
4. A job counts once for a pair of part types, whatever the quantities, and however often or in
   whatever order its receipts are sent.
5. A part that was returned doesn't count.
6. A part that customers came back for ranks above one that sells as often but isn't forgotten.
7. A job never mixes receipts that name two customers or two vehicles.
8. A stock order never joins a repair or splits one.
9. The same receipts and returns give the same jobs and trips, in whatever order they're loaded.
10. Nothing is reported as forgotten unless something bought earlier for that repair, and kept, calls for it.
    One type calls for another if that one is linked to it, and the pair isn't muted. "Bought earlier, and kept"
    is about types: if someone buys a pump, comes back for a gasket and then swaps the pump, the gasket is
    still forgotten.
11. A part's `after` counts add up to its `forgotten`.
12. Muting loses nothing: once it's lifted, every answer is as if it had never been set.
13. I'm never told to offer a part because of a pair that's muted.
14. Putting a part first never changes which types are offered, or their order, scores and evidence.
15. I'm never shown one customer's purchase as another's.
16. A reminder lists ten parts at most, and none twice.
17. A job in which more than three receipts name no vehicle never counts toward a reminder's evidence or the
    report, in whatever order things are loaded.
18. The counter never waits for a manager's report to finish.
19. After a part's type is changed, every answer is as if it had always had that type.
20. A last-bought part that isn't known to fit is left out, and no older purchase takes its place.

## Other rules
- Anything bought for the same vehicle within a repair's 72 hours is part of it. So wipers bought the
  day after a pump count in `came_back`, though they're only reported as forgotten if the pump calls for them.
- A reminder judges whether a customer's open job is a repair by the receipts that are dated up to now.
  The basket isn't counted as one of them.
- A return or a part's new type can change whether a receipt is a stock order, and its jobs follow.
- A part counts as long as one unit of it is kept.
- The "extra weight" is that a job in which the customer came back for the part counts three times.
- Counts can't tell a towel from a store's only repair. So a type that's in nearly every larger job calls
  for one that's in most of those jobs, and never in one without it. A store whose only repair is a pump
  gets its gasket, but not a hose that a third of them need. And if every repair has towels and most have
  gloves, towels call for gloves.
- A manager sees every branch, and what's learned is shared by all of them.
- A receipt joins its customer's open job for the same vehicle. If just one of the two names a vehicle,
  they're matched only when the customer has no other open job.
- A returned part still gives its type's trip if something else on its receipt was kept, as when the
  wrong gasket is bought with the pump.
- One receipt can be the replacement for several.
- A job counts toward the branch and the date of its first receipt, wherever the customer came back to.
- The report leaves out types and branches with nothing forgotten, and its ties go by the type's code.
  Branches and parts are in the database's order for text. Causes, their receipts and mutes go by bytes.
- A tie between reminders goes to the one with more comebacks, and then by the type's code.
- A receipt that's dated ahead of the server's clock isn't taken as already bought until that time.
- A reminder lists up to ten parts that fit: the one of its type that the customer last bought for the vehicle,
  and then the rest by SKU. With no vehicle, or one that has no fitments, only universal parts fit. A type with
  no part that fits gives up its place, whatever the customer has bought.
- A receipt from before the year 0000 in UTC has a `last_bought` of 0000-01-01.
- A catalog item that's sent again replaces the old one. Changing a part's type also changes its past sales.
- A receipt or a return can't be changed: other contents under its id get 409. To void a receipt, return it.
- An unknown SKU or part type gets 422, as does a return of what its receipt didn't sell. Returning
  more than was kept gets 409, and the same key twice in one batch gets 400.
- Codes and ids are compared exactly, and have 1 to 100 bytes with no space at either end. A name has
  up to 200 characters. A NUL in a code, an id or a name gets 400.
- A receipt or a basket has up to 1,000 lines, and a line up to a million units. A basket also has to fit in
  32 KB of headers, or gets 414.
- Loads take turns, and one may take ten minutes including its wait. Reminders and reports don't wait for them.
- A report may take five minutes including its wait. After that it gets 503 or 504.
- A batch of mutes takes its turn among the loads, and has their limits of size and time.
- Setting and lifting one mute in the same batch gets 400, and lifting a mute of an unknown type gets 422.
  A `part_type` of null is the same as none, so it mutes everything.
- A write whose token is replaced while it waits gets 401. One that has already begun is finished.
