# Notes

## Rules that must always hold
1. I'm never told to offer a part that isn't known to fit the customer's vehicle, or that I last said doesn't.
   That goes for the part that they last bought too, and no older purchase takes its place.
2. I'm never told to offer a type of part that's already in the basket.
3. I get three reminders at most, and each lists ten parts at most, and none twice.
4. Nothing is suggested just because it's popular.
5. A job counts once for a pair of part types, whatever the quantities, and a part that was returned doesn't count.
6. A part that customers came back for ranks above one that sells as often but isn't forgotten.
7. The same receipts and returns give the same jobs, trips and answers, however often and in whatever order
   they're loaded. After a part's type is changed, every answer is as if it had always had that type.
8. A job never mixes receipts that name two customers or two vehicles.
9. A stock order never joins a repair or splits one.
10. A job in which more than three receipts name no vehicle never counts toward a reminder's evidence or the report.
11. Nothing is reported as forgotten unless something bought earlier for that repair, and kept, calls for it.
    A part's `after` counts add up to its `forgotten`.
12. I'm never told to offer a part because of a pair that's muted, and once a mute is lifted, every answer is
    as if it had never been set.
13. I'm never shown one customer's purchase as another's. Their last purchase only decides which part is listed
    first, and never which types are offered, or their order, scores and evidence.
14. The counter never waits for a manager's report to finish.

## Other rules

### Jobs
- A receipt joins its customer's first open job for the same vehicle. If just one of the two names a vehicle,
  they're matched only when the customer has no other open job.
- A fully returned receipt's replacement is the same customer's first receipt, by time and then id, that's dated at
  the same time or up to 72 hours later, names the same vehicle or like it names none, and kept a part of one of its
  types. With no replacement, it counts for nothing.
- An exchange adds no type to its replacement's job, and doesn't move that job's start or branch.
- A receipt has one replacement, even if its parts were replaced in two jobs. If that's a stock order, no repair's
  trips change. One receipt can be the replacement for several.
- A receipt that's returned in part still gives the returned type its trip, as when the wrong gasket is bought
  with the pump.
- A return or a part's new type can change whether a receipt is a stock order, and its jobs follow.
- A job counts toward the branch and the date of its first receipt, wherever the customer came back to.

### Reminders
- A reminder goes by the receipts that are dated up to now, both for what the customer has already bought and for
  whether their open job is a repair. The basket isn't counted as one of those receipts.
- A tie between reminders goes to the one with more comebacks, and then by the type's code.
- With no vehicle, or one that has no fitments, only universal parts fit.
- A purchase counts for `last_bought` if its receipt itself names that customer and that vehicle, isn't dated ahead of
  the server's clock, and at least one unit was kept. It may be of any age, from any branch, or on a stock order.
  The latest wins, and a tie goes to the first SKU by bytes.
- A receipt from before the year 0000 in UTC has a `last_bought` of 0000-01-01.
- Anything that's bought on a repair's later trip counts in `came_back`, such as wipers the day after a pump,
  even if nothing calls for it.
- Counts can't tell a towel from a store's only repair. So a type that's in nearly every larger job calls
  for one that's in most of those jobs, and never in one without it. A store whose only repair is a pump
  gets its gasket, but not a hose that a third of them need. And if every repair has towels and most have
  gloves, towels call for gloves.

### The report and mutes
- A manager sees every branch, and what's learned is shared by all of them.
- "Bought earlier, and kept" in rule 11 is about types. If someone buys a pump, comes back for a gasket and then
  swaps the pump, the gasket is still forgotten.
- A forgotten type counts once in a repair. Of the earlier types that call for it, it's put down to the one that
  shares most jobs with it, and then the first by code.
- In `excess`, what the branch would have forgotten is rounded up. The result may be negative, and is 0 if the other
  branches have no such jobs. `order=excess` ranks by it before `limit` applies.
- The report leaves out types and branches with nothing forgotten, and its ties go by the type's code.
  Branches and parts are in the database's order for text. Causes, their receipts and mutes go by bytes.
- A report can be asked for any dates from the year 0000 to 9999.
- A report may take five minutes including its wait. After that it gets 503 or 504.
- A mute of everything is set and lifted apart from the mutes of single pairs, and lifting a pair makes no exception
  to it.
- A mute's `part_type` of null is the same as none, so it mutes everything.
- Setting and lifting one mute in the same batch gets 400, and lifting a mute of an unknown type gets 422.

### Requests
- A catalog item that's sent again replaces the old one.
- A receipt or a return can't be changed: other contents under its id get 409. To void a receipt, return it.
- An unknown SKU or part type gets 422, as does a return of what its receipt didn't sell. Returning
  more than was kept gets 409, and the same key twice in one batch gets 400.
- Codes and ids are compared exactly, and have 1 to 100 bytes with no space at either end. A name has
  up to 200 characters. A NUL in a code, an id or a name gets 400.
- A receipt or a basket has up to 1,000 lines, and a line up to a million units. A basket also has to fit in
  32 KB of headers, or gets 414.
- Loads take turns, and one may take ten minutes including its wait. Reminders and reports don't wait for them.
  A batch of mutes is a load, with the same limits.
- A write whose token is replaced while it waits gets 401. One that has already begun is finished.
