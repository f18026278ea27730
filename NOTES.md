# Notes

## Open questions
SPEC.md is silent on these. Each has the answer that the program gives today.

- **How long is a repair?** 72 hours from its first receipt. Anything bought for the same vehicle in
  that time is part of it, so wipers bought the day after a pump count as forgotten.
- **How much is "extra weight"?** A job in which the customer came back for the part counts three times.
- **Is an exchanged part a forgotten one?** No. If the wrong gasket is bought with the pump and
  swapped later, the job has a gasket from its first trip.
- **What if only some units are returned?** The part counts as long as one unit is kept.
- **May a manager see other branches?** Yes, all of them. What's learned is shared by all branches too.

## Rules that must always hold
1. I'm never told to offer a part that doesn't fit the customer's vehicle.
2. I'm never told to offer a type of part that's already in the basket, and I get three reminders at most.
3. Nothing is suggested just because it's popular.
4. A job counts once for a pair of part types, whatever the quantities, and however often or in
   whatever order its receipts are sent.
5. A part that was returned doesn't count.
6. A part that customers came back for ranks above one that sells as often but isn't forgotten.
7. A job never mixes two customers or two vehicles.
