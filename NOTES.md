# Notes

## Open questions about the spec
- **What does "food already promised" cover?** We take it to be the stock on hand and every load that has been accepted. An offer crowds it out if more of it would be wasted, or if an accepted load would have no room. Going out later, but still in date, isn't crowding out.
- **How is "what each pantry can take" measured?** In cases for each delivery, from each storage area. Any food in an area can fill that, so a pantry can't ask for milk and refuse yogurt.
- **May the coordinator accept an offer that causes waste?** Yes, once it has been shown to her. She can never accept one that overfills an area.

## Rules that must always hold
1. No food is sent after its use-by date, or before it has arrived.
2. No storage area is overfilled on any day.
3. Every case is delivered, remaining or wasted. None is lost or counted twice.
4. Before I accept an offer, I see all the extra waste that it causes in food that I already have or have promised to take.
5. The suggested pallets fit, all reach pantries in time, and waste no other food.
6. A pantry gets food only on its delivery days, no more than it can take, and the earliest-dated first.
7. A load that I've promised to take is never dropped without my being told.
