# Notes

## Open questions about the spec
- **What does a poor core earn?** The spec only caps the refund. Here a good core earns the whole deposit, and each family's terms say what percentage a damaged or a scrap one earns.
- **Does a scrap core use up a deposit?** Here it does, even if it earns nothing: the spec matches "each core", and reopening the deposit would make other cores' matches depend on when the inspection happened.
- **Is the dealer the buyer?** Here it is. A deposit belongs to the dealer who paid it, and only that dealer's cores can settle it.
- **Who pays the refund?** The service records what is owed. It moves no money.
- **How is a mistake corrected?** The spec doesn't say, so a deposit, an arrival, a grade and a workshop result are final once they're recorded.

## Rules that must always hold
1. A core settles at most one deposit, and no deposit is refunded twice.
2. A refund is never more than was paid.
3. A core takes the open deposit that is nearest expiry, among its own dealer's in its own family.
4. A core that arrived in time gets its deposit, however late it's inspected. One that arrived after the expiry doesn't.
5. A scrap core is never rebuilt, and never counts toward a forecast.
6. A planner is told to buy enough cores to cover the demand, and no more.
7. A dealer never sees or changes another dealer's records, and never dates or grades a core.
