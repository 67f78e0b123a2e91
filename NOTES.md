# Notes

## Open questions
- **May a rider take back their own battery while it's hot or flat?** The spec says both that such a battery is never offered and that a healthy one can always be taken back. Here "offered" means as a replacement, and "healthy" means undamaged, so they may. A battery that has reached 70 °C is damaged, and stays locked in.
- **Should the cabinet outlive its process?** Here it doesn't: every start is a fresh cabinet with no riders, which suits a test fixture. An exchange does outlive its connection.
- **Who may call?** There's no sign-in. Any caller may play any rider, move the clock and break things.

## Rules that must always hold
1. I'm never offered a battery that's hot, faulty or too low for my trip.
2. Every battery is in exactly one locker or with one rider.
3. If my swap can't be completed, I can always take back the healthy battery that I returned, however late I come, and nobody else gets it meanwhile.
4. A damaged battery that the cabinet has locked in isn't charged, and doesn't come out until it's repaired.
5. A swap that I walk away from frees its locker within a minute, and is reported.
