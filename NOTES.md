# Notes

## Open questions
- **May a rider take back their own battery while it's hot or flat?** The spec says both that such a battery is never offered and that a healthy one can always be taken back. Here "offered" means as a replacement, and "healthy" means undamaged, so they may. A battery that has reached 70 °C is damaged, and stays locked in.
- **Should a repeated `cancel` restart the minute for taking back?** Here it does, so a rider who asks for their battery always has a whole minute to take it. But an app that cancels every 59 seconds keeps that door unlatched for good, with the battery uncharged and nothing reported. No other rider loses by it, since the locker is held anyway. The alternative is to let the first minute run on, and then a `cancel` may leave the rider only a second.
- **Should a hold ever expire?** Here it doesn't, so that a rider can always take their battery back. But the spec also asks for recovery from every half-finished exchange, and in the default cabinet two riders who deposit and walk away leave everyone else with `err no_empty_locker`, until a caller plays one of them. The alternative is a command for staff to clear a locker, or a time limit, and either would weaken that "always".
- **May a rider `ride` in the middle of a swap?** Here they may while they have a battery, and their visit goes on. The alternative is to refuse it, or to count it as walking away.
- **Should the cabinet outlive its process?** Here it doesn't: every start is a fresh cabinet with no riders, which suits a test fixture. An exchange does outlive its connection.
- **Who may call?** There's no sign-in. Any caller may play any rider, move the clock and break things.

## Rules that must always hold
1. I'm never offered a battery that's hot, faulty or too low for my trip.
2. Every battery is in exactly one locker or with one rider.
3. If my swap can't be completed, I can always take back the healthy battery that I returned, however late I come, and nobody else gets it meanwhile.
4. A damaged battery that the cabinet has locked in isn't charged, and doesn't come out until it's repaired.
5. If I walk away from a swap, its door is latched within a minute, and it's reported. Only the locker that holds my battery stays mine.

## Other rules
**Swaps**
- A swap is refused at the start if no battery fits the trip or no locker is empty. The replacement is only chosen when the return's door closes, so a rider can still lose it to another, and then gets their own back.
- A replacement needs 20% more charge than the trip, so the longest trip that can be planned is 66 km. The least charged one that fits is chosen, and the lowest locker wins a tie.
- A returned battery is held for its rider, and charged, until they remove a battery.
- A return is checked when its door shuts. Until then the rider can pull it out again, even if it's damaged.
- A rider whose return is quarantined still gets a replacement. If there's none, they have no battery until a later `swap`, or a `repair` and a `cancel`.
- A rider has 60 seconds at each locker, from when it's unlatched. Doors shut themselves when that runs out, at a `cancel`, and when the battery inside may no longer leave.
- Closing a door latches it. If the rider hasn't done the step, the swap is reported as abandoned. A `cancel` isn't reported.
- A swap is reported as failed when it has begun and there's then no replacement or empty locker to send the rider to.
- A jam doesn't affect a door that's already open, and a backup release opens a jammed locker only to give a rider their own battery.

**Batteries**
- A new one holds 2 kWh, and a ride uses 25 Wh a km. Every 1,000 km wears away 1% of that capacity. Wear shortens the range, and is never counted as damage or repaired.
- A ride warms it by 0.4 °C a km, and 0.01 °C more for each 1% of wear, up to 60 °C. A ride takes no time, and a damaged battery can still be ridden.
- It moves 0.6 °C a minute toward 25 °C, or toward 35 °C while it charges. It's hot from 45 °C, and damaged from 70 °C.
- A charger gives 1 kW, only behind a latched door, and never to a hot or damaged battery.

**Time**
- The cabinet counts whole seconds from its start, so on the real clock a rider's first second at a locker may be a short one.
- Time in which the server was paused or busy still counts, and has all passed before the next request runs.
- A connection is closed if a request takes 30 seconds to arrive, or if a reply waits a minute for the caller to read.

**Sizes**
- There's room for 100,000 riders, who never leave. The latest 100,000 reports are kept.
