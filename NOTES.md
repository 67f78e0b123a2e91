# Notes

## Rules that must always hold
1. Neither a swap nor a trade ever offers me a battery that's hot, faulty, too low for my trip or held for someone.
2. Every battery has a number of its own, and is in exactly one locker or with one rider, even when I carry two.
3. The battery that I deposit stays held for me until I take one out, even if I ask for a replacement instead of taking it back. While it's healthy I can always take it back, however late I come.
4. A damaged battery that the cabinet has locked in isn't charged, and doesn't come out until it's repaired.
5. If I walk away from a swap or a trade, its door is latched within a minute, and it's reported. A fault that sends me to another locker starts a new minute. Only a locker that holds or awaits my battery stays mine.
6. While I owe a battery I can't take out another, and I can always return it, however late I come and whatever has broken.
7. A restock only adds batteries, and no more than I asked for. It never moves, replaces or changes one that was already there.
8. However little memory there is, a cabinet that has started never stops, or leaves a request unanswered, because of the riders and reports that it keeps.
9. I'm never sent to deposit at a broken charger while an empty locker with a working one could take me.

## Other rules
**Visits**
- A rider's minute at a locker runs from when it's unlatched. In a trade, that one minute covers `open`, `remove`, `insert` and `close`. Each `cancel` restarts the minute for taking back.
- A door shuts itself when the minute runs out, at a `cancel`, and when the battery inside may no longer leave. A door that shuts is latched.
- A jam doesn't affect a door that's already open.
- A charger that breaks during a visit moves nobody, and only a deposit takes notice of chargers.
- A rider who has a battery may `ride` in the middle of a visit, which goes on.

**Swaps**
- The replacement is only chosen when the deposit's door closes, so a rider can still lose it to another.
- A deposit is checked when its door shuts. Until then the rider can pull it out again, even if it's damaged.
- A held battery is charged like any other. A rider may take it back while it's hot or flat.
- A rider whose deposit is quarantined still gets a replacement. If there's none, they have no battery until a later `swap`, or a `repair` and a `cancel`.
- A `swap` at step `take_back` latches that door, and sends the rider to `collect` with a new minute and no report. If no battery fits, it's `no_replacement`, and the visit goes on.

**Trades**
- A trade can be sent to another locker, or fail, only until the replacement is removed. If it fails, the rider keeps their battery.
- The owed battery is accepted in any condition, and isn't held for its rider. When its door shuts it's ordinary stock, or is quarantined if it's damaged.
- A rider who owes a battery rides on the replacement. The owed one cools, and `battery` and `set` find it with that rider.
- Nobody can write off a hold or a debt, and a `repair` doesn't free a locker that awaits a battery.

**Refusals**
- A `swap` or a `trade` is refused with the first that applies of `in_progress`, `owes_battery`, `hands_empty` (for a trade), `no_replacement` and `no_empty_locker` (for a swap). For a `return`, `in_progress` comes before `nothing_owed`.
- In a trade, an `insert` before the `remove` is `wrong_step`, and any further `remove` is `hands_full`. At step `trade`, a `remove` at the wrong locker is `latched` or `no_such_locker`, as for a collecting rider.
- A number too large for any cabinet to reach, over 2^56, is `bad_arguments` to `reports`, and not `no_such_report`.

**Reports**
- The end of a visit gives its reports in the order `quarantined`, `abandoned`, `unreturned`. Visits that run out in the same second are reported by locker, lowest first.
- A `cancel` isn't reported as abandoned, though it is as `unreturned` if it ends a visit at step `return`.
- A quarantine's report doesn't name a rider.
- Only a gap in the numbers shows that older reports were dropped.

**Restocking**
- Each battery is as new as one from `join`, takes the next number in the same series, and is ordinary stock at once. Those left in the van get no number.
- A restock may fill the last empty locker. A `swap` is then `no_empty_locker`, and a rider whose deposit locker jams has nowhere to be sent.

**Batteries**
- A new one holds 2 kWh, and a ride uses 25 Wh a km, so the longest trip that can be planned is 66 km.
- Every 1,000 km wears away 1% of that capacity. Wear shortens the range, and is never counted as damage, reported or repaired.
- A ride warms it by 0.4 °C a km, and 0.01 °C more for each point that the `health` shown is under 100, up to 60 °C. A ride takes no time, and a damaged battery can still be ridden.
- It moves 0.6 °C a minute toward 25 °C, or toward 35 °C while it charges. It's hot from 45 °C, and damaged from 70 °C.
- A `repair` leaves a damaged battery at 25 °C, and doesn't cool a healthy one.

**The server**
- The cabinet counts whole seconds from its start, so on the real clock a rider's first second at a locker may be a short one.
- Time in which the server was paused or busy still counts, and has all passed before the next request runs.
- A connection is closed if a request takes 30 seconds to arrive, or if a reply waits a minute for the caller to read.
- Riders never leave, so their room is only freed by a restart, which begins a fresh cabinet.
