# Notes

## Rules that must always hold
1. Neither a swap nor a trade ever offers me a battery that's hot, faulty, too low for my trip or held for someone.
2. Every battery is in exactly one locker or with one rider, even when I carry two.
3. If my swap can't be completed, I can always take back the healthy battery that I returned, however late I come, and nobody else gets it meanwhile.
4. A damaged battery that the cabinet has locked in isn't charged, and doesn't come out until it's repaired.
5. If I walk away from a swap or a trade, its door is latched within a minute, and it's reported. A fault that sends me to another locker starts a new minute. Only a locker that holds or awaits my battery stays mine.
6. While I owe a battery I can't take out another, and I can always hand it back, however late I come and whatever has broken.
7. A restock only adds batteries, and no more than I asked for. It never moves, replaces or changes one that was already there.
8. No two batteries ever share a number.
9. However little memory there is, a cabinet that has started never stops, or leaves a request unanswered, because of the riders and reports that it keeps.
10. I'm never sent to deposit at a broken charger while an empty locker with a working one could take me.
11. Asking for a replacement instead never costs me my own battery. It stays held for me until I take one out.

## Other rules
**Swaps**
- A swap is refused at the start if no battery fits the trip or no locker is empty. The replacement is only chosen when the return's door closes, so a rider can still lose it to another, and then gets their own back.
- A deposit goes to the lowest empty locker whose charger works, or else to the lowest whose charger is broken, and so does a depositing rider whom a jam sends on. A charger that breaks during a visit moves nobody. Trades and restocks take no notice of chargers.
- A replacement needs 20% more charge than the trip, so the longest trip that can be planned is 66 km. The least charged one that fits is chosen, and the lowest locker wins a tie.
- A returned battery is held for its rider, and charged, until they remove a battery. A hold doesn't expire, and nobody can write off a hold or a debt.
- A rider may take back their own battery while it's hot or flat, but not while it's damaged.
- Each `cancel` restarts the minute for taking back.
- At step `take_back`, until the door is opened, `swap` latches it and sends the rider to `collect` for the new trip, with a new minute and no report. If no battery fits, it's `no_replacement`, and the visit goes on. With the door open, or at any other step, it's `in_progress`.
- A rider may `ride` in the middle of a swap or a trade, if they have a battery, and their visit goes on.
- A return is checked when its door shuts. Until then the rider can pull it out again, even if it's damaged.
- A rider whose return is quarantined still gets a replacement. If there's none, they have no battery until a later `swap`, or a `repair` and a `cancel`. The quarantine's report doesn't name them.
- A rider has 60 seconds at each locker, from when it's unlatched. Doors shut themselves when that runs out, at a `cancel`, and when the battery inside may no longer leave.
- Closing a door latches it. If the rider hasn't done the step, the swap is reported as abandoned. A `cancel` isn't reported.
- A swap is reported as failed when it has begun and there's then no replacement or empty locker to send the rider to.
- A jam doesn't affect a door that's already open, and a backup release opens a jammed locker only to give a rider their own battery, or to take the one that they owe.

**Trades**
- A trade chooses its replacement as a swap does, and needs no empty locker. It's refused with the first that applies of `in_progress`, `owes_battery`, `hands_empty` and `no_replacement`.
- Until the replacement is removed, a fault that would send a collecting rider elsewhere sends a trading one to another `trade` locker, with a new minute. If there's none, the trade is reported as failed, and they keep their battery.
- One minute covers `open`, `remove`, `insert` and `close`. An `insert` before the `remove` is `wrong_step`, and any further `remove` is `hands_full`.
- At step `trade`, a `remove` at the wrong locker is `latched` or `no_such_locker`, as for a collecting rider.
- The owed battery is accepted in any condition, and isn't held for its rider. When its door shuts it's ordinary stock, or is quarantined and reported if it's damaged.
- A trade is reported as abandoned by a swap's rules. Each visit that ends at step `return`, even by `cancel`, is also reported once as unreturned, after any abandoned report.
- While a rider owes, `swap` and `trade` are refused with `owes_battery`, straight after the check for `in_progress`. A ride uses only the replacement. The owed battery keeps its charge and cools, and `battery` and `set` find it with that rider.
- The emptied locker awaits its rider however long they take, and nobody else is sent there, even after a `repair`.
- `return` unlatches that locker for a minute, and a jam neither refuses nor ends the visit. It's refused with `in_progress` if the rider is at a locker, and otherwise with `nothing_owed` if they owe nothing.

**Restocking**
- A restock puts one battery in each locker that has none, lowest number first, until the van or the lockers run out.
- It passes over a locker that's jammed, unlatched or open, or that awaits an owed battery. A broken charger doesn't stop it, and stays broken.
- Each battery is as new as one from `join`, and takes the next number in the same series. Those left in the van get no number.
- No door moves, no time passes and nothing is reported. Each battery is ordinary stock at once.
- It may fill the last empty locker. A `swap` is then `no_empty_locker`, and a rider whose deposit locker jams has nowhere to be sent.
- The van takes no battery away, however worn it is or however full the cabinet.

**Batteries**
- A new one holds 2 kWh, and a ride uses 25 Wh a km. Every 1,000 km wears away 1% of that capacity. Wear shortens the range, and is never counted as damage, reported or repaired.
- A ride warms it by 0.4 °C a km, and 0.01 °C more for each point that the `health` shown is under 100, up to 60 °C. A ride takes no time, and a damaged battery can still be ridden.
- It moves 0.6 °C a minute toward 25 °C, or toward 35 °C while it charges. It's hot from 45 °C, and damaged from 70 °C.
- A charger gives 1 kW, only behind a latched door, and never to a hot or damaged battery.

**Time**
- The cabinet counts whole seconds from its start, so on the real clock a rider's first second at a locker may be a short one.
- Time in which the server was paused or busy still counts, and has all passed before the next request runs.
- A connection is closed if a request takes 30 seconds to arrive, or if a reply waits a minute for the caller to read.

**The server**
- A restart is a fresh cabinet, with no riders. An exchange does outlive its connection.
- There's no sign-in. Any caller may play any rider, move the clock and break things.

**Sizes**
- Riders never leave, so their room is never freed. Only the latest reports are kept, and only a gap in the numbers shows that older ones were dropped.
- A number too large for any cabinet to reach, over 2^56, is `bad_arguments` to `reports`, and not `no_such_report`.
