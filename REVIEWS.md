# Reviews

## 2027-01-07, at 4f580ae: no bug found

### What was tried
All of it was against the built server.
- **The rules.** 420,000 random requests, in 1,200 cabinets of 2 to 8 lockers, mixed swaps, trades, restocks, faults and time. Every reply, and `lockers` and `reports` after each, matched a separate model. That was written after reading the code, so it could share a misreading.
- **Odd text.** Numbers around 2^56 and 2^63, signs, leading zeros, CRLF, blank lines, bad UTF-8, names of 64 and 65 letters, lines of 256 and 257 bytes, a line cut short, HTTP, a bad line among thousands of good ones, and bad flags.
- **Several callers.** 60 riders swapped and traded at once while a van came, and each battery ended in one place. A caller who never read held nobody up. The limits of 30 seconds, a minute and ten minutes each closed their connection.
- **The real clock.** A minute of refused requests lost no time and no report. Nor did pausing the server for 10 to 65 seconds.
- **The largest sizes.** 100 lockers, 100,000 riders with the longest names, and 250,000 reports took 9 seconds and 52 MB. `advance 86400` took 50 ms.

**Seen once, and not counted as a bug.** After `join a`, `swap a 10` and a pause of 65 seconds (SIGSTOP), the next requests on that connection got no reply, and it closed. Nothing was logged, and the cabinet's state wasn't checked in that run. It didn't recur in 282 more pauses, 135 of them with just those steps. The cause is unknown.

### For the owner to decide
Each follows from NOTES.md or README.md, and could still hurt a user.
1. **Riders who never come back can put the cabinet out of service.** With `--lockers 2 --batteries 2`, riders a and b each `trade`, `open` and `remove`, and leave. A day later both lockers are `awaiting`, `repair` doesn't free them, `restock 100` gives `ok count=0`, and any other rider gets `no_replacement`. Likewise, two deposits left in the default cabinet turn every other rider's `swap` into `no_empty_locker`. Only acting as the missing rider, or a restart, ends it. Should an operator be able to write off a debt or a hold? This bears on the open question in NOTES.md.
2. **A rider can be left with no battery.** With `--lockers 2 --batteries 1`, send `join a`, `set B2 damage wet`, `swap a 1`, `open a 2`, `insert a 2`, `jam 1` and `close a 2`. The reply is `ok step=none quarantined=2`, and `cancel` gives nothing back. Should a replacement be reserved when the swap starts?
3. **A rider who's sent to take their battery back can't ask for a replacement instead.** At step `take_back`, `swap` is `in_progress` even once a fit battery is there, and `cancel` only restarts the minute. They have to take their battery out and begin again, or else abandon the visit, which is reported. Should `swap` be accepted at that step?
4. **A fault stretches the minute of a rider who has left.** After `join a`, `trade a 40`, `advance 59`, `jam 1` and `advance 59`, locker 2 is unlatched for them and nothing is reported, 118 seconds after they walked away. Should rule 5 say that a fault restarts its minute?
5. **The van can take a swap's last spare locker.** In the default cabinet, `join a`, `swap a 40`, `restock 1` and `jam 7` fail the swap. The rider keeps their battery.
6. **Reports and riders have limits that a long run can meet.** After 250,000 reports, `reports 0` starts at 150,001, and only the numbers show the loss. After 100,000 joins, every `join` is `too_many_riders` until a restart, which forgets everything.
7. **Any caller can act as any rider,** and can move the clock or break things, so tests that share a server can spoil each other's swaps.
