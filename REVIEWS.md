# Reviews

## 2027-01-07, at 4f580ae: no bug found

### What was tried
All of it was against the built server.
- **The rules.** 420,000 random requests, in 1,200 cabinets of 2 to 8 lockers, mixed swaps, trades, restocks, faults and time. Every reply, and `lockers` and `reports` after each, matched a separate model. That was written after reading the code, so it could share a misreading.
- **Odd text.** Numbers around 2^56 and 2^63, signs, leading zeros, CRLF, blank lines, bad UTF-8, names of 64 and 65 letters, lines of 256 and 257 bytes, a line cut short, HTTP, a bad line among thousands of good ones, and bad flags.
- **Several callers.** 60 riders swapped and traded at once while a van came, and each battery ended in one place. A caller who never read held nobody up. The limits of 30 seconds, a minute and ten minutes each closed their connection.
- **The real clock.** A minute of refused requests lost no time and no report. Nor did pausing the server for 10 to 65 seconds.
- **The largest sizes.** 100 lockers, 100,000 riders with the longest names, and 250,000 reports took 9 seconds and 52 MB. `advance 86400` took 50 ms.

**Seen once, and not counted as a bug.** After `join a`, `swap a 10` and a pause of 65 seconds (SIGSTOP), the next requests on that connection got no reply, and it closed. Nothing was logged, and the cabinet's state wasn't checked in that run. It didn't recur in 282 more pauses, 135 of them with just those steps. The cause is unknown.

### For the owner to decide
Each follows from NOTES.md or README.md, and could still hurt a user.
1. **Riders who never come back can put the cabinet out of service.** With `--lockers 2 --batteries 2`, riders a and b each `trade`, `open` and `remove`, and leave. A day later both lockers are `awaiting`, `repair` doesn't free them, `restock 100` gives `ok count=0`, and any other rider gets `no_replacement`. Likewise, two deposits left in the default cabinet turn every other rider's `swap` into `no_empty_locker`. Only acting as the missing rider, or a restart, ends it. Should an operator be able to write off a debt or a hold? This bears on the open question in NOTES.md.
2. **A rider can be left with no battery.** With `--lockers 2 --batteries 1`, send `join a`, `set B2 damage wet`, `swap a 1`, `open a 2`, `insert a 2`, `jam 1` and `close a 2`. The reply is `ok step=none quarantined=2`, and `cancel` gives nothing back. Should a replacement be reserved when the swap starts?
3. **A rider who's sent to take their battery back can't ask for a replacement instead.** At step `take_back`, `swap` is `in_progress` even once a fit battery is there, and `cancel` only restarts the minute. They have to take their battery out and begin again, or else abandon the visit, which is reported. Should `swap` be accepted at that step?
4. **A fault stretches the minute of a rider who has left.** After `join a`, `trade a 40`, `advance 59`, `jam 1` and `advance 59`, locker 2 is unlatched for them and nothing is reported, 118 seconds after they walked away. Should rule 5 say that a fault restarts its minute?
5. **The van can take a swap's last spare locker.** In the default cabinet, `join a`, `swap a 40`, `restock 1` and `jam 7` fail the swap. The rider keeps their battery.
6. **Reports and riders have limits that a long run can meet.** After 250,000 reports, `reports 0` starts at 150,001, and only the numbers show the loss. After 100,000 joins, every `join` is `too_many_riders` until a restart, which forgets everything.
7. **Any caller can act as any rider,** and can move the clock or break things, so tests that share a server can spoil each other's swaps.

## 2027-01-07, at c193f11: one bug, under a small memory limit

### Bug: near its memory limit, a rider who walks away ends the whole server
**Input.** Start `STET_MEMORY=64M tmp/main --listen 127.0.0.1:7000`, on the real clock. That stands in for a container of 64 MB.
1. Join 100,000 riders, named `r0` to `r99999` and padded with `x` to 64 letters.
2. For each in turn, send `swap NAME 1`, `open NAME 7` and `close NAME 7`, which makes one report. At about the 80,100th rider, the `close` panics, and the connection is reset with no reply.
3. Reconnect, and `status` shows that rider at the open door. Wait a minute.

**The right answer.** The door latches and the visit is reported (rule 5). NOTES.md promises room for this many riders and reports, and nothing says how much memory that takes. If there's too little, the server should refuse something and say so, and keep the riders and batteries that it has.

**What it did.** When the minute ran out, the process exited with 101 and `Panic … "the shared state can't grow, because the process is near its memory limit"`. Every rider, hold, debt and report was lost.
- No request has to fail first. With `--lockers 100 --batteries 1` and locker 2 in step 2, stop after 80,087 reports, and have 99 riders `swap` and leave. Every reply is `ok`, and the server exits 60 seconds later.
- With `--manual-clock` it stays up, but `advance 60` resets the connection, and the time stays at 0.
- At 32M, with the names unpadded, it exits the same way after 1,025 reports.

**How far it reaches.** It needs a small limit and a long run. The largest sizes fitted in 80M and 128M, and in 64M with names of 36 letters.

### What else was tried
All of it was against the built server, where the first review didn't look, and none of it found a bug.
- **Connections.** 5,000 at once, 10,000 resets with replies unread, a byte at a time, half-closing, hanging up straight after sending, and a megabyte after a bad line. When full, it gave `server_full`, changed nothing and recovered. At 128M, 1,500 callers who never read didn't stop it or lose a report.
- **Long work.** A batch of 1,000 `advance 86400`, with 100 lockers, got every reply, and another caller waited 10 ms. Three million requests left memory flat, and paging then gave the latest 100,000 reports with no gap.
- **Stopping.** SIGTERM, SIGINT and SIGKILL while busy, a restart on the same port, a second copy there, IPv6 and port 0.
- **Batteries.** All 10,100 pairs of `health` and `charge`, each against the longest trip that fits and one km more. One battery was ridden until it wore out, at 98,751 km.
- **Time, with no model.** In 300 random runs, one long `advance` gave the same replies as many short ones with looks and refusals between them.
- **Text.** README.md's two examples, names such as `ok`, `B1` and `ayşe`, and replies sent back as requests.
- **The first review's unexplained closure** didn't recur, and its cause is still unknown. There were 426 more pauses of over a minute, 26 of them placed at chosen system calls. The only connections that closed had sent half a line before the pause and the rest after it, which the 30-second rule allows.

### For the owner to decide
These are besides the first review's seven.
1. **One restock can end swaps until a restart.** In the default cabinet, after `restock 100`, every `swap` is `no_empty_locker`, even after trades and a day's wait. The ticket allows filling the last locker, but no request empties one again. Should the van be able to take batteries away?
2. **Worn batteries can clog the cabinet, unreported.** With `--lockers 2 --batteries 2`, two riders trade in batteries at `health=50`. A day later both show `state=stock` and `charge=100`, `trade a 40` is `no_replacement`, and `restock 2` gives `ok count=0`. Should a worn battery be reported, or replaced?
3. **A flat battery is sent to a broken charger while a working one is free.** With `--lockers 3 --batteries 1`, send `break_charger 2`, `join a` and `ride a 80`, and finish `swap a 40`. The battery goes in locker 2. A day later it's at `charge=0`, locker 3 is empty, and nothing is reported. Should a deposit prefer a working charger?
4. **Mending a latch also ends a quarantine.** After `join a`, `set B1 temp 90`, `jam 1` and `repair 1`, the next `trade a 40` offers B1, at 25 °C. The last report still says that it's quarantined. Should the latch and the battery be repaired separately?
5. **A quarantine report doesn't say who returned the battery.** Once that rider has a replacement, no reply links them to it. Should it name them?
6. **A caller who polls `reports` can miss a restart.** Numbers start again at 1, and `reports 500` gives `ok count=0` until the new cabinet passes 500. Should a number that hasn't been reached be refused?
7. **Any wear counts as a whole 1% for warming.** On a new battery, `ride a 49` ends at 44 °C, but `ride a 1` and `ride a 48` end at 45 °C, which is hot. That agrees with the `health=99` that's shown, and not with 1% in 1,000 km.

## 2027-01-07: the owner's answers
The bug under a small memory limit is fixed, and so are the first review's point 3 and the second's points 3 and 6. The other points stay as they are, and NOTES.md has their rules.
