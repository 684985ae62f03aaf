# Reviews

## 2027-01-07, at aedd773
**No bug found.** The gaps below are for the owner to decide, and the first matters most.

### What was tried
On the built server:
- The ticket's eight cases, and machines named like a strip, an outlet, a number or `OK`.
- 18 odd rack files (cut short, doubled, misspelled or repeated keys, numbers out of range) and 25 odd requests (CRLF, no newline, bad UTF-8, huge numbers, 256 and 257 bytes).
- 16 callers switching strips, breakers and outlets at once, about 96,000 times. The protected machine ran throughout, and every breaker's sum was right.
- The largest rack, with up to 3,000 requests sent at once. With 1,536 machines held, the slowest request took 32 ms, and making up for 20 s of suspension took 2 s.

With an uncommitted caller that runs the ticks itself: 6,000 random racks, each given random commands, then `whatif` and `fail` on the same tick, and watched for 70 s. Every trip and stop came as forecast, including in 490 runs that had a later trip and machines waiting.

### For the owner to decide
Each was seen with 16000 mA feeds and 10000 mA breakers, unless it says otherwise.

1. **An all-clear can go stale with no command and no warning.** big has cords a1.1 and b1.1, and a 2 s surge. p is protected, and has only a1.2. Send `start big` and `start p`, and 0.3 s later `whatif a`. It says `can_carry=yes` and `waiting=0`, and doesn't mention p, which is in line. Send `fail a` 3 s later: p has started by then, and stops. The answer was right for a loss at that moment, so this isn't counted as a bug. But rule 11 in NOTES.md has no such limit. Should `whatif` warn of a protected machine that's waiting on that feed alone, or should the rule say "at that moment"?
2. **During an overload, an accepted `off` can stop a protected machine.** p is protected, and draws 6000 mA on a1.1 and b1.1. After `overload p 14000`, `off a` gets `OK`, and p stops 10 s later, as `whatif a` foresees. `off` only looks ahead during a surge.
3. **A protected machine can be switched off during an outage.** With its only cord in strip a, `fail a` leaves it `waiting`. Then `off a` or `stop` gets `OK`, and it stays off after `restore a`.
4. **What a protected machine needs isn't protected.** db is protected and needs disks, whose only cord is a1.1. `stop disks` gets `needed_by`, but `whatif a` says `can_carry=yes`, and `off a` stops disks.
5. **`off` in mid-surge can stop unprotected machines that have a cord in each strip.** x and y both do, under a1 and b1, and x surges at 40000 mA for 3 s. `off a` in that surge gets `OK`, and 2 s later both have stopped. `whatif a` foresees it, but the reply to `off` gives no sign.
6. **`can_carry=yes` ignores a surge above the feed's limit.** With 40000 mA breakers and a 30000 mA surge of 60 s, `whatif a` says yes. After `fail a`, strip b reads `ma=30000` beside `capacity_ma=16000`.
7. **`off a` can never be used once a protected machine with its only cord in strip a has started.** It gets `last_live_cord`. This is the open question in NOTES.md.

Earlier tickets settled these two, which still happen:
- One warm breaker holds up the whole line. With 9900 mA running under a1 and a 30000 mA surge waiting there, a1 cooled from 79% to 75% in a minute. All that time, a protected machine on strip b waited too.
- A start can trip a breaker, stopping the unprotected machines under it and leaving a protected one with a single cord.

## 2027-01-07, at 2169d2b
**Two bugs found.** Neither needs a drill, and neither stops a protected machine. This review looked where the one above didn't.

### Bugs
**1. A start doesn't wait for a warm breaker that its surge trips by way of another trip.**

Each strip has a 16000 mA feed and one breaker. a1 is rated 3000 mA, and b1 10000 mA. The gap is the default, and nothing is protected.

| Machine | `steady_ma` | `surge_ma` | `surge_ms` | Cords |
|-|-|-|-|-|
| x | 1000 | 20000 | 9000 | b1.1 |
| y | 2000 | 24000 | 3000 | a1.2, b1.2 |

- **Input.** Send `start x` and `start y`, and 14 s later `status` and `machines`.
- **Right answer.** y is still waiting, and x is running. README.md says "A start also waits while its surge would trip a breaker that's still warm", and x's surge leaves b1 at 89%. Waiting is enough: if `start y` is sent 15 s after `start x`, with b1 at 70%, only a1 trips and both machines run.
- **What it did.** y started as soon as the gap was over. Its surge tripped a1, moved wholly onto b1, and tripped that too. Both machines stopped.

It also happens with both breakers rated 10000 mA. Give x a `surge_ms` of 7000 and y one of 11000, and first start a machine on a1.1 that draws 8000 mA with no surge. Both breakers trip, though b1 only reaches about 40% if y starts once it's cold.

An earlier ticket said that "the wait for a warm breaker is unchanged", but didn't mention this case. If the owner wants it as it is, README.md's rule needs the exception.

**2. After a long hold-up on a large rack, a request that arrived meanwhile is dropped.**

Each strip has a 1,000,000 mA feed and 16 breakers of 30000 mA with 64 outlets each, and the gap is 0. Every outlet has its own protected machine, with `steady_ma` 100, `surge_ma` 60000 and `surge_ms` 3600000, so all are held.

- **Input.** Send `on a` and `on b`. Suspend the server with SIGSTOP for 300 s. Then open a new connection, send `off a1.1`, and resume the server with SIGCONT.
- **Right answer.** `OK`, with a1.1 off. NOTES.md says "A request that arrived meanwhile takes effect after that time."
- **What it did.** It gave no reply, and reset the connection after 30 s. a1.1 was still switched on. The log had `task stopped: it used its 10000 ms of processor time without waiting or yielding`. The server answered later callers.

With 256 two-cord machines running and 1,536 held, 150 s was enough, and after 55 s the reply took 8 s. A rack of one machine, and one of 2,048 with none held, both answered rightly after 300 s. So this is rare, and the times depend on the computer.

### What else was tried
All on the built server:
- 22 more rack files, including a byte order mark, UTF-16, nulls, fractions, control characters, a link, a pipe, a loop of 2,048 needs and a 2,049th machine.
- Callers that never read (100 at once), hang up in mid-reply, close only their sending side, type slowly, send HTTP or send a reply back, and 900 connections at once.
- A full rack with every pair of breakers shared, 64-letter names, and 1,536 held machines with 16 needs each. No request timed alone took over 61 ms, and 5,768 on one connection left the server at 8 MB.
- A machine with no steady load behind a breaker that can't cool. Others went ahead, and it started once the load had dropped.

### For the owner to decide
These follow the seven above. Each was seen with 16000 mA feeds and 10000 mA breakers.

8. **`reset` can't bring up a protected machine that's in line behind one that trips its breaker.** big (a1.1) surges at 40000 mA for 3 s, and p (a1.2) is protected. After `on a1`, big trips a1 before p starts. After each `reset a1`, both wait for a1 to cool, and big trips it again. No line says why. p only started after `stop big` and another `reset`.
9. **A machine that's stopped in mid-surge holds up the whole rack for the rest of that surge.** x has a 60 s surge. Send `start x`, and a second later `stop x` and `start p`. p is protected and on the other strip, and was still `waiting` 30 s later with nothing drawing current and no reason on its line. NOTES.md has this rule, but a surge can be listed for an hour.
10. **`on` in mid-surge takes no notice of a warm breaker.** Take x from bug 1, and give y a 40000 mA surge of 1900 ms, which a cold a1 can stand alone. Send `start x` and `on a1.2`, and 9.8 s later `on b1.2`. It gets `OK`, b1 trips, and x stops. This is gap 5, but for `on`, which a script would expect to be harmless.
