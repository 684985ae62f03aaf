# Reviews

## 2027-01-07, at aedd773
**No bug found.** The gaps below are for the owner to decide, and the first matters most.

### What was tried
On the built server:
- The ticket's eight cases, and machines named like a strip, an outlet, a number or `OK`.
- 18 odd rack files (cut short, doubled, misspelled or repeated keys, numbers out of range) and 25 odd requests (CRLF, no newline, bad UTF-8, huge numbers, 256 and 257 bytes).
- 16 callers switching strips, breakers and outlets at once, about 96,000 times. The protected machine ran throughout, and every breaker's sum was right.
- The largest rack, with up to 3,000 requests sent at once. With 1,536 machines held, the slowest request took 32 ms, and making up for 20 s of suspension took 2 s.

With an uncommitted caller that runs the ticks itself: 6,000 random racks, each given random commands, then `whatif` and `fail` on the same tick, and watched for 70 s. Every trip and stop came as forecast, including in 490 runs that had a later trip and machines waiting.

### For the owner to decide
Each was seen with 16000 mA feeds and 10000 mA breakers, unless it says otherwise.

1. **An all-clear can go stale with no command and no warning.** big has cords a1.1 and b1.1, and a 2 s surge. p is protected, and has only a1.2. Send `start big` and `start p`, and 0.3 s later `whatif a`. It says `can_carry=yes` and `waiting=0`, and doesn't mention p, which is in line. Send `fail a` 3 s later: p has started by then, and stops. The answer was right for a loss at that moment, so this isn't counted as a bug. But rule 11 in NOTES.md has no such limit. Should `whatif` warn of a protected machine that's waiting on that feed alone, or should the rule say "at that moment"?
2. **During an overload, an accepted `off` can stop a protected machine.** p is protected, and draws 6000 mA on a1.1 and b1.1. After `overload p 14000`, `off a` gets `OK`, and p stops 10 s later, as `whatif a` foresees. `off` only looks ahead during a surge.
3. **A protected machine can be switched off during an outage.** With its only cord in strip a, `fail a` leaves it `waiting`. Then `off a` or `stop` gets `OK`, and it stays off after `restore a`.
4. **What a protected machine needs isn't protected.** db is protected and needs disks, whose only cord is a1.1. `stop disks` gets `needed_by`, but `whatif a` says `can_carry=yes`, and `off a` stops disks.
5. **`off` in mid-surge can stop unprotected machines that have a cord in each strip.** x and y both do, under a1 and b1, and x surges at 40000 mA for 3 s. `off a` in that surge gets `OK`, and 2 s later both have stopped. `whatif a` foresees it, but the reply to `off` gives no sign.
6. **`can_carry=yes` ignores a surge above the feed's limit.** With 40000 mA breakers and a 30000 mA surge of 60 s, `whatif a` says yes. After `fail a`, strip b reads `ma=30000` beside `capacity_ma=16000`.
7. **`off a` can never be used once a protected machine with its only cord in strip a has started.** It gets `last_live_cord`. This is the open question in NOTES.md.

Earlier tickets settled these two, which still happen:
- One warm breaker holds up the whole line. With 9900 mA running under a1 and a 30000 mA surge waiting there, a1 cooled from 79% to 75% in a minute. All that time, a protected machine on strip b waited too.
- A start can trip a breaker, stopping the unprotected machines under it and leaving a protected one with a single cord.
