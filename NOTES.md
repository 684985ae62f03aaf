# Notes

## Open questions about the spec
None.

## Rules that must always hold
1. An outlet stays off if turning it on would leave either strip unable to carry the steady load alone.
2. Nobody can switch off a protected machine's last live cord.
3. Each breaker's reported milliamps equal the sum of its outlets.
4. Two machines never start together or surge at once, even when power comes back.
5. A breaker trips under sustained overload, and never within its rating.
6. What the strips say that losing a feed would do is what happens if it's lost at that moment.
7. A refused command changes nothing.
8. `on` and `off` move no switch outside the outlet, breaker or strip that they name. When the reply is `OK`, every outlet in it is switched as asked.
9. While the load fits, a waiting or cycling machine that has power starts in the end, unless its surge would trip a breaker that can't cool, or would stop a protected machine, or one that it needs isn't running.
10. Without a drill, a protected machine that has started never stops, whatever callers send.
11. When `whatif` says `can_carry=yes`, losing that feed at that moment, with no further command, stops no protected machine.
12. A machine never starts unless all that it lists in `needs` are running.
13. Unless it's switched off, a cycled machine keeps its room, and draws nothing for its whole pause.
14. `whatif` never says `can_carry=yes` while a protected machine, started or waiting, gets its power only from the strip that would be lost.
15. With no further command, a surge never trips a breaker that was warm when it began, unless a drill has overloaded a machine.
16. A hold-up of the server loses no request.

## Other rules
- If the server is held up, however long, the rack's time still passes. A request that arrived meanwhile takes effect after that time, and its reply may take as long as making up the time does.
- A caller only gets `server_full` when the server has no room for another connection. That limit applies after a hold-up too, where callers that have given up count until the time is made up.
- A shutdown doesn't wait for missed time to be made up. A request that's still waiting for that isn't run or answered.
- Capacity is judged by the ratings, so a failed feed or a tripped breaker doesn't stop an outlet from being switched on.
- A protected machine that's still waiting has no live cord, so `off` and `stop` can switch it off.
- "The end of the surge" is when it's due to end, even if a trip would stop the surging machine sooner. That only matters while a machine is overloaded.
- A breaker is warm while it has any heat, even if it reads `heat_percent=0`.
- A held machine's surge would trip its breaker, so if a later start warms that breaker, the machine holds up the line until it has cooled.
- A waiting machine's line has `would_stop` whatever else it's waiting for, such as its turn, a warm breaker, room or a machine that it needs.
- A waiting machine's line has `needs` even if no power reaches it.
- `start` follows needs through machines that are already running, and switches on their spare cords too.
- `needed_by` only counts a machine's own list, and not what it needs through others.
- A machine is stranded by the loss itself. One that would keep its power until a later trip has no `stranded` line, though that trip makes `can_carry` `no`.
- A feed never trips. Its limit only decides what may be switched on, and what `whatif` says.
- An empty outlet never waits, and is never the reason for a refusal. So an `on` that only has empty outlets left to switch is accepted even while a drill leaves a strip short.
- `on` and `off` of a breaker or a strip are judged by their whole result. In mid-surge, one may be accepted where one of its outlets alone would be refused.
- `off a` is always refused once a protected machine whose only cord is in strip a has started.
- If an `off` would cut the last live cords of several protected machines, `last_live_cord` names the first in the rack file.
- A machine that's switched off or cycled during its surge doesn't bring the next start forward.
- A machine that no power reaches doesn't hold up the line, and keeps its place in it.
- Nor does one that waits for a warm breaker which carries exactly its rating, and so never cools. It starts once that breaker's load has dropped. Only a machine with no steady load can be in that spot.
- `over_capacity` names the smaller feed (`a` if they're equal) if that's short, and otherwise the first breaker that is.
- A machine's name is 1 to 64 letters, digits, dots, dashes or underscores.
- A command's first word may be in any case, but names are exact. A blank line gets no reply.
