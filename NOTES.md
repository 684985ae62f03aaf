# Notes

## Open questions about the spec
None.

## Rules that must always hold
1. **Capacity.** An outlet stays off if turning it on would leave either strip unable to carry the steady load alone.
2. **Protection.** Without a drill, a protected machine that has started never stops, whatever callers send. Even during a drill, nobody can switch off its last live cord.
3. **Sums.** Each breaker's reported milliamps equal the sum of its outlets.
4. **Switches.** A refused command changes nothing. When `on` or `off` gets `OK`, every outlet that it names is switched as asked, and no other switch has moved.
5. **Surges.** Two machines never start together or surge at once, even when power comes back.
6. **Needs.** A machine never starts unless all that it lists in `needs` are running.
7. **Starts.** While the load fits, a waiting or cycling machine that has power starts in the end, unless its surge would trip a breaker that can't cool, or would stop a protected machine, or one that it needs isn't running.
8. **Pauses.** Unless it's switched off, a cycled machine keeps its room, and draws nothing for its whole pause.
9. **Trips.** A breaker trips under sustained overload, and never within its rating.
10. **Warm breakers.** With no further command, a surge never trips a breaker that was warm when it began, unless a drill has overloaded a machine.
11. **Forecasts.** What `whatif` says is what happens if that feed is lost at that moment, with no further command. It never says `can_carry=yes` if the loss would stop a protected machine, or while one that's started or waiting gets its power only from that strip.
12. **Hold-ups.** A hold-up of the server loses no request, within the two limits below.

## Other rules
### Capacity
- Capacity is judged by the ratings, so a failed feed or a tripped breaker doesn't stop an outlet from being switched on.
- A feed never trips. Its limit only decides what may be switched on, and what `whatif` says.
- An empty outlet never waits, and is never the reason for a refusal, even while a drill leaves a strip short.
- `over_capacity` names the smaller feed (`a` if they're equal) if that's short, and otherwise the first breaker that is.

### Protection
- A protected machine that's still waiting has no live cord, so `off` and `stop` can switch it off.
- If an `off` would cut the last live cords of several protected machines, `last_live_cord` names the first in the rack file.
- "The end of the surge" is when it's due to end, even if a trip would stop the surging machine sooner.

### The line
- A machine that's switched off or cycled during its surge doesn't bring the next start forward.
- A breaker is warm while it has any heat, even if it reads `heat_percent=0`. Even a held machine holds up the line while a breaker that it would trip is warm.
- A machine keeps its place, and doesn't hold up the line, while no power reaches it. The same goes while it waits for a warm breaker that carries exactly its rating, and so can't cool.

### Needs
- `start` follows needs through machines that are already running, and switches on their spare cords too.
- `needed_by` only counts a machine's own list, and not what it needs through others.

### Requests and replies
- A machine's name is 1 to 64 letters, digits, dots, dashes or underscores.
- A command's first word may be in any case, but names are exact. A blank line gets no reply.
- A waiting machine's line has `would_stop` whatever else it's waiting for, and `needs` even if no power reaches it.
- A machine is stranded by the loss itself. One that would keep its power until a later trip has no `stranded` line, though that trip makes `can_carry` `no`.

### Hold-ups
- If the server is held up, however long, the rack's time still passes. A request that arrived meanwhile takes effect after that time, and its reply may take as long as making up the time does.
- A caller only gets `server_full` when the server has no room for another connection. That limit applies after a hold-up too, where callers that have given up count until the time is made up.
- A shutdown doesn't wait for missed time to be made up. A request that's still waiting for that isn't run or answered.
