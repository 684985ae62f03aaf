# Notes

## Open questions about the spec
None.

## Rules that must always hold
1. **Capacity.** An outlet stays off if turning it on would leave either strip unable to carry the steady load alone.
2. **Protection.** Without a drill, a protected machine that has started never stops, whatever callers send. Even during a drill, nobody can switch off its last live cord.
3. **Sums.** Each breaker's reported milliamps equal the sum of its outlets.
4. **Switches.** A refused command changes nothing. When `on` or `off` gets `OK`, every outlet that it names is switched as asked, and no other switch has moved.
5. **Surges.** Two machines never start together or surge at once, even when power comes back.
6. **Needs.** A machine never starts unless all that it lists in `needs` are running.
7. **Starts.** While the load fits, a waiting or cycling machine that has power starts in the end, unless its surge would trip a breaker that can't cool, or would stop a protected machine, or one that it needs isn't running.
8. **Pauses.** Unless it's switched off, a cycled machine keeps its room, and draws nothing for its whole pause.
9. **Trips.** A breaker trips under sustained overload, and never within its rating.
10. **Warm breakers.** With no further command, a surge never trips a breaker that was warm when it began, unless a drill has overloaded a machine.
11. **Forecasts.** What `whatif` says is what happens if that feed is lost at that moment, with no further command. It never says `can_carry=yes` if the loss would stop a protected machine, or while one that's started or waiting gets its power only from that strip.
12. **Hold-ups.** A hold-up of the server loses no request, within the two limits below.

## Other rules
### The rack file
- Currents go up to 1,000,000 mA, and times up to an hour. Surges, gaps and pauses are rounded up to ticks.
- A machine's name is 1 to 64 letters, digits, dots, dashes or underscores. No two machines share a name or an outlet.
- A machine may need up to 16 others. An unknown or repeated name there is a mistake, and so is a loop.

### Capacity
- Each feed has to cover every machine that's switched on, even one that's waiting or has no cord in its strip.
- Capacity is judged by the ratings, so a failed feed or a tripped breaker doesn't stop an outlet from being switched on.
- While a drill leaves a strip short, no machine's outlet is switched on and no machine starts.
- A feed never trips. Its limit only decides what may be switched on, and what `whatif` says.
- `over_capacity` names the smaller feed (`a` if they're equal) if that's short, and otherwise the first breaker that is.

### Switches
- `on`, `off` and `start` move all their switches at one moment, and are judged by the whole result. They leave the feed and any trip as they are.
- `on`, `off`, `start` and `stop` are accepted if they have no switch to move, so they're safe to repeat.
- An empty outlet is switched like any other, but it never waits, and is never the reason for a refusal.
- Once a machine has started, its second cord goes live at once. Two live cords share its draw equally, and `a` gives the odd milliamp.

### Protection
- A protected machine that has started can't be stopped or cycled, and gets `last_live_cord`. One that's still waiting has no live cord, so `off` and `stop` can switch it off.
- A step *would stop* a protected machine if, with no further command, that machine would lose its last live cord by the end of the surge, and wouldn't without the step. Its own surge counts, and so do trips that follow from other trips. The end of the surge is when it's due, even if a trip would cut it short.
- A start that would stop one is held, once any wait for a warm breaker is over. While a machine is surging, an `on`, `off` or `start` that would stop one gets `would_stop`, unless another refusal applies.
- This holds during drills too, but a drill itself is never refused for it. With no surge under way, `off` doesn't look ahead, so during an overload it can lead to a trip that stops a protected machine.
- A surge that stops no protected machine goes ahead, even if it trips a breaker.
- If a refusal could name several machines, it names the first in the rack file.

### Needs
- `off` takes no notice of needs, and a machine that has started runs on if one that it needs stops.
- `start` follows needs through machines that are already running, and switches on their spare cords too.
- `needed_by` only counts a machine's own list, and not what it needs through others. `last_live_cord` comes before it.

### Starts
- Machines that one command switches on join the back of the line in rack file order. Those that were already on keep their places.
- A machine goes to the back at once when it's cycled, or when a trip takes its last live cord while it's `starting`, even on the last tick of its surge. Any other machine that a trip or `fail` stops keeps its place.
- A machine keeps its place, and those behind it go ahead, while it's cycling or held, lacks one that it needs, or has no power.
- A machine that's switched off or cycled during its surge doesn't bring the next start forward.

### Pauses
- `cycle` gets `not_running` unless its machine has started. It moves no switch, and the machine's outlets read as a waiting machine's.
- A pause is 1 to 3,600,000 ms, and counts from the next tick. On the tick when it ends, the machine is `waiting`, and may start. Only switching off all its cords cancels it.

### Trips and warm breakers
- A breaker's heat changes with the square of its current, less the square of its rating. With no load it cools in 30 s. It's *warm* while it has any heat, even if it reads `heat_percent=0`.
- `reset` gets `too_hot` for a tripped breaker that has over half its heat, and does nothing to one that hasn't tripped.
- A start waits while, with no further command, a warm breaker would trip by the end of its surge, even by way of another trip. A trip of only cold breakers is no reason to wait.
- The whole line waits behind that machine, however long it takes, even if the machine would then be held. It doesn't if the machine is cycling or lacks one that it needs, or if the breaker carries exactly its rating and so can't cool.

### Forecasts
- `can_carry` is `yes` if the other feed is up and has room for `steady_ma`, all its breakers would hold, and no protected machine would stop or be stranded. A surge may still exceed the feed's limit.
- The trips include those that waiting machines would cause as they start. `waiting` counts the machines that would have power but haven't started, even if they're held, cycling or waiting for another. `steady_ma` and the `machine` lines leave them out.
- A protected machine is *stranded* if it's `waiting`, power reaches it now, and none would just after the loss. The reply ends with `stranded NAME cord=OUTLET` for each, in rack file order, with its cord in the lost strip. One that would keep its power until a later trip has no such line, though that trip makes `can_carry` `no`.

### Requests and replies
- A command's first word may be in any case, but names are exact. A blank line gets no reply.
- A command that changes a part replies with that part's status. One that names a machine gives its line, and `start` also lists all that it needs. Each reply shows one moment.
- An outlet is `off`, `waiting` for its turn to start, `on`, or `unpowered` if it's switched on but its feed is down or its breaker has tripped.
- A waiting machine's line has `needs=NAME` for the first in its list that isn't `running`, even if no power reaches it. While no machine is surging, the line ends with `would_stop=NAME` if its start would now stop a protected machine, whatever else it's waiting for.
- The other errors are `no_such_outlet`, `no_such_breaker`, `no_such_machine`, `drills_disabled` and `usage`. The server closes the connection after `unknown_command`, `line_too_long` (over 256 bytes) and `server_full`.

### Hold-ups
- If the server is held up, however long, the rack's time still passes. A request that arrived meanwhile takes effect after that time, and its reply may take as long as making up the time does.
- A caller only gets `server_full` when the server has no room for another connection. That limit applies after a hold-up too, where callers that have given up count until the time is made up.
- A shutdown doesn't wait for missed time to be made up. A request that's still waiting for that isn't run or answered.
