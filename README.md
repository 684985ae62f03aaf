# Switched rack power strips

A TCP server that plays a rack's two power strips, for trying out scripts that power servers on and off. It spaces out the machines' starts, heats and trips its breakers, and says what losing either feed would do.

    stet build
    tmp/main --rack rack.json --listen 127.0.0.1:9000 --drills

Every outlet starts off, and nothing is saved. There's no sign-in, so listen only where you trust the callers. Leave out `--drills` if they mustn't stage faults.

Here is a session with the sample rack.json, as typed into `nc 127.0.0.1 9000` with a few seconds between commands:

    > on a1.1
    outlet a1.1 state=waiting ma=0 machine=db
    OK
    > off a1.1
    ERR last_live_cord machine=db
    > on b1.1
    outlet b1.1 state=on ma=2000 machine=db
    OK
    > on a1.2
    outlet a1.2 state=waiting ma=0 machine=web
    OK
    > on a2.2
    outlet a2.2 state=waiting ma=0 machine=console
    OK
    > on b2.2
    ERR over_capacity strip=a load_ma=16500 limit_ma=16000
    > status a1
    breaker a1 state=on ma=4500 alone_ma=6500 rating_ma=10000 heat_percent=0
    outlet a1.1 state=on ma=2000 machine=db
    outlet a1.2 state=on ma=2500 machine=web
    outlet a1.3 state=off ma=0
    OK
    > whatif a
    strip b can_carry=yes steady_ma=4000 capacity_ma=16000 waiting=0
    breaker b1 steady_ma=4000 rating_ma=10000 trips_in_ms=never
    breaker b2 steady_ma=0 rating_ma=10000 trips_in_ms=never
    machine web stops_in_ms=0 protected=no
    machine console stops_in_ms=0 protected=no
    OK

## The rack file
The strips are `a` and `b`. `a2` is the second breaker of `a`, and `a2.3` is the third outlet under it. Currents are in milliamps, up to 1,000,000, and times are in milliseconds, up to an hour. A mistake in the file stops the server with exit code 2.

| Field | Meaning |
|-|-|
| `a`, `b` | Each has `feed_ma`, the most that its feed may carry, and 1 to 16 `breakers`. A breaker has a `rating_ma` and 1 to 64 `outlets`. |
| `machines` | Each has a `name` and `cords`, which are one outlet or one in each strip. It draws `surge_ma` in all for its first `surge_ms`, and then `steady_ma`. It may be `protected`, and may list up to 16 other machines' names as its `needs`. An unknown or repeated name there is a mistake, and so is a loop. |
| `start_gap_ms` | The gap between the end of one surge and the next start. It's 500 by default. |

## The protocol
A request is one line. A reply is some lines of the form `kind name key=value …` and then `OK`, or else one line that begins with `ERR`. A command that changes a part replies with that part's status.

| Request | What it does |
|-|-|
| `on STRIP\|BREAKER\|OUTLET`, `off STRIP\|BREAKER\|OUTLET` | Switches an outlet, or every outlet under a breaker or in a strip. It's safe to repeat. `on` doesn't wait for machines to start, so poll for that. |
| `start MACHINE` | Switches on every cord of that machine and of all that it needs, directly or not, and lists them all as `machines` does. Those that were off join the line in rack file order. The result is judged as a whole, as for `on`, so either all are switched on or none is. With no switch to move, it's always accepted. |
| `stop MACHINE` | Switches off that machine's cords, and no others, and gives its line. It's safe to repeat. |
| `cycle MACHINE [MS]` | Stops that machine for a pause of 1 to 3,600,000 ms, 5000 by default, and gives its line. One that's neither `starting` nor `running` gets `not_running`. |
| `status [STRIP\|BREAKER\|OUTLET]` | Lists a part and all that's under it, at one moment. `ma` is the current now, and `alone_ma` is the steady load that it has to have room for. |
| `machines` | Lists each machine as `off`, `cycling`, `waiting`, `starting` or `running`, with its current and its cords. A waiting machine's line then has `needs=NAME` for the first in its list that isn't `running`. While no machine is surging, it ends with `would_stop=NAME` if its start would now stop a protected machine. So does the reply to `overload`. |
| `whatif STRIP` | Says what losing that strip's feed at that moment would do: the other strip's load, when its breakers would trip, and which machines would stop. `can_carry` is `yes` if its feed is up and has room, all its breakers would hold, and no protected machine would stop or be stranded. The trips include those that waiting machines would cause as they start. `waiting` counts those machines, including those that are held, cycling or waiting for another, and `steady_ma` and the `machine` lines leave them out. A protected machine is *stranded* if it's `waiting`, power reaches it now, and none would after the loss. The reply ends with a line `stranded NAME cord=OUTLET` for each, in rack file order, with its cord in the lost strip. |
| `reset BREAKER` | Closes a tripped breaker, once it has lost half its heat. That takes 15 s. |
| `fail STRIP`, `restore STRIP` | A drill that cuts a feed, or brings it back. |
| `overload MACHINE MILLIAMPS` | A drill that makes a machine draw that much more than it's listed for. 0 ends it. |
| `quit` | Closes the connection. So does a minute of silence. |

An outlet is `off`, `waiting` for its turn to start, `on`, or `unpowered` if it's switched on but its feed is down or its breaker has tripped.

The errors are `over_capacity`, `last_live_cord`, `needed_by`, `not_running`, `would_stop`, `too_hot`, `no_such_outlet`, `no_such_breaker`, `no_such_machine`, `drills_disabled` and `usage`. The server closes the connection after `unknown_command`, `line_too_long` (over 256 bytes) and `server_full`.

## How the strips behave
- **Capacity.** An outlet is only switched on if each feed could then carry the whole rack, and each breaker the full draw of its own machines. Each feed has to cover even the machines that have no cord in its strip, and machines that are waiting count too. While a drill leaves a strip short, no machine's outlet is switched on and no machine starts.
- **Whole breakers and strips.** `on` and `off` switch all the outlets at one moment, including empty ones, and leave the feed and any trip as they are. Machines that were off join the line in rack file order, and the rest keep their places. The result is judged as a whole, by the same rules as for one outlet, so the reply may be `over_capacity`, `last_live_cord` or `would_stop`. Then no switch has moved, so check for `OK` before you work on a feed.
- **Current.** Two live cords share a machine's draw equally, and `a` gives the odd milliamp.
- **Starts.** Machines start one at a time across both strips, in the order they were switched on. A start also waits while, with no further command, a breaker that's still warm would trip by the end of its surge. Trips that follow from other trips count, but a trip of only cold breakers is no reason to wait. The rest wait behind it while that breaker cools, however long that takes. A running machine's second cord goes live at once.
- **Needs.** A machine only starts while all in its list are `running`, so past their surges, even after `on` or an outage. Until then it keeps its place and those behind it go ahead, however warm its breaker is. Once it has started, it runs on if one that it needs stops.
- **Stopping by name.** If a machine is `starting` or `running`, `stop` and `cycle` get `ERR last_live_cord machine=NAME` if it's protected. Otherwise they get `ERR needed_by machine=NAME` if a `starting` or `running` machine lists it, and NAME is the first of those in the rack file. `off` takes no notice of needs.
- **Cycles.** No switch moves, so a cycling machine keeps its room, and its outlets read as a waiting machine's. It goes to the back of the line at once, and is passed over during its pause, which counts from the next tick. On the tick when that ends, it's `waiting`, and may start. Only switching off all its cords cancels the pause.
- **Protection.** Short of a drill, no caller can shut a protected machine down. A start, an `on` or an `off` *would stop* one if, with no further command, it would lose its last live cord by the end of the surge, and wouldn't without that step. Trips that follow from other trips count, and so does its own surge.
  - A start that would stop one is held, once any wait for a warm breaker is over. The machine stays `waiting` and keeps its place, and those behind it go ahead. It starts in its turn once that's safe.
  - While a machine is surging, an `on`, `off` or `start` that would stop one gets `ERR would_stop machine=NAME`, unless another refusal applies. NAME is the first such machine in the rack file.
  - This holds during drills too, but a drill itself is never refused for it. A surge that stops no protected machine goes ahead, even if it trips a breaker.
- **Breakers.** Heat changes with the square of the current, less the square of the rating. From cold, a breaker trips after 143 s at 1.1 times its rating, 24 s at 1.5 times and 10 s at twice. With no load it cools in 30 s.
- **Outages.** Outlets stay switched on when they lose power. When it's back, their machines restart one at a time. A machine goes to the back of the line if it's `starting` when a trip takes its last live cord, even on the last tick of its surge. Other machines that the trip stops keep their places, and so does one that `fail` stops.
- **Time** moves in ticks of 100 ms. Surges, gaps and pauses are rounded up to those.

## What's proved
These hold for every rack, and any order of commands and ticks. A machine *has started* while it's `starting` or `running`. The load *fits* while it's within the limits under "Capacity" above.
- **Wiring.** Each cord is in a real outlet of its own strip, and no two machines share an outlet or a name. Each machine that's needed is in the rack. Nothing that the rack file says changes once it has been read.
- **Switches.** Only `on`, `off`, `start` and `stop` move a switch. When they're accepted:
  - `on` and `off` leave every outlet that they name switched as asked. Every other outlet keeps its switch and its power, and no feed or breaker changes. A machine with no switch to move is just as it was.
  - `start` leaves every cord on, for its machine and all that it needs, directly or not. It changes no other machine, provided that the needs have no loop. Refusing a file with a loop is only tested.
  - `stop` leaves its machine's cords off, and changes no other machine.
- **Capacity.** The load always fits, unless the `overload` drill has raised it, and no machine starts while it doesn't. While it fits and no machine is surging, no breaker trips, even with a feed down.
  - This is about the ratings alone. Losing a feed still stops any machine with no live cord in the other strip, so ask `whatif` first.
  - An `on` or `start` that would move a machine's switch is accepted exactly when its whole result fits, and wouldn't make the surge under way stop a protected machine. Any other is accepted if what it names is in the rack.
- **Protection.** If no drill has been run, a protected machine that has started never stops, whatever commands come and whenever they do.
  - An `off` of something in the rack is refused exactly when it would cut a protected machine's last live cord, or make the surge under way stop one.
  - Even during drills, one only stops when a lost feed or a trip takes its last live cord. But during an overload, an accepted `off` can lead to such a trip.
- **Sums.** A breaker's reading equals the sum of its outlets' readings, and is the current that heats it. It lists each of its outlets once, in order, and each reads as it does when it's asked for alone. A machine's cords add up to what it draws.
- **Surges.** No two machines surge at once or start on the same tick, and each start waits out the last one's surge and the gap, counted in ticks.
- **Warm breakers.** If no command comes after a machine starts, every breaker that had any heat then, and hadn't tripped, is still closed when the surge is due to end.
- **Needs.** A machine never starts unless all in its list are running and past their surges. `stop` is refused exactly when its machine has started, and is protected or listed by one that has started. `cycle` is refused in just those cases, and when its machine hasn't started.
- **Pauses.** `cycle` moves no switch and changes no other machine. Unless all its cords are switched off, the machine stays switched on and draws nothing for the whole pause, counted in ticks from the next one, whatever commands and outages come.
- **Starts.** If the load fits and no more commands come, every waiting or cycling machine that has power starts in the end. It may not if a trip takes its power first, if one that it needs isn't running, or if its start would stop a protected machine even once the breakers have cooled. The proof doesn't say how soon, and leaves out machines with no steady load.
- **Places in line.** A machine that a trip stops in its surge goes to the back of the line. Apart from that, only `on`, `start` and `cycle` change the order. That machines start in that order is only tested.
- **Trips.** A breaker never trips within its rating. Above it, it gets hotter on every tick until it does. `reset` closes just the breaker that it's given, unless that's too hot, and no other command closes one.
- **Drills.** `fail` and `restore` set their own strip's feed and leave the other alone. `overload` sets its own machine's extra draw, and changes no other machine.
- **Forecasts.** These are about a feed that fails on the same tick as `whatif`, with no other command in between or afterwards. A later loss may do something else, since machines start and breakers warm meanwhile.
  - `can_carry` is never `yes` while a protected machine, started or waiting, gets its power only from that strip. The stranded machines are exactly those of them that haven't started, in rack file order.
  - After `can_carry=yes`, no protected machine stops, then or later, even with machines waiting or overloaded.
  - With `waiting=0`, the other strip's breakers trip and the machines stop on the very ticks that it said, and no others ever do.
  - `steady_ma` is the steady draw of the machines that still have power just after the loss. `can_carry` is `yes` exactly when the other feed is up and has room for that, none of its breakers is forecast to trip, and no protected machine is listed as stopping or stranded. A surge may still exceed the feed's limit.
- **Commands.** One that's refused changes nothing. Only commands and ticks change the rack, and a tick never crashes the server. A connection runs no drill unless drills are allowed.

The proofs begin at a parsed command and end at the readings and forecasts, before those are written as text. They take it that Stet's `shared_state` runs one change at a time.

## What's only tested
- The text of every reply, and parsing requests. Racks with random wiring run random commands, and each reply is compared in full with a plain model's. That also covers a strip's line, `alone_ma`, `machines`, and the reason and numbers in a refusal.
- The order of starts, including where `on`, `start` and `cycle` put a machine in line, that a start waits no longer for a warm breaker than it has to, that the line waits behind it, what a machine draws, and how much heat trips a breaker or blocks a reset. The same model covers those.
- Which machine `would_stop`, `needs`, `needed_by` or `last_live_cord` names, and which lines have the first two. The same model covers those, by playing each surge out a tick at a time.
- That resetting one breaker often enough brings up the protected machines under it, if they have no surge or needs.
- That a machine with no steady load starts, unless its breaker can't cool.
- The trips and stops that `whatif` foresees while machines are waiting or cycling. On random racks the feed is then failed, and each has to come on the very tick, with no others.
- That the rack has the numbers, cords, protection and needs that its file gives, that a good file is accepted, and that a loop or another bad list of needs isn't.
- That `--drills` is what allows drills, callers that act at once, and keeping the ticks in step with the clock, even when the server is held up.
- That a hold-up loses no request, on a new connection or an open one. slow/hold_up.stet suspends the largest rack for 300 s while a crowd calls. It takes six minutes, so run it by hand, as its first lines say. That the listener doesn't take such a crowd for an overload was only checked by hand, since the script doesn't provoke that.
- The largest rack, of 2,048 machines, which test/run.stet runs through the built server. With half of them held, `whatif` has to answer within a second. So do `start`, `stop`, `cycle`, `machines` and `whatif` with one chain of needs through them all, behind an hour's pause, and `on` and `off` of whole strips in mid-surge.

## What's checked at run time
- As the server starts: the ranges of the rack file's numbers, that every machine is off and has no pause, and that there are at most 2,048.
- In a request: any index or sum that isn't proved safe. If one failed, it would end that connection and leave the rack as it was.
