# Switched rack power strips

This TCP server plays the two networked power strips of a rack, so that you can try out scripts that power servers on and off without any hardware. You list your machines in a file, and your scripts switch outlets and read currents. The strips start the machines one at a time, refuse commands that would overload the rack or shut down a protected machine, and tell you what losing either feed would do.

## Try it
Save this as small.json. It has two strips, `a` and `b`, with one breaker each. `a1.2` means the second outlet under the first breaker of strip `a`. Both web and db have a cord in each strip, but console has only one.

```json
{
  "a": {"feed_ma": 16000, "breakers": [{"rating_ma": 10000, "outlets": 3}]},
  "b": {"feed_ma": 16000, "breakers": [{"rating_ma": 10000, "outlets": 3}]},
  "machines": [
    {"name": "web", "steady_ma": 2000, "surge_ma": 3000, "surge_ms": 1000, "cords": ["a1.1", "b1.1"], "needs": ["db"]},
    {"name": "db", "steady_ma": 3000, "surge_ma": 6000, "surge_ms": 2000, "cords": ["a1.2", "b1.2"], "protected": true},
    {"name": "console", "steady_ma": 500, "surge_ma": 500, "surge_ms": 0, "cords": ["a1.3"]}
  ]
}
```

Build the server and start it. Every outlet begins off, and nothing is saved. There's no sign-in, so listen only where you trust the callers.

    stet build
    tmp/main --rack small.json --listen 127.0.0.1:9000

In another terminal, run `nc 127.0.0.1 9000`, and type what follows each `>`. The server hangs up after a minute of silence, and you can then connect again and carry on.

**Bring the machines up by name.** Starting web also starts db, which it needs. The reply comes before they've started, so a script should poll `machines`.

```console
> start web
machine web state=waiting ma=0 protected=no cords=a1.1,b1.1 needs=db
machine db state=waiting ma=0 protected=yes cords=a1.2,b1.2
OK
> start console
machine console state=waiting ma=0 protected=no cords=a1.3
OK
(wait 5 s)
> machines
machine web state=running ma=2000 protected=no cords=a1.1,b1.1
machine db state=running ma=3000 protected=yes cords=a1.2,b1.2
machine console state=running ma=500 protected=no cords=a1.3
OK
```

**Ask what losing strip a's feed would do.** Strip b could carry the load, and only console would stop.

```console
> whatif a
strip b can_carry=yes steady_ma=5000 capacity_ma=16000 waiting=0
breaker b1 steady_ma=5000 rating_ma=10000 trips_in_ms=never
machine console stops_in_ms=0 protected=no
OK
```

**Switch strip a off, to work on its feed.** Check for the `OK` first, because a refused command switches nothing. Strip b now has db's last live cord, so it can't be switched off too.

```console
> off a
strip a feed=up ma=0 alone_ma=5000 capacity_ma=16000
breaker a1 state=on ma=0 alone_ma=0 rating_ma=10000 heat_percent=0
outlet a1.1 state=off ma=0 machine=web
outlet a1.2 state=off ma=0 machine=db
outlet a1.3 state=off ma=0 machine=console
OK
> off b
ERR last_live_cord machine=db
```

**Switch it back on.** At once, web and db share their draw between the strips again, and console starts in its turn.

```console
> on a
strip a feed=up ma=2500 alone_ma=5500 capacity_ma=16000
breaker a1 state=on ma=2500 alone_ma=5500 rating_ma=10000 heat_percent=0
outlet a1.1 state=on ma=1000 machine=web
outlet a1.2 state=on ma=1500 machine=db
outlet a1.3 state=waiting ma=0 machine=console
OK
(wait 1 s)
> status a1.3
outlet a1.3 state=on ma=500 machine=console
OK
```

## The rack file
Currents are in milliamps, and times are in milliseconds. A mistake in the file stops the server with exit code 2. There's a larger sample in rack.json.

| Field | Meaning |
|-|-|
| `a`, `b` | Each strip has `feed_ma`, which is the most that its feed may carry, and 1 to 16 `breakers`. Each breaker has a `rating_ma` and 1 to 64 `outlets`. |
| `machines` | Each has a `name`, and its `cords` are one outlet or one in each strip. It draws `surge_ma` in all for its first `surge_ms`, and then `steady_ma`. It may be `protected`, and may list the machines that it `needs`. |
| `start_gap_ms` | This is the gap between the end of one surge and the next start. It's 500 by default. |

## The commands
A request is one line. A reply is some lines of the form `kind name key=value …` and then `OK`, or else one line that begins with `ERR`. A *part* is a strip, a breaker or an outlet.

| Request | What it does |
|-|-|
| `on PART`, `off PART` | Switches every outlet in that part. |
| `start MACHINE` | Switches on every cord of that machine, and of all that it needs, directly or not. |
| `stop MACHINE` | Switches off that machine's cords. |
| `cycle MACHINE [MS]` | Stops that machine, and starts it again after a pause, which is 5000 ms by default. |
| `status [PART]` | Lists a part and all that's under it, or the whole rack. `ma` is the current now, and `alone_ma` is the steady load that it has to have room for. |
| `machines` | Lists each machine as `off`, `cycling`, `waiting`, `starting` (in its surge) or `running` (past it). |
| `whatif STRIP` | Says which breakers would trip and which machines would stop if that strip's feed were lost now, and whether the other strip `can_carry` the load. |
| `reset BREAKER` | Closes a tripped breaker once it has lost half its heat, which takes 15 s. |
| `fail STRIP`, `restore STRIP` | Cuts a feed, or brings it back. |
| `overload MACHINE MILLIAMPS` | Makes a machine draw that much more than it's listed for. 0 ends it. |
| `quit` | Closes the connection. |

`fail`, `restore` and `overload` are *drills*, which only work if you start the server with `--drills`.

## How the strips behave
A machine *has started* while it's `starting` or `running`. NOTES.md has the finer rules.
- **Capacity.** The load *fits* if each feed could carry the whole rack alone, and each breaker the full draw of its own machines. A command that would switch on more than fits gets `over_capacity`.
- **Protection.** Short of a drill, no caller can shut down a protected machine. Cutting its last live cord gets `last_live_cord`. A switch that would let a surge trip its last breaker gets `would_stop`, and a start that would do that is *held* until it's safe.
- **Starts.** Machines wait in one line, and start one at a time in the order they were switched on. The line waits while the next surge would trip a breaker that's still warm.
- **Needs.** A machine only starts while all that it needs are `running`. Once both have started, `stop` or `cycle` of a machine that another lists gets `needed_by`.
- **Trips.** A breaker heats up above its rating. From cold, it trips after 143 s at 1.1 times its rating, 24 s at 1.5 times and 10 s at twice. Outlets that lose power stay switched on, and their machines restart when it's back.

## What's proved
These hold for every rack, and any order of commands. Time moves in ticks of 100 ms.
- **Capacity.** The load always fits unless `overload` has raised it, and no machine starts while it doesn't. While it fits and no machine is surging, no breaker trips, even with a feed down. Losing a feed still stops any machine with no other live cord.
- **Protection.** If no drill has been run, a protected machine that has started never stops. During drills, only a lost feed or a trip can stop one.
- **Sums.** A breaker's reading equals the sum of its outlets' readings, and is the current that heats it.
- **Switches.** A refused command changes nothing. An accepted `on` or `off` switches every outlet that it names, and no other. `on`, `off`, `start`, `stop` and `cycle` are refused only in the cases that this page and NOTES.md give.
- **Surges.** No two machines surge at once, and each start waits out the last one's surge and the gap.
- **Needs.** A machine never starts unless all in its list are running.
- **Starts.** If the load fits and no more commands come, a waiting or cycling machine that has power and draws a steady load starts in the end. It may not if a trip takes its power, if one that it needs isn't running, or if it would stop a protected machine.
- **Pauses.** Unless all its cords are switched off, a cycled machine stays switched on and draws nothing for its whole pause.
- **Trips.** A breaker never trips within its rating. Above it, it gets hotter on every tick until it does.
- **Warm breakers.** If no command follows a start, no breaker that was warm then trips before the surge is due to end.
- **Forecasts.** Suppose that the feed fails on the same tick as `whatif`, and no other command comes. Then `can_carry` is never `yes` if a protected machine gets its power only from that strip, and after a `yes`, no protected machine stops. With `waiting=0`, the other strip's breakers trip and the machines stop on the very ticks that it said, and no others do.

The proofs begin at a parsed command, and end before the reply is written as text. They take it that Stet's `shared_state` runs one change at a time. A tick is proved never to crash the server. The rack file's numbers are checked as the server starts. In a request, any index or sum that isn't proved safe is checked as it runs, and a failure would end just that connection.

## What's only tested
- Parsing, the text of each reply, what machines draw, the order of starts and how much heat trips a breaker are compared with a plain model, on random racks. So are the reason and the machine that a refusal names, and how long a start waits.
- What `whatif` foresees while machines are waiting is compared with what happens when the feed then fails.
- Reading the rack file, `--drills`, callers that act at once, keeping the ticks in step with the clock, and the largest rack of 2,048 machines have tests of their own.
- A server that's suspended loses no request, within two limits that NOTES.md gives. slow/hold_up.stet tries that for 300 s, and has to be run by hand. That the server doesn't mistake the backlog for an overload was only checked by hand.
