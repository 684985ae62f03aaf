# Notes

## Open questions about the spec
- **What is "the steady load" that a strip has to carry alone?** We take the stricter reading. Each strip's feed has to cover the whole rack, even machines that have no cord in that strip. Each of its breakers also has to cover the full draw of every machine that's switched on under it. The looser reading would count only the machines that are plugged into the strip.
- **How does a breaker get overloaded, if no outlet may overload it?** By a startup surge, or by a machine that draws more than it's listed for. We added drills, which are off by default, to cause that and to fail a feed.
- **May one machine's surge stop a protected machine?** It can today, with no drill. A machine whose surge would trip even a cold breaker is started anyway, and `off` may cut one cord of a surging machine, which moves the whole surge to the other. If that trips the breaker of a protected machine's only live cord, it stops. We take protection to cover just that machine's own outlets. The alternative is to hold such a start and refuse such an `off`, so that some machines would wait until the protected one has a second cord.
- **Should `can_carry` be `yes` when machines would stop?** It is, if the surviving strip holds, even when a protected machine has no live cord in that strip. A script has to read the `machine` lines too. The alternative is `no` whenever a machine, or a protected one, would stop.
- **How long may a warm breaker hold up the line?** We set no limit, and keep the order. A breaker cools slowly near its rating: with 1 mA to spare on 10 A, it can take over 40 hours, and machines under other breakers wait too. Switching off the machine at the front frees the rest. The alternative is to let those go first.
- **Can a protected machine ever be shut down?** Not by a caller, since the spec gives no override.
- **Should switches survive a restart, and should callers sign in?** The spec asks for neither. Every outlet starts off, and anyone who can connect may switch it.

## Rules that must always hold
1. An outlet stays off if turning it on would leave either strip unable to carry the steady load alone.
2. Nobody can switch off a protected machine's last live cord.
3. Each breaker's reported milliamps equal the sum of its outlets.
4. Two machines never start together or surge at once, even when power comes back.
5. A breaker trips under sustained overload, and never within its rating.
6. What the strips say that losing a feed would do is what happens when it's lost.
7. A refused command changes nothing.
8. `on` and `off` move their own outlet's switch, and no other.
9. While the load fits, a waiting machine that has power starts in the end, unless its surge would trip a breaker that can't cool.

## Other rules
- If the server is held up, the rack's time still passes. A request that arrived meanwhile takes effect after that time.
- Capacity is judged by the ratings, so a failed feed or a tripped breaker doesn't stop an outlet from being switched on.
- A protected machine that's still waiting has no live cord, so it can be switched off.
- A feed never trips. Its limit only decides what may be switched on, and what `whatif` says.
- An empty outlet can always be switched, and never waits.
- A machine that's switched off during its surge doesn't bring the next start forward.
- A machine that no power reaches doesn't hold up the line, and keeps its place in it.
- Nor does one that waits for a warm breaker which carries exactly its rating, and so never cools. It starts once that breaker's load has dropped. Only a machine with no steady load can be in that spot.
- `over_capacity` names the smaller feed (`a` if they're equal) if that's short, and otherwise the first breaker that is.
- A machine's name is 1 to 64 letters, digits, dots, dashes or underscores.
- A command's first word may be in any case, but names are exact. A blank line gets no reply.
