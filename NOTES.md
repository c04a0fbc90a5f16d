# Notes

## Open questions
SPEC.md is silent on these. Each says what the relay does until the owner decides.

- **What if a new session, a cut in capacity or an outage of the relay leaves too little time?**
  Patients and the real link come first, so the timetable is always obeyed. Promises are kept in the
  order in which they were made, and the ends of one that no longer fits are told that it's lost.
- **What happens to a transfer that has lost its promise?** It carries on in time that no promise needs.
- **What if it's the receiver that stalls, or an end hangs up?** That counts as a stalled sender does.
- **Is the earliest deadline held for the ends that were told it?** No. It's exact for the second in
  which it's given, so ends that take longer to ask again should add some slack.

## Rules that must always hold
1. Nothing moves to or from my scanner during its booked sessions.
2. The relay never plans more for a second than the link can carry in it.
3. Once I have a promise, no later request can take away the time that it needs.
4. If I keep up, somebody else's stall can't cost me my promise.
5. I'm refused only if my transfer can't fit, and I'm then told the earliest deadline that would.
6. The link doesn't sit idle for a stalled transfer while mine could use it.
7. What arrives is exactly what was sent, and it goes only to the party that the sender named.

## Other rules
- Nothing is planned or held until both ends have dialed in with the same size and deadline. An end that disagrees is told the other's terms.
- A transfer that's accepted can first move in the next whole second.
- Time that the plan leaves spare goes first to promised transfers, and then to those that have lost their promises, each by earliest deadline.
- To change a transfer's terms, or to get a new promise for a lost one, cancel it and ask again. The receiver's `has` keeps its progress.
- If two transfers stall and there's time to save only one, either may be the one that's lost.
- A restart hangs up on everyone, and the time that ends take to come back counts as their stall.
- A jump of the relay's clock counts as an outage.
- A transfer whose ends aren't both connected is dropped a day after its deadline.
- The last 1,000 finished transfers are remembered, so an end that missed `DONE` hears it as soon as it asks again.
- A transfer with nothing to move is done at once, whatever its deadline.
- A second connection for the same end of a transfer replaces the first.
- A receiver that holds up a write until its grant has run out is disconnected.
- While the disk fails, promised transfers go on, and a new request or a cancel gets `ERR down`. It has still taken effect, but may not survive a restart.
- A saved transfer is dropped at startup if its parties are no longer a scanner and an engineer.
