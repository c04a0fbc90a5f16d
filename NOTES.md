# Notes

## Open questions
1. **Is a cut of one end enough for a trial?** The ticket says "a transfer whose pair has been cut". Today it is, even if the pair had already broken up, or a frozen sender could dodge its trial by hanging up or dialing in again just before each cut. So an end that drops with bytes in flight also costs its transfer a second at a hundredth.
2. **Should those on trial have a limit between them?** Today each has its own hundredth, so a hundred frozen senders with earlier deadlines can still take all of the spare time. And a sender that confirms its hundredth and then freezes again has two whole seconds each time. Neither costs anyone else a promise.

## Rules that must always hold
1. Nothing moves to or from my scanner during its booked sessions.
2. The relay never plans more for a second than the link can carry in it.
3. Once I have a promise, no later request can take away the time that it needs.
4. If I keep up, somebody else's stall can't cost me my promise, even when they wake up.
5. I'm refused only if my transfer can't fit, and I'm then told the earliest deadline that would.
6. The link doesn't sit idle for a stalled transfer while mine could use it.
7. However often I'm cut, what arrives is exactly what was sent, and it goes only to the party that the sender named.
8. Once a grant's two seconds are over, the relay neither takes in nor sends any more of its bytes.
9. Once I've heard `CANCELED`, no end can start that transfer again while the cancel is remembered, even after a crash.
10. Being on trial never costs me a promise if I keep up, and never leaves the link idle.
11. With a working disk, a crash never undoes a `DONE` that I've heard.

## Other rules
- The timetable is always obeyed. If a new session, a cut in capacity or an outage leaves too little time, promises are kept in the order in which they were made, and the ends of one that no longer fits are told that it's lost.
- If a promise would be lost to another that's then lost at the same moment, it's kept if it fits beside all that are left, even newer ones.
- A transfer that has lost its promise carries on in time that no promise needs.
- A receiver that stalls, or an end that hangs up or is cut, counts as a stalled sender does.
- The earliest deadline isn't held for the ends that were told it. It's exact for the second in which it's given, so ends that take longer to ask again should add some slack.
- Nothing is planned or held until both ends have dialed in with the same size and deadline. An end that disagrees is told the other's terms.
- Requests and cancels that arrive together are answered in turn, so a large burst can take some seconds. Those about an open transfer don't wait behind new ones.
- A transfer that's accepted can first move in the next whole second.
- Time that the plan leaves spare goes first to promised transfers, and then to those that have lost their promises, each by earliest deadline.
- A cut of either end puts its transfer on trial, even if it's for a session or an outage. A hang-up after which nobody is cut doesn't.
- Only a `GOT` from a pair that's still connected ends a trial. Resuming with a higher `has` doesn't.
- If transfers on trial can't all do without a second, the one with the latest deadline gives way first.
- To change a transfer's terms, or to get a new promise for a lost one, cancel it and ask again with other terms, such as a different deadline. The receiver's `has` keeps its progress.
- If two transfers stall and there's time to save only one, either may be the one that's lost.
- A restart hangs up on everyone, and the time that ends take to come back counts as their stall.
- A jump of the relay's clock counts as an outage.
- A transfer whose ends aren't both connected is dropped a day after its deadline. That isn't remembered as a cancel.
- Only an open transfer can be canceled, so a second cancel hears `ERR unknown`.
- The last 1,000 transfers to finish are remembered, so an end that missed `DONE` hears it as soon as it asks again.
- A transfer with nothing to move is done at once, whatever its deadline.
- A second connection for the same end of a transfer replaces the first. It needs one of its party's 500 places to do that.
- A grant's two seconds count from the start of its second, even if a slow disk holds up the first `GO`. One that's taken back before its `GO` cuts nobody.
- An end that hangs up with bytes in flight, even by a half close, or that sends a line that's too long, is cut at once.
- An end that goes on sending after an `ERR` is cut within a second.
- A new session counts as booked for right now if it overlaps the two seconds of a transfer's latest grant.
- Bytes that a session or an outage takes back after their `GO`, but before their `GOT`, can cost only their own transfer its promise.
- While the disk fails, promised transfers go on, and a new request or a cancel gets `ERR down`, even a request with the name of an earlier one. So does a receiver that resumes with less than it had confirmed, since that's a request for more time. It has still taken effect, but may not survive a restart.
- `DONE` waits for as long as a save takes, even past the deadline, and even for an end that's asking again. A shutdown meanwhile hangs up without it.
- A saved transfer is dropped at startup if its parties are no longer a scanner and an engineer.
