# Notes

## Open questions
1. **Should a `GO` wait until its second's grants are on the disk?** Today it doesn't, so that a slow or failing disk holds up no transfer. The price is that a crash can leave seconds unsaved, and README.md's simple rule then stands in for what happened in them. Where that differs, a transfer with no slack can lose its promise to another's bytes, even a stalled sender's, against rule 4. With a quick disk, that takes a crash in about the first tenth of a second.

## Rules that must always hold
1. Nothing moves to or from my scanner during its booked sessions.
2. The relay never plans more for a second than the link can carry in it.
3. Once I have a promise, no later request can take away the time that it needs. Moving my booking trades that promise for a new one.
4. If I keep up, somebody else's stall can't cost me my promise, even when they wake up, and even across a crash.
5. I'm refused only if my transfer can't fit, and I'm then told the earliest deadline that would.
6. The link doesn't sit idle for a stalled transfer while mine could use it.
7. However often I'm cut, what arrives is exactly what was sent, and it goes only to the party that the sender named.
8. Once a grant's two seconds are over, the relay neither takes in nor sends any more of its bytes.
9. Once I've heard `CANCELED`, no end can start that transfer again while the cancel is remembered, even after a crash.
10. Being on trial never costs me a promise if I keep up, and never leaves the link idle.
11. With a working disk, a crash never undoes a `DONE` that I've heard.
12. No byte of my booked transfer is asked for or moved before its start.
13. If both ends are there by the start and keep up, my booking is kept, whatever others ask for and whoever stalls. Only a cancel, an outage or a new timetable can take it away.
14. I can book, move and list only transfers that I'm a party to.
15. A refused move leaves my booking exactly as it was.
16. Once my move is promised, no byte is asked for before its new start, even after a crash.
17. Using a name again with other terms never makes the relay forget an arrival.
18. The relay's recovery from one outage doesn't keep causing another.
19. I'm never promised time that had passed when my request was judged.

## Other rules
- The timetable is always obeyed. If a new session, a cut in capacity or an outage leaves too little time, promises are kept in the order in which they were made, and the ends of one that no longer fits are told that it's lost.
- If a promise would be lost to another that's then lost at the same moment, it's kept if it fits beside all that are left, even newer ones.
- A transfer that has lost its promise carries on in time that no promise needs.
- A receiver that stalls, or an end that hangs up or is cut, counts as a stalled sender does.
- The earliest deadline isn't held for the ends that were told it. It's exact for the second in which it's given, so ends that take longer to ask again should add some slack.
- Unless a transfer is booked, nothing is planned or held until both ends have dialed in with the same size and deadline. An end that disagrees is told the other's terms.
- Requests and cancels that arrive together are answered in turn, so a large burst can take some seconds. Those about an open transfer don't wait behind new ones.
- The ends of a booking don't wait for a turn, unless the relay has to plan again for them, as when the receiver's `has` isn't what it had confirmed.
- `LIST`s and repeated `BOOK`s take turns among themselves, and no other request waits behind them.
- `MOVE`s take turns among themselves too, so they neither wait behind other requests nor hold them up.
- A transfer that's accepted can first move in the next whole second, or at its booked start if that's later.
- A booking's promise dates from its `BOOK`, or from the last `MOVE` that changed it. It counts against the 50 of whoever first sent the `BOOK`, for as long as it's open, even once it's lost or moved.
- A `BOOK` is judged in this order: a remembered cancel, a remembered arrival, the open transfer of that name, a waiting end, a size of 0, the limits, and then whether it fits.
- A `MOVE` is judged when its turn comes, in this order: no such booking, a start that has begun, the times that it's already promised, a remembered cancel, a remembered arrival, and then whether it fits. So even a repeat hears `ERR started` once the new start has begun.
- A `MOVE` between parties that aren't a scanner and an engineer hears `ERR unknown`, as a cancel does.
- A move needs time only for the bytes that aren't confirmed, and doesn't end a trial.
- A move takes effect before it's saved, so its ends may hear `ERR mismatch`, or a `GO` for an earlier start, before the mover hears `PROMISED`.
- An end that's waiting to move 0 bytes goes on waiting when that's booked. It hears `DONE` when an end next dials in on those terms.
- Time that the plan leaves spare goes first to promised transfers, and then to those that have lost their promises, each by earliest deadline.
- A cut puts its transfer on trial even if it's for a session or an outage. A hang-up after which nobody is cut doesn't, and nor does being away at a booked start.
- Only a `GOT` from a pair that's still connected ends a trial. Resuming with a higher `has` doesn't.
- If transfers on trial can't all do without a second, the one with the latest deadline gives way first.
- To change a transfer's terms, or to get a new promise for a lost one, where `MOVE` can't, cancel it and ask again with other terms, such as a different deadline. The receiver's `has` keeps its progress.
- If two transfers stall and there's time to save only one, either may be the one that's lost.
- A restart hangs up on everyone, and the time that ends take to come back counts as their stall, unless it's before their booked start.
- A jump of the relay's clock counts as an outage.
- A transfer whose ends aren't both connected is dropped a day after its deadline. That isn't remembered as a cancel.
- Only an open transfer can be canceled, so a second cancel hears `ERR unknown`.
- A receiver that asks for a remembered arrival with less than every byte wants it again, so that arrival is forgotten. But if it hears `ERR mismatch`, because the name is in use on other terms, nothing changes.
- A transfer with nothing to move is done at once, whatever its deadline.
- A second connection for the same end of a transfer replaces the first. It needs one of its party's 500 places to do that.
- A grant's two seconds count from the start of its second, even if a slow disk holds up the first `GO`. One that's taken back before its `GO` cuts nobody.
- An end that hangs up with bytes in flight, even by a half close, or that sends a line that's too long, is cut at once.
- An end that goes on sending after an `ERR` is cut within a second.
- A new session counts as booked for right now if it overlaps the two seconds of a transfer's latest grant.
- Bytes that a session or an outage takes back after their `GO`, but before their `GOT`, can cost only their own transfer its promise. One that's lost to the bytes that a crash takes back has the cause `outage`, even if it had stalled.
- While the disk fails, promised transfers go on, and a new request, a move that fits or a cancel gets `ERR down`, even a request with the name of an earlier one. So does a receiver that resumes with less than it had confirmed, since that's a request for more time. It has still taken effect, but may not survive a restart.
- `DONE` waits for as long as a save takes, even past the deadline, and even for an end that's asking again. A shutdown meanwhile hangs up without it.
- An open transfer is dropped at startup if its parties are no longer a scanner and an engineer.
