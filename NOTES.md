# Notes

## Open questions
SPEC.md is silent on these. Each says what the relay does until the owner decides.

- **What if a new session, a cut in capacity or an outage of the relay leaves too little time?**
  Patients and the real link come first, so the timetable is always obeyed. Promises are kept in the
  order in which they were made, and the ends of one that no longer fits are told that it's lost.
- **What happens to a transfer that has lost its promise?** It carries on in time that no promise needs.
- **What if it's the receiver that stalls, or an end hangs up?** That counts as a stalled sender does.
- **Is the earliest deadline held for the ends that were told it?** No. It's exact for the second in
  which it's given, so ends that take longer to ask again should add some slack.

## Rules that must always hold
1. Nothing moves to or from my scanner during its booked sessions.
2. The relay never plans more for a second than the link can carry in it.
3. Once I have a promise, no later request can take away the time that it needs.
4. If I keep up, somebody else's stall can't cost me my promise.
5. I'm refused only if my transfer can't fit, and I'm then told the earliest deadline that would.
6. The link doesn't sit idle for a stalled transfer while mine could use it.
7. What arrives is exactly what was sent, and it goes only to the party that the sender named.
