# Reviews

## 2027-01-09, at b181bd8

Four bugs, each seen on the built program. Unless a case says otherwise, the relay is fresh, its
capacity is 50,000, and the first requests are made early in second T.

### 1. One edit of a large timetable can stop every transfer, with no end in sight

**Input.** The scanners are ct1 and s0 to s254. For each n from 0 to 9,944, scanner s(n % 255) has a
session of 24,000 s that begins at T + 1000 + (n / 255) × 25,000 + (n % 255) × 97, with whole-number
division. No scanner's sessions overlap each other. Four engineers take turns to book 190,000,000
bytes for each of s0 to s198, from T+26000 and due T+970000, and all are promised. At T+19, ann and
ct1 open `patch`, 500,000 bytes due T+119, and keep up. At T+22, a timetable is renamed into place
that only adds `session ct1 T+500000 T+503600`. All of this is within README.md's limits.

**Right answer.** A stop of some seconds, as README.md says of an edit, and then `patch` finishes. It
has 90 s to spare.

**What it did.** There was no `GO` after T+22. Both ends heard `LOST outage` at T+121. Still nothing
had moved at T+275, when I killed the relay, and signing in and a `LIST` took 16 s.

The stop also came with 5,100 such sessions, and bookings of 95,000,000 bytes due T+495000. With no
bookings at all, it comes from 10,000 sessions of 100,005 s that begin 10 s apart, for the 255
scanners in turn. Started with that file, the relay promised 1,000 bytes, and asked for none until the
file was replaced two minutes later.

### 2. After a crash, a stalled sender costs somebody else his promise

**Input.** ann and ct1 open `patch`, 500,000 bytes due T+22. bo's `BOOK bo ct2 log 500000 T+11 T+22`
hears `PROMISED`. ann doesn't answer her `GO`s of T+1 and T+2. At T+2.3 the relay is killed with
SIGKILL, and it's listening again within the same second.

**Right answer.** ann loses her promise and bo keeps his, as happens with SIGTERM or with no restart.
SPEC.md says that a sender that stalls can forfeit only its own promise. NOTES.md says that bytes an
outage takes back between `GO` and `GOT` can cost only their own transfer. No second was missed.

**What it did.** `LIST` had `patch` as `promised` and bo's as `lost outage`. bo's stayed lost after
ann's was lost too.

bo's is also lost when ann keeps up, if her last `GOT` hadn't been saved. If it had, both are kept.

### 3. Just after a stop, a `MOVE` or a `BOOK` is promised time that has already passed

**Input.** ann books `patch` for ct1, 50,000 bytes from T+100 and due T+111. The relay is held by
SIGSTOP from T+0.5 to T+5.3. At T+5.2, on connections that are already signed in, ann sends
`MOVE ann ct1 patch T+1 T+3`, and bo sends `BOOK bo ct2 log 1000 T+0 T+4`.

**Right answer.** `REFUSED`, since both deadlines have passed, and ann's booking stays as it was.

**What it did.** At T+5.3, they heard `PROMISED T+3` and `PROMISED T+4`. Both were at once listed as
`lost outage`, which neither caller is told. ann's good booking is gone.

It needs no signal. At T+0.8, I put in a timetable of 10,000 sessions of 20,005 s that begin 10 s apart,
for 255 other scanners in turn. A move of 500,000 bytes to `T+2 T+13`, sent at T+1.2, heard `PROMISED`
at T+3.6 and was then `lost outage`. Moving it back heard `ERR started`.

### 4. Booking a name again makes the relay forget that its last transfer arrived

**Input.** ct1 sends ann `log`, 1,000 bytes due T+100, and it finishes, but one end misses `DONE`.
Tomorrow's is booked, by `BOOK ct1 ann log 2000 T+86400 T+86500`. The end then repeats its request.

**Right answer.** `DONE`. NOTES.md says that the last 1,000 transfers to finish are remembered, so an
end that missed `DONE` hears it as soon as it asks again.

**What it did.** It heard `ERR mismatch 2000 T+86500`. Once tomorrow's was canceled, it heard `WAITING`,
and a repeat of the finished transfer's own `BOOK` was promised afresh.

If the two have the same size, that `ERR mismatch` looks just like a move. A receiver that then dialed
in with the new deadline and its `has` of 1,000, as README.md says to after a move, made tomorrow's
transfer `DONE` for both ends with no byte sent.

### For the owner to decide

README.md or NOTES.md already gives the rule behind each of these. I tried them, and they could hurt a
user.

- **The deadline that's offered can be one that's barred.** After a cancel of 5 bytes due T+102, a
  `BOOK` or a `MOVE` of that name and size from T+100 hears `REFUSED T+102`. Asking for T+102 then hears
  `ERR canceled`. This goes with NOTES.md's first question.
- **A booking that's moved and then canceled can come back.** Ends that had the old deadline sent all
  of its bytes after `CANCELED`. A late repeat of the first `BOOK` is promised again too. This is
  NOTES.md's second question.
- **One party's moves can make another's too late.** With bug 1's timetable and bookings of 150,000,000
  bytes, a move that was sent 10 s before its start waited 32 s behind one scanner's 490, and heard
  `ERR started`. README.md mentions 6 s.
- **A start in the past can't be taken back.** A `MOVE` with yesterday's date by mistake is promised,
  so the booking starts at once, and the correction hears `ERR started`.
- **One pair can take all 200 places,** with a byte each and a deadline decades away, and then hang up.
  Everybody else hears `ERR full`.
- **One start with a scanner left out of SCANNERS loses its bookings for good.** They're still gone
  once the setting is put right.

### What else I tried, and found right

- 9,000 random bookings, moves, cancels, timetable edits and restarts, against a brute-force model of
  my own. Every answer, offered deadline and listing matched.
- 40 moves at once into room for 10, and then a crash. A stranger's `MOVE` and `LIST`. Requests sent
  together before a half close. Ends that wait 70 s for a start that has been moved.
- Times in 1970 and 2200, offsets, a leap second, a deadline before the start, 1 TB, odd spacing and
  odd names.
- A second relay on the same data exits with 3, and a log that's cut to half or to nothing with 4. One
  that's cut inside its last record starts without that record, as after a torn write.
- Twelve timetables of up to 10,000 entries, each with 199 tight bookings that nobody takes up. No
  booking or move took over 0.2 s.

I didn't try a change of the clock, a failing disk, or a flood of connections or of `LIST`s.

## 2027-01-09, at ea4ff9a

A second review of the same code. It looks where the first didn't: bytes on the move, the clock, a
failing disk, floods and the timetable's file. It found two more bugs, each seen on the built program.
The four above are still open.

### 5. When many transfers end together, pairs that keep up are cut and lose their promises

**Input.** The capacity is 1,000,000. For each n from 0 to 9,999, scanner s(n % 254) has a session of
22,000 s that begins at T + 600 + (n / 254) × 25,000 + (n % 254) × 97, with whole-number division. So
none is near the seconds below, and ct1 has none. Each of s0 to s198 books a `log` to bo, 1,000 bytes
from T+13 and due T+15, and their ends dial in early. At T+10.1, ann and ct1 open `patch`, 5,500,000
bytes due T+18. All 200 are promised. Then one of these happens:

- **(a)** The logs are sent at once, and each `GOT` is sent at T+14.7, inside its two seconds.
- **(b)** The logs' senders don't answer `GO`, and all hang up at T+13.95. ann answers each `GO` after
  1.5 s, and ct1 confirms at once.
- **(c)** As (b), but the logs are sent at once, and each `GOT` is sent at T+13.95.

**Right answer.** In (a) and (c) everybody hears `DONE`, and in (b) `patch` does. README.md says that
ends that keep up aren't cut. SPEC.md says that a sender that stalls can forfeit only its own promise,
and so do NOTES.md's rules 4 and 13. With no sessions in the timetable, (b) came out right, as did (a)
even at T+14.8. `patch` alone finishes with this timetable too.

**What it did,** in three runs out of three of each:

- In (a), 134 of the 199 logs were cut and listed as `lost stalled`, though every byte had arrived and
  been confirmed in time. With each `GOT` at T+14.6 it was 69, and at T+14.5 it was 2.
- In (b) and (c), `patch` was cut and listed as `lost stalled`.

It needs no edit, restart or outage. With sessions of 45 minutes and each `GOT` at T+14.8, about 70
logs were lost. With the logs confirmed at T+13.1, `patch` was lost in two runs out of four. When ann
answered at once, `patch` was kept, but a `GO` came up to 0.7 s into its second. README.md says that the
relay isn't proved to keep up, but its Limits don't give this case.

### 6. Setting the clock back one second cuts a pair that keeps up, and blames it

**Input.** The capacity is 50,000. ann and ct1 open 200,000 bytes due T+6. ann answers each `GO` after
1.6 s, and ct1 confirms at once. At T+2.5, the relay's clock is set back by one second, as for a leap
second or a correction. (I shifted the time that this one process reads.)

**Right answer.** `DONE`, as with no jump. ann's first bytes came at T+1.6 by the relay's new clock, and
had until T+3. Or else an outage, since NOTES.md says that a jump counts as one. Jumps of 2 s and 5 s
back were logged as outages, and after the one of 5 s the promise stood.

**What it did.** No byte was passed on. Both ends were cut, and the transfer was listed and logged as
`lost stalled`, with no word of an outage. It did so in both runs. A sender that took 0.8 s got through.

### For the owner to decide

I tried each of these, and they could hurt a user. All but the last two follow from a rule in README.md
or NOTES.md.

- **An end can hear `ERR canceled` when nobody canceled.** A lost transfer was still moving a day after
  its deadline, and its receiver hung up. The sender dialed in again at once, and within a second heard
  `ERR canceled`, which README.md says to stop at. The receiver came back just after, and heard `WAITING`.
- **A clock that's wrong for a moment deletes bookings.** Two days ahead for 1.5 s, and then right
  again: today's booking was gone from `LIST`, and tomorrow's was `lost outage`.
- **A move on a failing disk spoils a good booking.** It hears `ERR down`, and so does moving it back.
  Its ends then heard `ERR down` at its first times, and it was `lost stalled`. A booking that was left
  alone ran as promised.
- **Any party can wipe out another's cancel.** bo booked and canceled 1,000 transfers of his own in
  1.5 s. The ends of one that ann had just canceled then sent all of it.
- **An ignored timetable stops the next start.** The relay runs on with a file that has a mistake, but
  after a crash it exits with 2, so no booking runs until somebody mends the file. One Latin-1 letter in
  a comment counts as a mistake.
- **A receiver that repeats its very first request undoes `DONE`.** After a finished transfer, a
  `RECEIVE` with the same terms and a `has` of 0 hears `WAITING`. So, from then on, do the sender and a
  receiver that has it all. The code means this for a receiver that wants the bytes again, but README.md
  says to "send the same request again", and NOTES.md gives no such exception.

### What else I tried, and found right

- 1,555 random transfers on real sockets, around sessions, changes of capacity and edits. Many were
  booked or moved, and about half stalled, reset or half closed. Every byte matched, and all finished.
  No pair that kept up was cut, late, or asked in a session or before its start, and those pairs
  together were never asked for more than the capacity.
- A disk that refused every write for 40 s. Promised transfers went on, new requests heard `ERR down`,
  and all of it survived a crash once the disk worked again.
- Jumps of the clock from an hour back to 3 s ahead, with ends that answer within a second.
- A transfer with no slack beside 40,000 idle connections, 50,000 wrong tokens, floods of repeated
  `GOT`s, and bursts of cancels, moves and empty bookings with 1,000 arrivals and cancels remembered.
  Each `GO` was on time. These had a short timetable.
- A timetable with CRLF or a byte-order mark, written in place, removed and put back, mended after a
  bad one, or reached through links that are swapped.
- A half close after the last `GOT`, and after a long `LIST` that's read slowly. 200 bookings of 1 TB.

I didn't try a slow disk, a flood of `LIST`s, or the limit on sign-ins, which needs a public address.
