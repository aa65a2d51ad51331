# Reviews

## 2027-01-09, of commit 12b4825
Each input begins on a new server at speed 0. Semicolons separate the lines.

### Bug: two modest holes can hold a sleeper's seat at 85 mmHg, with no relief, for good
**Input:** `PUNCTURE seat_a 20; PUNCTURE seat_b 20; TEST; WAIT 1800; WEIGHT 70; START; WAIT 86400; REGIONS`

**Right answer:** the seat is weighed, comes down to about 32 mmHg and rests in every cycle. The spec
has the controller choose pressures by the load, and NOTES.md says that it takes a hole of about 55 to
cost a 70 kg dummy's seat its rest. With `WAIT 1200` or `WAIT 3600` in place of `WAIT 1800`, the same
dummy and holes give `seat estimate=27.6 target=32.0 unrelieved=236`. NOTES.md lets an unweighed region
be made very firm, but doesn't say that it may stay unweighed through a day of alternating.

**What it did:** `seat estimate=unknown target=85.0 unrelieved=86400`, with the seat's groups at 84.2
and 85.6 mmHg, which is near nursing pressure. `unrelieved_seat` and both `leak` alarms do sound.
Patching one of the holes ends it. Pairs of holes from 14 to 50 do the same, given the right wait.

These end the same way:
- A dummy during packing: `PUNCTURE seat_a 20; PUNCTURE seat_b 20; TEST; WAIT 1200; PACK; WAIT 20; WEIGHT 70; WAIT 86400`
- A move in a power cut: `WEIGHT 70; START; WAIT 1200; PUNCTURE seat_a 20; PUNCTURE seat_b 20; NURSE; WAIT 600; POWER off; WAIT 1500; BACKREST 10; POWER on; WAIT 86400`
- A sound seat between two gashes, where no relief is by the rules, but the 85 mmHg stays too:
  `PUNCTURE back_b 1000; PUNCTURE legs_a 1000; TEST; WAIT 1200; PACK; WAIT 20; WEIGHT 70; WAIT 86400`

### For the owner to decide
These aren't counted as bugs, and all but the first follow from README.md or NOTES.md. Each could hurt.
1. **A client that hangs up without reading can lose its CPR.** Send
   `WEIGHT 70; START; WAIT 600; BACKREST 30; WAIT 600; CPR` in one write, and close the socket. In 30
   tries of 30, the CPR was never obeyed. With only one WAIT, it always was.
2. **Other ways to lose or delay CPR.** It's dropped with no reply if the input ends before its
   newline. `CPR!`, and `CPR` after a byte order mark, are unknown commands. It's lost behind a line of
   257 bytes, held up behind 100,000 unread replies, and refused by a full server.
3. **A gash may never raise its `leak` alarm.** After
   `WEIGHT 70; PUNCTURE back_a 350; PUNCTURE seat_a 350; START; WAIT 3600; PUNCTURE legs_b 1000; WAIT 86400`,
   ALARMS lists the two smaller holes, but not `leak_legs_b`, whose valve is always open.
4. **A packed mattress notices neither a hole nor a patch.** After
   `PUNCTURE legs_b 1; TEST; WAIT 1200; PACK; WAIT 60; PATCH legs_b; ACK all; WAIT 86400`, `leak_legs_b`
   is sounding, and no ACK can clear it. A gash that's made after packing raises nothing, and LEAKS
   still calls its group `sound`.
5. **Nursing pressure can outlast nursing mode.** `NURSE; WAIT 1000; TEST; WAIT 1200; WEIGHT 70; WAIT 3600`
   leaves the seat at 109 mmHg, on an idle mattress. A power cut holds it too. And `START; NURSE` in
   nursing mode's last second gives another 20 minutes with no relief between.
6. **A dummy that's placed late in packing lies on the frame.** After
   `TEST; WAIT 1200; PACK; WAIT 45; WEIGHT 70`, the seat is there for 90 seconds and the legs for 124.
   If it's taken straight off again, the pump still refills the mattress.
7. **A pinhole in a long power cut sinks the sleeper,** as in
   `WEIGHT 70; START; WAIT 1400; PUNCTURE seat_b 1; POWER off; WAIT 10000`.

### What else I tried, and found nothing wrong with
- PACK from idle, alternation and nursing mode, twice over, across a day's power cut, on the running
  clock, and from 50 clients at once.
- 5,000 random sessions of modes, dummies, cuts and up to eight holes, each followed by five hours of
  alternating. I checked the estimates, relief and the `sunk` and `leak` alarms. They showed the bug
  above and item 3. A 1 kg dummy beside a gash also raises `sunk` in every cycle, by the 4 kg margin,
  but in 400 more sessions with light dummies none really reached the frame.
- Odd numbers, bytes that aren't UTF-8, lines at the length limit, web requests and a half-closed socket.
- CPR from a new client among 300 day-long WAITs at speed 3600. It was answered in 25 ms.

## 2027-01-09, of commit 601e4b2
The code is the same as above, so that bug is still open. This review looked at sound mattresses,
single holes, moving dummies and real time. Inputs are written as above.

### Bug: a backrest that moves on a timer can keep a heavy sleeper from relief, on a sound mattress
**Input:** `WEIGHT 150; START; WAIT 1690`, then `BACKREST 70; WAIT 300; BACKREST 0; WAIT 300` 144 times
(a day), then `REGIONS; ALARMS`. Five times is enough for the alarm.

**Right answer:** every region gets its relief, and no `unrelieved` alarm is raised. There's no hole,
no power cut and no nursing mode, and the dummy lies still for five minutes at a time. README.md says
that a sleeper gets relief and that a sound mattress raises no alarm. The test "a restless sleeper gets
relief too" allows under 1200 seconds without it, for 250 kg and a move every 300. With `WAIT 1660` or
`WAIT 1720` in place of `WAIT 1690`, the seat ends at `unrelieved=457` or `297`.

**What it did:** `seat estimate=63.0 target=46.2 unrelieved=86587`, with
`unrelieved_seat since=4203 times=1 state=sounding`. `seat_a` does go down in each cycle, but never for
the full minute. Nothing sinks, and relief comes back once the moves stop.

It takes a heavy dummy and moves that keep in step with the cycle. I didn't see it at 140 kg or less,
or with moves at random times. With a move every 150 seconds, it takes less luck:
- `WEIGHT 250; START; WAIT 1400`, then a day of `BACKREST 30; WAIT 150; BACKREST 0; WAIT 150`, leaves
  the seat at `unrelieved=86597`. Relief stops for 76 of the cycle's 600 starting seconds.
- `WEIGHT 150; START; WAIT 1240`, then a day of `BACKREST 70; WAIT 150; BACKREST 0; WAIT 150`, leaves
  the back at `unrelieved=86376`.

### For the owner to decide
These follow from README.md or NOTES.md, so they aren't counted as bugs.
1. **A region that can't rest comes to seem much heavier.** After
   `WEIGHT 70; START; WAIT 1200; PUNCTURE seat_a 60; PUNCTURE seat_b 60; WAIT 1200` and a day of
   `BACKREST 10; WAIT 30; BACKREST 0; WAIT 30`, the 29.4 kg seat has `estimate=50.6 target=41.3`, where
   the target should be 32.8. A sound seat between two gashes does the same. NOTES.md's "some grams" a
   move have no limit short of the heaviest load.
2. **The frame for two minutes, on a sound mattress.** `START; WAIT 1200; WEIGHT 250` leaves the seat
   there for 125 seconds. NOTES.md's own example says 90, but
   `WEIGHT 40; BACKREST 70; START; WAIT 1469; WEIGHT 250` takes 112.
3. **Two more ways to lose CPR.** A minute's silence closes the connection with no message, so a client
   that then sends CPR has no error from its write, and the mattress goes on alternating. And a client
   that opens with Telnet's option bytes has its first line taken as unknown, even if it's CPR.

### What else I tried, and found nothing wrong with
The sweeps, and the counts above, ran on a throwaway model. It matched the server's `GROUPS` and
`REGIONS` in 300 random sessions of 300. Each input above was run on the server itself.
- Every weight at every angle, lying still. No region went over 518 seconds without relief, none sank,
  and the estimates were within 200 g.
- One hole of every size in every group, under seven dummies. Nothing sank, each hole was measured, and
  relief stops at the sizes that NOTES.md gives.
- About 90,000 sessions each of steady leaks beside a sound group (with and without NURSE), and of
  recovery from mixed modes, cuts and CPR (with no hole, and with a small one). Also 60,000 sets of
  small holes, and 280,000 runs of backrest moves among NURSE, START and power cuts.
- The real clock at speed 3600 for 70 seconds, a server that's suspended for 30, WATCH on the running
  clock, and SIGTERM during a queue of WAITs.
- A line typed over 80 seconds, CPR behind 300,000 reports that are read late, CPR from an old client
  of a full server, and 12,000 connections that were reset, which didn't grow its memory.
