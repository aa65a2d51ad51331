# Notes
There are no open questions. README.md defines the terms, and gives the other rules and the known limits.

## Rules that must always hold
1. Outside an emergency, air is let out of a group only if its neighbors can carry their real loads,
   or it can still carry its region's real load by itself afterwards.
2. An emergency deflation always works, and no command stops it before the mattress is flat.
3. A power cut lets no air out, unless there's an emergency deflation.
4. Nursing mode always times out, and asking for it again doesn't put that off.
5. One leaking group never keeps the pump from the others.
6. A region is never reported as relieved when it wasn't.
7. The leak test names the groups that leak and no others, and never runs under a sleeper.
8. Within ten minutes of alternating with power, every group has come down from nursing pressure to no
   more than 3 mmHg above its target, whatever leaks.
9. No blank line or mistyped command keeps a later CPR from being obeyed.
10. Whenever a region is really on the bed frame, its `sunk` alarm is sounding or silenced.
11. No alarm leaves the list until it has ended and is then acknowledged, whatever else is done.
12. An alarm whose cause holds is silent only within 600 seconds of an ACK that found it sounding.
13. Unless it's interrupted, packing leaves the mattress flat and idle within 60 seconds.
14. The pump never runs while the mattress is packing.
15. A CPR that reaches the server isn't lost because its sender had been silent, or then hung up.
16. After ten minutes of alternating with power, every region has been weighed, and every hole that was
    there throughout has its alarm.
17. On a sound mattress, backrest moves a minute or more apart never keep a region from relief for 20
    minutes.

## Other rules
Weighing:
- A region is weighed whenever one of its groups fills from flat, by the first second alone if a
  movement, a leak or a break spoils the timing. A fill from under 10 mmHg can lower an estimate too.
- When the dummy moves, the estimate follows the jump in pressure. It's lost only if both groups are
  under 0.05 mmHg, and then the region is weighed again at its next turn of the pump.

The pump and the vents:
- A resting group's vent closes as soon as a neighbor stops being firm. It then asks for the pump if
  any group is known to leak, or if its partner couldn't carry 4 kg more than the estimate, and otherwise
  stays down.
- If no leak is known, a group whose rest is short of a minute when its five minutes end lets the
  others have the pump first.
- In the other side's five minutes, the pump leaves a group alone for a second if it has gone
  unmeasured for 450 seconds of alternating, or for 149 just before its own five minutes.
- Beside a fast leak, sinking is worse than going without relief. A partner leaks too fast if it
  couldn't carry the load through the other groups' seven turns of the pump. That takes a hole of about
  55 under a 70 kg dummy's seat, 125 under its head, or 15 under the heaviest seat.
- A region that has sunk waits for its turn at the pump. So a sudden heavy load, such as a 250 kg dummy
  on an empty mattress that's alternating, can be on the frame for about two minutes.

Modes:
- NURSE may be asked for again as soon as nursing mode has ended.
- In a power cut the controller's clock and sensors run on, so nursing mode still times out.
- The workshop's commands and the reports work in an emergency and in a power cut.
- A group fails the leak test if it's under 50 mmHg when it's isolated, or then loses any air, even
  too little to show in `LEAKS`.
- A dummy, a power cut, START, NURSE, PACK or CPR abandons a leak test, and leaves no result. After a
  dummy the mattress alternates, and after a power cut it's idle.
- Packing takes at least one second, even on a flat mattress, and can finish in a power cut. A group
  that `GROUPS` shows at 0.0 may not be flat yet.

Clients:
- Other clients' commands take effect partway through a WAIT or a WATCH, and those that overlap add up.
- An alarm that sounds during a WATCH stops it, even if it has ended or been acknowledged by the time
  that the WATCH replies. It doesn't stop the clock or other clients' WAITs.
- In a flood of clients, a connection that hasn't yet sent a whole line may lose its place in under
  five seconds.
- HTTP's own PATCH, as in `PATCH /path HTTP/1.1`, is a web request too, and not a bad argument.
- A connection that opens as a browser's TLS or STUN handshake does is closed with no reply.
