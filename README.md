# Alternating air mattress

This program simulates a pressure-relieving mattress of the kind that a hospice lends out. The
mattress shifts a sleeper's weight among its air cells with one small pump, and tests itself for leaks
between loans. The workshop's software connects to it over TCP, places a dummy in the sleeper's stead,
raises the backrest and adds punctures. The figures are made up, and aren't clinical advice.

The mattress keeps four safety rules, and [all four are proved](#the-four-safety-rules):
1. Cells deflate only when the cells beside them can carry the load.
2. The extra-firm nursing mode always times out.
3. Emergency deflation overrides every other command.
4. A power cut closes the valves, which holds the air.

## Running it
    stet build
    tmp/main --listen 127.0.0.1:9000 --speed 0

`--speed` is how many simulated seconds pass in a real one, up to 3600. It's 1 by default, and at 0
only the commands `WAIT` and `WATCH` move time. The program exits with 2 for a bad option and with 1
if it can't listen, and says why on standard error.

The mattress has four **regions**: `head`, `back`, `seat` and `legs`. Each region's cells alternate
between two **groups**, so from head to foot the groups are `head_a`, `head_b`, `back_a` and so on to
`legs_b`. Weights are in kg, pressures in mmHg and times in seconds.

To try an example, start a new server as above, connect with any line-based client, and type the
lines that are marked `>`.

### Relieving a dummy
This puts a 70 kg dummy on the mattress and starts it. `REGIONS` shows the weight that the mattress
has found on each region, the pressure that it has chosen, and how long the region has gone without
*relief*, which is a full minute with the weight off its cells. `DUMMY` shows that all the weight is on
the `b` groups, and five minutes later on the `a` groups.

    > WEIGHT 70
    OK
    > START
    OK
    > WAIT 850
    OK
    > REGIONS
    OK 4
    head estimate=5.6 target=23.2 unrelieved=226
    back estimate=23.8 target=30.5 unrelieved=206
    seat estimate=29.4 target=32.8 unrelieved=186
    legs estimate=11.2 target=25.5 unrelieved=246
    > DUMMY
    OK 4
    head load=5.6 on_a=0.0 on_b=5.6 bottomed_out=no
    back load=23.8 on_a=0.0 on_b=23.8 bottomed_out=no
    seat load=29.4 on_a=0.0 on_b=29.4 bottomed_out=no
    legs load=11.2 on_a=0.0 on_b=11.2 bottomed_out=no
    > WAIT 300
    OK
    > DUMMY
    OK 4
    head load=5.6 on_a=5.6 on_b=0.0 bottomed_out=no
    back load=23.8 on_a=23.8 on_b=0.0 bottomed_out=no
    seat load=29.4 on_a=29.4 on_b=0.0 bottomed_out=no
    legs load=11.2 on_a=11.2 on_b=0.0 bottomed_out=no

### Finding a leak between loans
This makes a small hole in `back_b`. The leak test fills the empty mattress, closes every valve, and
names the group that loses pressure. After a patch, a second test passes. The workshop then
acknowledges the leak's alarm, and packs the mattress flat for its next loan.

    > PUNCTURE back_b 3
    OK
    > TEST
    OK
    > WAIT 1200
    OK
    > LEAKS
    OK 8
    head_a sound before=60.0 after=60.0
    head_b sound before=60.0 after=60.0
    back_a sound before=60.0 after=60.0
    back_b leaking before=57.5 after=52.4
    seat_a sound before=60.0 after=60.0
    seat_b sound before=60.0 after=60.0
    legs_a sound before=60.0 after=60.0
    legs_b sound before=60.0 after=60.0
    > PATCH back_b
    OK
    > TEST
    OK
    > WAIT 1200
    OK
    > LEAKS
    OK 8
    head_a sound before=60.0 after=60.0
    head_b sound before=60.0 after=60.0
    back_a sound before=60.0 after=60.0
    back_b sound before=57.1 after=57.1
    seat_a sound before=60.0 after=60.0
    seat_b sound before=60.0 after=60.0
    legs_a sound before=60.0 after=60.0
    legs_b sound before=60.0 after=60.0
    > ALARMS
    OK 1
    leak_back_b since=81 times=1 state=ended ended_at=1212
    > ACK all
    OK
    > PACK
    OK
    > WAIT 60
    OK
    > STATUS
    OK time=2460 power=on mode=idle
    > ALARMS
    OK 0

## How the mattress works
A controller runs the pump and the valves. It knows only what its sensors show.

**Loads.** A region's *load* is the weight on it. The controller *weighs* a region by timing how fast
its cells fill, which gives an *estimate* of the load. Until then it assumes the heaviest load that the
region is built for, and so fills it very hard.

**Pressures.** A group *can carry* its region's load if it has 0.4 mmHg for each kg. If neither group
can, the region has *sunk* to the bed frame. A group is *firm* at 15 mmHg more than the estimate needs,
and is filled to a *target* of 6 more than that. A group that's over 3 mmHg above its target has
*spare air*. A *flat* group has no air at all, and a *soft* one has only a little.

**Alternating.** The groups take turns to be *vented*, which lets their air out. The `a` groups have
the first five minutes of every ten as their *own five minutes*, and the `b` groups have the second.
A group's *neighbors* are the groups before and after it, and one of them is its *partner*, the other
group of its region. In its own five minutes, a group is vented for either of two reasons:
- Its neighbors are firm, and its partner isn't judged to leak too fast. So a group that can't be kept
  firm keeps its neighbors from being vented.
- It has spare air, wherever that came from and whatever state its neighbors are in. It then sheds
  just that air, and goes lower only for the first reason.

**Relief.** A group *rests* while it's at 5 mmHg or less beside a firm partner, or while there's no
dummy. A full minute's rest is *relief*, so a flat mattress gives a dummy none. A region's time without
relief is the longer of its two groups' times.

**Leaks.** A group with no hole is *sound*. The controller *measures* a group's leak in each second
that the group has air and its valve is closed. The leak test *isolates* the groups by closing them all.

**Idle.** An idle mattress holds its air, and doesn't start by itself even with a dummy on it.

## The protocol
A request is one line, in either case. The reply is `OK …` or `ERR word`, and a listing is `OK n`
followed by n lines.

| The workshop | |
|-|-|
| `WEIGHT 0..250` | Places a dummy. 0 takes it off. |
| `BACKREST 0..70` | Raises the backrest by degrees, which moves weight onto the seat. |
| `PUNCTURE group 1..1000` | Adds a hole that lets out that many ten-thousandths of the air a second. A group's holes may add up to 1000, or it's `ERR too_many_holes`. |
| `PATCH group` | Mends all of a group's holes. |
| `POWER on`, `POWER off` | Restores or cuts the power. |
| `WAIT 0..86400` | Skips ahead by that many seconds. |
| `WATCH 0..86400` | The same, but stops as soon as any alarm is sounding. It replies `OK waited=N`, with the seconds that it passed. |

| The controller's panel | | Refused with |
|-|-|-|
| `START` | Alternates. It also ends nursing mode, a test or packing. | |
| `NURSE` | Fills every group to 95 mmHg. After 20 minutes, it alternates. | `already_nursing` |
| `TEST` | Fills every group, isolates them for 5 minutes, and goes idle. It takes at most 20. | `occupied`, `already_testing` |
| `PACK` | Stops the pump, vents every group until all are flat, and goes idle. It takes at most a minute. | `occupied`, `already_packing` |
| `CPR` | Deflates every group at once, since chest compressions need a hard surface. Its valve needs no power. | Never |
| `RESET` | Ends an emergency, and alternates. | `no_emergency`, `still_deflating` |

In an emergency, `START`, `NURSE`, `TEST` and `PACK` get `ERR emergency`. Otherwise, in a power cut,
all but `CPR` get `ERR no_power`.

`PACK` takes over from idle, alternation, nursing mode or a test, which it abandons. `START`, `NURSE`,
`TEST` and `CPR` end the packing, with whatever air is left. So does a dummy, and the mattress then
alternates. A power cut closes the valves, and packing goes on when the power is back.

| Reports | |
|-|-|
| `STATUS` | The time, the power and the mode: `idle`, `alternating`, `nursing`, `testing`, `packing` or `emergency`. |
| `REGIONS` | Each region's estimated load (or `unknown`), target pressure (or `none`) and time without relief. |
| `GROUPS` | Each group's pressure, and whether its valve is `closed`, `filling`, `venting` or `dumping`. |
| `LEAKS` | Whether the latest test found each group `sound` or `leaking`, with its pressure before and after. Or `ERR still_testing`, or `ERR no_result`. |
| `DUMMY` | What the controller can't see: each region's real load, how its groups share it, and whether it has sunk to the bed frame. |
| `ALARMS` | The alarms that are listed. See below. |

A bad argument gets `ERR usage …`, and a blank line or an unknown command gets `ERR unknown_command`.
They change nothing, and the connection stays open. But an unknown command whose last word begins with
`HTTP/` is taken for a stray web request, and its reply closes the connection. So does
`ERR too_long`, for a line of over 256 bytes. Nothing after either line is ever carried out.

A server with too many clients replies `ERR full` and closes the connection. Silence alone never closes
one. But a full server makes room for a new client by closing one that has been silent for five seconds
or more, which is sent `ERR full` unasked.

A client may hang up without reading its replies. Every whole line that reached the server is still
carried out, in order, and so is a last CPR that has no newline. Any other unfinished line is dropped.
The same goes for a client that's cut off for leaving its replies unread for a minute.

The network sets a limit on that. A reply to a closed socket resets the connection, and whatever hadn't
yet arrived is lost. On Linux about 120 KB can wait for the server. Some systems also throw away what
had arrived but wasn't yet read, which may be all but the first 4 KB. To be sure of a CPR, read its `OK`.

Every client shares the one mattress. There's no sign-in, and nothing is saved, so a restart gives a
new, flat one.

## Alarms
The controller checks each cause by its own sensors, after every command and every simulated second,
in every mode, with or without power. Alarms move no air and change no mode.

| Name | Cause |
|-|-|
| `emergency` | The mode is emergency. |
| `power` | The power is off. |
| `idle` | A dummy is on an idle mattress. |
| `sunk_head` to `sunk_legs` | There's a dummy, and neither of the region's groups could carry 4 kg more than its estimated load. An unknown load counts as the most that the region can have. |
| `unrelieved_head` to `unrelieved_legs` | The region's time without relief is 2700 seconds or more. |
| `leak_head_a` to `leak_legs_b` | The group lost pressure the last time that its leak was measured. |

So a `leak` alarm changes only when its group is measured. A group that's flat, or whose valve is open,
raises none for a new hole, and keeps the one that it has after a patch.

An alarm is listed from the moment its cause holds. When the cause stops it has ended, but stays
listed. `ALARMS` gives them in the order above, each as `NAME since=T times=N` and then its state:
- `state=sounding`
- `state=silenced seconds_left=S`
- `state=ended ended_at=T`, with the time of its latest end

`since` is when it was listed, by `STATUS`'s clock. If an ended alarm's cause comes back, `since` stays
and `times` goes up by one.

`ACK name` acknowledges one alarm, or gets `ERR no_alarm` if it isn't listed. `ACK all` acknowledges
each that's listed, and is never refused. Both work in an emergency and in a power cut.
- A sounding alarm is silenced for 600 seconds, even if its cause stops and comes back meanwhile.
- A silenced alarm is left as it is, and gains no time.
- An ended alarm is taken off the list and forgotten, with any silence.

`WAIT` never stops for an alarm. `WATCH` stops for any that sounds, whichever client raised it, and
passes no time if one is sounding already.

## What's proved
The compiler proves these statements about the simulated air and the simulated clock, after any series
of commands and waits. You'll find nearly all of them as claims in src/bench.stet. They say nothing of
reading a line or writing a reply, which are only tested.

### The four safety rules
1. **A group is vented only while each of its neighbors can carry its own region's real load.** The
   one exception is spare air, and then the group can still carry the real load by itself. Two
   neighbors are never vented together, except in packing. The rule doesn't apply in an emergency.

   It covers only the second in which air is let out. A new hole, a heavier dummy or a leak in a power
   cut can still sink a region whose other group is already down.

2. **Nursing mode gives way to alternation after 20 minutes,** unless `START`, `TEST`, `PACK` or `CPR`
   ends it sooner. Only `NURSE` starts it, and nothing that's done during it adds time.

3. **`CPR` is always obeyed, and empties the mattress within 14 seconds,** with or without power. Only
   `RESET` ends the emergency, and only on a flat mattress.

   That holds once the line has been read. A connection's lines and replies go in order, so `CPR` waits
   behind its own connection's `WAIT` or `WATCH`. It also waits behind thousands of unread replies,
   until its client reads them, hangs up or is cut off. A client that gets `ERR full` can't send it.

4. **In a power cut, a group loses exactly what its holes let out,** unless there's an emergency. So a
   sound group keeps the air that it had.

### Commands
- A well-formed command is refused just when this page says, and then changes nothing.
- Only the workshop's commands change the dummy, the power or the holes.
- The program's own code doesn't panic, unless a count overflows. That takes 2^56 seconds or commands,
  and is checked at run time.

### Venting and filling
- While the mattress alternates and has power, a group is vented just as "Alternating" says above.
  It's vented at no other time except in packing, and no command moves its own five minutes.
- No group keeps spare air through ten unbroken minutes of alternating with power, whatever leaks. That
  goes by the target of the moment, so if a target falls, the group comes down again in its own five
  minutes. A power cut or an idle mattress holds the air for as long as it lasts.
- While there's power, a group that's over 3 mmHg below its target, and isn't being vented, gets some
  air within 160 seconds. Filling it may take several turns of the pump. The count leaves out its own
  five minutes, while no leak is known and its partner can carry the load.

### Weighing and relief
- The controller never takes a load to be more than 4 kg lighter than it is.
- While the mattress alternates and has power, no region goes over 160 seconds without an estimate,
  whatever leaks and however the dummy moves. That first estimate is within 3 kg.
- In the second when a flat group starts to fill, its region's estimate is right to within 200 g. The
  rest of the fill may revise it, and a leak can then make it a few kg too light.
- A region's time without relief is never less than the time since either of its groups really had the
  weight off it for a full minute. That takes an empty mattress, or a group at 5 mmHg or less whose
  partner can carry the real load.

### The leak test
- It runs only on an empty mattress that has power, and has its findings within 20 minutes unless it's
  abandoned.
- It blames every group that had a hole in any second of the isolation.
- It blames no group that was sound throughout the test, however badly the others leak. A group that's
  patched during the test, before the isolation, may get either verdict.

### Packing
- Only `PACK` starts it, and only an empty mattress is ever packing.
- The pump never runs meanwhile, and every group is vented while there's power.
- It takes at most 60 seconds, not counting power cuts. The mattress goes idle as soon as a second
  leaves every group flat, and time alone never fills it again.
- It changes no hole, no estimate and no finished test's findings.

### Alarms
- Whenever a region has really sunk, its `sunk` alarm is sounding or silenced.
- After ten unbroken minutes of alternating with power, every group that had a hole throughout has its
  `leak` alarm sounding or silenced, whatever else leaks. Short of that, a hole may raise no alarm,
  though `TEST` finds it.
- A group that has never had a hole is never judged to leak, and raises no `leak` alarm.
- An alarm is sounding or silenced just while its cause holds, and its `since`, `times` and `ended_at`
  are as described above. It doesn't leave the list until it has ended and is then acknowledged.
- An alarm whose cause holds is silent only within 600 seconds of an `ACK` that found it sounding.
- An `ACK` does to its alarms what's described above, and changes nothing else.
- A `WATCH` passes time in batches of up to 600 seconds. Within a batch, it stops as soon as an alarm is
  sounding, and for nothing else.

## What's only tested
These are checked on examples and on generated sessions, but not for every input. A *plain model* is a
slow, simple version of a rule, which shares no code with the program.

**The sleeper**
- The targets are right, and the groups reach them in time to take their rests. So a sleeper gets
  relief and doesn't sink, and the times without relief aren't too high.
- On a sound mattress, backrest moves a minute or more apart never keep a region from relief for 20
  minutes.
- The controller is right about which leaks are too fast, and a steady leak doesn't sink a region that
  has a sound group.

**The reports**
- Each alarm has the right name for its cause, a `leak` alarm goes by the latest measurement, and a
  sound mattress raises none. `ALARMS` is compared with a plain model.
- The pressures on the way down in packing agree with a plain model.
- A `WATCH` adds up its batches, and stops for an alarm that sounded between two of them.

**The server**
- Each line is parsed as this page says, and gets the right reply or word of refusal. The replies are
  compared with those of a simulation that's driven directly. The compiler does check that neither a
  connection nor the clock can swap in a new mattress.
- Blank and mistyped lines don't lose a later `CPR`, and a web request can't work the mattress.
- Hanging up loses no line, on both simulated and real sockets.
- Silence closes no connection, and silent clients don't keep a new one out of a full server.
- The clock keeps real time, clients can act at once, and `CPR` gets through a busy server promptly.

## Known limits
**A region whose groups both leak fast gets no extra pressure.** If other holes keep the pump busy, it
can sink, and its `sunk` alarm is the safeguard. With holes of 150 in both seat groups, and of 1000 in
`head_a` and `legs_b`, a 100 kg dummy's seat is on the frame for 3% of the time.

**An estimate can drift too high.** Only a region's first estimate, and one from a flat group, are
proved not to. Each move of the dummy may add some grams until the next weighing, and more on a soft
region. They mount up in a region that can't rest, so a restless day can make a 29 kg seat read over 45.
A move every second for minutes, on a soft region whose groups both leak, can leave it tens of kg too
high until it rests. Otherwise tests find the drift small: about 5 kg on a soft region that has a sound
group or is moved only a few times, and at most 8 kg in two hours of constant moves beside one hole.
