# Notes

## Open questions
- **Which wins when an emergency deflation and a power cut meet?** The spec says that the first
  overrides every command, and that the second holds the air. Here the emergency wins, whichever
  came first, because chest compressions need a hard surface. Its valve is taken to be mechanical.
- **May nursing mode be asked for again as soon as it has ended?** Here it may. Asking while it's
  on doesn't extend it.

## Rules that must always hold
1. A group is never let down under the sleeper unless its neighbors are firm enough to carry them.
2. An emergency deflation always works, and no command stops it before the mattress is flat.
3. A power cut lets no air out, unless there's an emergency deflation.
4. Nursing mode always times out, and asking for it again doesn't put that off.
5. One leaking group never keeps the pump from the others.
6. A region is never reported as relieved when it wasn't.
7. The leak test names the groups that leak and no others, and never runs under a sleeper.
