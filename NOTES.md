# Notes

## Open questions
- **Which departments does a confirmed cue require?** The spec doesn't say. Here it's every department that the cue changes.
- **If a department has two operators, must both be ready?** Here one is enough, so that a spare console doesn't hold up the show.
- **What if a delayed cue needs confirmation, and doesn't have it when its time comes?** Here it's held, and only the stage manager's `go` releases it. A late ready never starts it, since that would move scenery at a moment that nobody chose.
- **Does "in order" mean the sheet's order?** Here it does. Delays can make a performance run two cues the other way round, and if both change the same setting, a jump gives the value of the one that's lower on the sheet.

## Rules that must always hold
1. A cue that needs confirmation never goes, by hand or after a delay, unless each of its departments has an operator who is ready for this standby.
2. Once I've disconnected, my ready doesn't count, even if I come back.
3. After a jump, my department is sent exactly the settings that playing every earlier cue in order would leave.
4. Nothing that was pending before a jump goes after it.
5. A cue only goes from standby, and once for each standby. A delayed cue never goes early by itself.
6. I get the signals for my department's cues in my production, in order, and no others.
7. Only the stage manager calls cues, and only a department's own operators answer for it.
