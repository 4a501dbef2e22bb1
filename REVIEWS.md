# Reviews

## 2027-01-08: independent review
Read the spec, the code, the claims and the guards, and tried the built broker over TCP.

### Bugs, worst first
All four were seen in the built broker, and are fixed.

| Input | Right answer | What it did |
|-|-|-|
| A ready operator stops reading partway through a long `status`, and sends `unready 1`. Two seconds later the manager sends `go 1`. | `ERR not_ready`, since the ready isn't current. | The cue went. |
| A sheet has the department `manager:deputy`, whose operator sends `join P manager deputy:TOKEN`. | No admission. | They joined as the manager. |
| Cue 1 starts 2 after 100 ms and 4 after 200, and 2 starts 3 after 100. The same happens with no delays. | 1, 2, 3, 4, since 3 and 4 are due together, and a jump plays them in that order. | 1, 2, 4, 3, which left other settings than a jump gives. |
| A jump sends a department over 1 MB, as another manager puts a cue on standby. | The operator gets the settings. | `BYE too_slow`, in 8 tries of 10. |

### For the owner to decide
Each is an open question in NOTES.md.
- A confirmed cue went 8 seconds after its operator's cable was pulled. NOTES.md had promised 5, and now gives the real time.
- A confirmed cue went on the ready of a console that had read nothing for 15 seconds.
- After a restart, an old `ready 1 1` confirmed the new standby of cue 1.
- The token `4711` was guessed in 0.4 seconds from the same machine.
- With `go 1` and `go 4` in one packet, 4 went before 1's follow-on, which had no delay.

### Tried, with no bug found
- Sheets with repeated keys, nulls, wrong types, odd Unicode, a byte order mark, or cut short. A delay of `1.5` is accepted, as 1.5 ms. A sheet that's a link to a file outside the folder stops the broker from starting, with exit code 1.
- Lines of 1,024 and 1,025 bytes, HTTP, 3,000 commands at once, and a client that closes its side early.
- A full broker, with strangers holding its places, and with an operator pausing for over a minute in the middle of a line.
- A go at the same moment as a shutdown, an operator who floods the board, and an unready during a long chain of cues.

## 2027-01-08: second review, after heartbeats, pauses and short readies
Read the spec, the code and the claims, and tried the built broker over TCP. **No bug was found.**

### For the owner to decide
Each follows from what README.md or NOTES.md says, but could hurt a user. The worst is first.
1. **A short ready that's typed ahead outlasts a pause.** Scenery sent `ready 6` while 6 wasn't on standby, and its newline was held back, as by a slow network. The manager sent `pause`, `resume`, `standby 5` and `go 5`. The line then arrived and got `OK`, and the ship moved 4 seconds later. NOTES.md allows typing ahead, but its rule 12 says that no cue goes on a ready from before a pause, even one that was on its way. Should a pause stop these too, or should rule 12 leave them out?
2. **In a rehearsal loop, the short form only works the first time.** The manager sent `jump island`, `standby 5` and `go 5`, three times. Each time, scenery sent `ready 6` a second after its `STANDBY`. The first went. The others got `ERR stale_call`, and the cue was held. This is the open question in NOTES.md. The number that mends one run doesn't do for the next, and the countdown runs on while it's typed.
3. **A console that keeps its heartbeat is dropped as silent if the broker reads it late.** One sent `heartbeat 500` every 100 ms, and got `BYE silent` after the broker's process was stopped for 0.7 seconds. Load does the same, though only far beyond a real show. With 5,000 cues on standby and 200 consoles sending `heartbeat 500` every 250 ms, 62 to 131 of them were dropped within 5 seconds, and in some runs so was a console in another production. With 2,000 on standby, none was. No cue goes wrongly, but everyone has to join again. Should a line that's already waiting count?

These gaps, which the owner has already settled, are as described: a ready that's resent after a restart confirms a new standby, delays can leave another value than a jump does, and a manager's `pause` waits behind their own `go`. A pulled cable and guessing a token weren't tried again.

### Tried, with no bug found
- Two managers and six slow operators at once, on 20 random sheets, with cues named `ready`, `OK` and `1.5`, and an empty scene. In about 3,400 goes, none lacked its confirmation or came during a pause. Each accepted ready was for the call that its sender had seen, and each jump's settings were right.
- Both forms of ready after a go, a pause and a jump, with a tab or a carriage return, and with `+1` or `01` as the number. A `go` that's cut off before its newline does nothing.
- Delays from 0.0001 ms to 292 years, and out of range. Ten pauses moved a 1,500 ms delay by under 1 ms.
- Tokens that are empty, repeated or for an unknown role. A `PRODUCTION/ROLE` of 401 bytes in a `name:token` pair stops the broker from starting, since 255 is the limit there.
- 5,000 commands in one burst, and a flood of `status`, kept no heartbeat from being heard. When one cue started 499 others with the same delay, the last was 0.04 seconds late, and with 4,999 it was 3 seconds late.
