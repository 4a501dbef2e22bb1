# Reviews

## 2027-01-08: independent review
Read the spec, the code, the claims and the guards, and tried the built broker over TCP.

### Bugs, worst first
All four were seen in the built broker, and are fixed.

| Input | Right answer | What it did |
|-|-|-|
| A ready operator stops reading partway through a long `status`, and sends `unready 1`. Two seconds later the manager sends `go 1`. | `ERR not_ready`, since the ready isn't current. | The cue went. |
| A sheet has the department `manager:deputy`, whose operator sends `join P manager deputy:TOKEN`. | No admission. | They joined as the manager. |
| Cue 1 starts 2 after 100 ms and 4 after 200, and 2 starts 3 after 100. The same happens with no delays. | 1, 2, 3, 4, since 3 and 4 are due together, and a jump plays them in that order. | 1, 2, 4, 3, which left other settings than a jump gives. |
| A jump sends a department over 1 MB, as another manager puts a cue on standby. | The operator gets the settings. | `BYE too_slow`, in 8 tries of 10. |

### For the owner to decide
Each is an open question in NOTES.md.
- A confirmed cue went 8 seconds after its operator's cable was pulled. NOTES.md had promised 5, and now gives the real time.
- A confirmed cue went on the ready of a console that had read nothing for 15 seconds.
- After a restart, an old `ready 1 1` confirmed the new standby of cue 1.
- The token `4711` was guessed in 0.4 seconds from the same machine.
- With `go 1` and `go 4` in one packet, 4 went before 1's follow-on, which had no delay.

### Tried, with no bug found
- Sheets with repeated keys, nulls, wrong types, odd Unicode, a byte order mark, or cut short. A delay of `1.5` is accepted, as 1.5 ms. A sheet that's a link to a file outside the folder stops the broker from starting, with exit code 1.
- Lines of 1,024 and 1,025 bytes, HTTP, 3,000 commands at once, and a client that closes its side early.
- A full broker, with strangers holding its places, and with an operator pausing for over a minute in the middle of a line.
- A go at the same moment as a shutdown, an operator who floods the board, and an unready during a long chain of cues.

## 2027-01-08: second review, after heartbeats, pauses and short readies
Read the spec, the code and the claims, and tried the built broker over TCP. **No bug was found.**

### For the owner to decide
Each follows from what README.md or NOTES.md says, but could hurt a user. The worst is first.
1. **A short ready that's typed ahead outlasts a pause.** Scenery sent `ready 6` while 6 wasn't on standby, and its newline was held back, as by a slow network. The manager sent `pause`, `resume`, `standby 5` and `go 5`. The line then arrived and got `OK`, and the ship moved 4 seconds later. NOTES.md allows typing ahead, but its rule 12 says that no cue goes on a ready from before a pause, even one that was on its way. Should a pause stop these too, or should rule 12 leave them out?
2. **In a rehearsal loop, the short form only works the first time.** The manager sent `jump island`, `standby 5` and `go 5`, three times. Each time, scenery sent `ready 6` a second after its `STANDBY`. The first went. The others got `ERR stale_call`, and the cue was held. This is the open question in NOTES.md. The number that mends one run doesn't do for the next, and the countdown runs on while it's typed.
3. **A console that keeps its heartbeat is dropped as silent if the broker reads it late.** One sent `heartbeat 500` every 100 ms, and got `BYE silent` after the broker's process was stopped for 0.7 seconds. Load does the same, though only far beyond a real show. With 5,000 cues on standby and 200 consoles sending `heartbeat 500` every 250 ms, 62 to 131 of them were dropped within 5 seconds, and in some runs so was a console in another production. With 2,000 on standby, none was. No cue goes wrongly, but everyone has to join again. Should a line that's already waiting count?

These gaps, which the owner has already settled, are as described: a ready that's resent after a restart confirms a new standby, delays can leave another value than a jump does, and a manager's `pause` waits behind their own `go`. A pulled cable and guessing a token weren't tried again.

### Tried, with no bug found
- Two managers and six slow operators at once, on 20 random sheets, with cues named `ready`, `OK` and `1.5`, and an empty scene. In about 3,400 goes, none lacked its confirmation or came during a pause. Each accepted ready was for the call that its sender had seen, and each jump's settings were right.
- Both forms of ready after a go, a pause and a jump, with a tab or a carriage return, and with `+1` or `01` as the number. A `go` that's cut off before its newline does nothing.
- Delays from 0.0001 ms to 292 years, and out of range. Ten pauses moved a 1,500 ms delay by under 1 ms.
- Tokens that are empty, repeated or for an unknown role. A `PRODUCTION/ROLE` of 401 bytes in a `name:token` pair stops the broker from starting, since 255 is the limit there.
- 5,000 commands in one burst, and a flood of `status`, kept no heartbeat from being heard. When one cue started 499 others with the same delay, the last was 0.04 seconds late, and with 4,999 it was 3 seconds late.

## 2027-01-08: third review, of what the second left out
Read the spec and the code, and tried the built broker over TCP, with cables that come back, stalls, shutdowns and long use. **One bug was found, and it isn't fixed.**

### Bug: a console that has been disconnected still gets its `GO`, seconds late and during a pause
**Input.** On the tempest sheet, the manager sends `standby 6`, and scenery sends `ready 6 1` and `heartbeat 1000`. Then scenery's link drops for 2 seconds. (Use the socket filter in test/pulled_cable.py, and take it off with `SO_DETACH_FILTER`.)

| Seconds | What happens |
|-|-|
| 0 | Scenery's link drops. |
| 0.2 | The manager's `go 6` gets `OK`, rightly, since scenery's time isn't up. |
| 1.0 | Scenery is dropped as silent. The manager gets `CREW lights=0 sound=0 scenery=0`, sends `pause`, and gets `PAUSED`. |
| 2.0 | The link comes back. The `GO` is still queued on the broker's machine, and scenery has none of it. |

**Right answer.** Scenery never gets that `GO`. NOTES.md says that a client that's disconnected as silent or too slow "loses whatever was still queued for it, since a late go is worse than none".

**What it did.** At 3.6 seconds, scenery got `GO 6 ship=out` and then `BYE silent`, with no `PAUSED`, in 5 tries of 5. So the ship moves 2.6 seconds after the manager saw its operator leave and stopped the show. It also happened with a link that was down for 1.5 or 3 seconds, but not for 4.5.

A console that has stopped reading gets the same. With a 4 KB receive buffer, and a jump's 40 KB of settings ahead of the `GO`, it read that `GO` 3 seconds after being dropped as silent. One that was dropped as too slow read it 2 seconds after.

### For the owner to decide
The worst is first.
1. **After a stall, an `unready` or a `pause` that's behind a heartbeat is overtaken by what came later.** Scenery was ready for 7, and sent a `heartbeat` and then `unready 7` while another production's `pause` held the broker for 0.4 seconds (5,000 cues pending, 200 consoles). The manager sent `go 7` 0.2 seconds after the `unready`. The cue went in 8 tries of 8, and in none of 8 without that `heartbeat`. With the broker's process stopped for half a second, follow-on 6 also went on an `unready`, or ahead of a `pause`, that was sent 0.3 seconds before it was due. An idle broker had the order right with a gap of 0.2 ms. No rule promises an order between connections, but README.md tells every console to send heartbeats. Should a cue wait for lines that have already arrived?
2. **A jump moves scenery during a pause, with nobody ready.** After `jump storm`, `pause` and `jump island`, scenery got `SETTINGS ship=in trap=shut`. That's the change of cue 2, which needs confirmation. NOTES.md allows it, but people walk on stage during a pause. Should README.md tell a console not to act on `SETTINGS` until `RESUMED`, or until its operator agrees?
3. **A follow-on can go for just one of its departments during a shutdown.** Cue 4 was given to lights as well as sound, and was counting down at SIGTERM, while sound had sent part of a line. The manager and lights got `BYE shutting_down` at once. Sound then got `GO 4 track=thunder`, with no manager left to stop it. Should countdowns stop when a shutdown begins?
4. **A token with a space in it can never join.** The broker starts with no warning, and the `join` gets `ERR join_first`. Should it refuse to start?

A console with no heartbeat, whose link was down for 3 seconds, stayed connected and got its `GO` 3.2 seconds late, followed by `PAUSED`. That's within the 5 seconds that NOTES.md gives it.

### Tried, with no bug found
- An `unready`, a disconnect, a `pause`, a `cancel` or a `jump` that arrives during a stall, with no line ahead of it. Each came before a later `go`, and before a follow-on that fell due later. So did a disconnect behind a heartbeat.
- 20,000 rounds of joining, answering, a go and a reset connection. Memory stayed under 4 MB, no file was left open, and the idle broker used no processor time.
- 62,000 connections from strangers in 8 seconds, with wrong tokens, HTTP, telnet codes and long lines, while nobody read the log. A 1,500 ms delay was under 1 ms late.
- 500 productions counting down at once, a restart on the same port, and a short delay followed by the longest one, through a pause. A chain of 500 delays of 20 ms ended 0.17 seconds late.
- A sheets folder that's reached through a link, or that holds a link to one of its own sheets or a file whose name isn't UTF-8. Tokens in the JSON form. A `confirm` that's misspelled, or isn't true or false, stops the broker from starting.
