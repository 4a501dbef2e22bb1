# Reviews

## 2027-01-08: independent review
Read the spec, the code, the claims and the guards, and tried the built broker over TCP.

### Bugs, worst first
All four were seen in the built broker, and are fixed.

| Input | Right answer | What it did |
|-|-|-|
| A ready operator stops reading partway through a long `status`, and sends `unready 1`. Two seconds later the manager sends `go 1`. | `ERR not_ready`, since the ready isn't current. | The cue went. |
| A sheet has the department `manager:deputy`, whose operator sends `join P manager deputy:TOKEN`. | No admission. | They joined as the manager. |
| Cue 1 starts 2 after 100 ms and 4 after 200, and 2 starts 3 after 100. The same happens with no delays. | 1, 2, 3, 4, since 3 and 4 are due together, and a jump plays them in that order. | 1, 2, 4, 3, which left other settings than a jump gives. |
| A jump sends a department over 1 MB, as another manager puts a cue on standby. | The operator gets the settings. | `BYE too_slow`, in 8 tries of 10. |

### For the owner to decide
Each is an open question in NOTES.md.
- A confirmed cue went 8 seconds after its operator's cable was pulled. NOTES.md had promised 5, and now gives the real time.
- A confirmed cue went on the ready of a console that had read nothing for 15 seconds.
- After a restart, an old `ready 1 1` confirmed the new standby of cue 1.
- The token `4711` was guessed in 0.4 seconds from the same machine.
- With `go 1` and `go 4` in one packet, 4 went before 1's follow-on, which had no delay.

### Tried, with no bug found
- Sheets with repeated keys, nulls, wrong types, odd Unicode, a byte order mark, or cut short. A delay of `1.5` is accepted, as 1.5 ms. A sheet that's a link to a file outside the folder stops the broker from starting, with exit code 1.
- Lines of 1,024 and 1,025 bytes, HTTP, 3,000 commands at once, and a client that closes its side early.
- A full broker, with strangers holding its places, and with an operator pausing for over a minute in the middle of a line.
- A go at the same moment as a shutdown, an operator who floods the board, and an unready during a long chain of cues.
