# Notes

## Rules that must always hold
1. A cue that needs confirmation never goes, by hand or after a delay, unless each of its departments has an operator who is ready for this standby.
2. Once I've disconnected, my ready doesn't count, even if I come back.
3. After a jump to a scene or a cue, my department is sent exactly the settings that playing every earlier cue in order would leave.
4. Nothing that was pending before a jump goes after it, unless it gets a new standby.
5. A cue only goes from standby, and once for each standby. A delayed cue never goes early by itself.
6. I get the signals for my department's cues in my production, in order, and no others.
7. Only the stage manager calls cues, and only a department's own operators answer for it.
8. My `go` never overtakes a follow-on that's already due.
9. Once my console has been silent for its heartbeat's time, no cue goes on my ready.
10. A console is never disconnected as silent before its time is up, or without having sent a `heartbeat`.
11. From `PAUSED` until `RESUMED`, no cue goes in my production, by hand or after a delay, and none of that time counts toward a delay.
12. No cue goes on an answer to a standby that was given before a pause, even one that was still on its way. This leaves out a ready that's typed ahead of its `STANDBY`.
13. My short ready only answers for me, and for the cue that it names.
14. A console that always sends call numbers gets exactly the answers that it got before there was a short ready.
15. Once my console has been dropped, no signal that was still waiting for it reaches it.
16. No cue goes once a shutdown has begun.
17. No cue overtakes an `unready` or a `pause` that had already reached the broker, within README.md's limits.

## Other rules
- The manager may put any cue on standby, in any scene and even if it has gone before. Only `jump` makes up for skipped cues.
- A production may have several managers, and a department several operators. Each operator gets all of the department's signals, and can take back only their own ready.
- A confirmed cue requires every department in it, and one ready operator of each is enough.
- A short ready gets `stale_call` if a go, a cancel, a jump or a pause has ended an earlier call of that cue while its sender was connected, as after a pause or when a cue is run again. The broker can't tell which call it answers, and cues that need no confirmation are treated the same. That lasts until they answer, by its number, a call of any cue that was given out after that ending. Nothing else shows that they've seen it, not even `status` or a refused ready. The other reasons for refusing come first.
- A short ready that's typed ahead of its `STANDBY` counts if it arrives after the cue is on standby, as one with a guessed call number does, even with a pause in between.
- A follow-on that lacks its confirmation when it's due is held, and waits for the manager's `go`. A late ready never starts it.
- A cue that needs no confirmation goes even if a department is absent or isn't ready.
- A follow-on's delay counts from when its lead really went. Countdowns carry on with no manager connected, unless the show is paused.
- The follow-ons that one `go` leads to keep the order that the sheet's delays add up to, so one may wait for another that's running late, and isn't due until that one has had its turn. Those that are due together go in the sheet's order.
- While a `go` waits for follow-ons or for the crew's lines, that manager is sent nothing, and then gets it all as one message. Everyone else is served as usual. If the standby that the `go` was sent for ends meanwhile, the answer is `ERR not_on_standby`, even if the cue has a new one. If the show is paused meanwhile, it's `ERR paused` instead, even if the show has already been resumed.
- A follow-on can be put on standby before its lead goes, and keeps the readiness that it gathers. `go` starts it early. Canceling it doesn't stop a later go of its lead from starting it, and a lead that goes again restarts its countdown.
- A jump counts every earlier cue as played, in the sheet's order and including those that need confirmation, and starts none of their follow-ons. Its settings aren't a go, and wait for no ready. The cue that it names isn't played or put on standby, so the manager calls it by hand, even if it's a follow-on.
- A pause doesn't wait for follow-ons that are due. They freeze with 0 left, and after `resume` all follow-ons keep the order that they would have had with no pause.
- A manager's `pause` doesn't overtake their own `go` that's waiting for follow-ons, since each connection's commands are carried out in order. Behind thousands of cues that can take seconds. Another manager's `pause` acts at once.
- A pause sends no `CANCEL`. Pending cues keep their order, and a held cue stays held, and still waits for `go` after `resume`. Pausing again changes nothing, so the readies that were given during a pause stand, as they do on `resume`.
- During a pause, `standby`, `cancel`, `jump`, `ready`, `unready` and heartbeats work as usual. It lasts until any manager sends `resume`, even through a jump or with nobody connected. A restarted broker isn't paused.
- Call numbers start at 1 after a restart, and every `ready` is a new answer.
- Until the first jump, `status` reports only the settings that cues have changed, so a restarted broker doesn't send the stage back to its opening state.
- A client counts as disconnected once its machine hasn't answered for 5 seconds. The first signal that it misses starts that time again, so without a heartbeat, a lost cable can take about 10 seconds to notice. Its ready stands until then. A client with no heartbeat may stay silent for as long as it likes, so a frozen program on a working machine keeps its ready.
- It's also disconnected when a write to it has been stuck for 5 seconds, or when it's 1 MB behind, and a go never counts the ready of one that's that far behind. The 1 MB leaves out the longest message that's waiting for it, and what's already being written.
- A client's commands wait while a write to it does. If that keeps a ready operator from being heard for a tenth of a second or so, they're disconnected as too slow, since they may be taking the ready back.
- A line that's waiting behind a write hasn't been read, so it doesn't start a heartbeat's time again. A manager isn't silent while their own `go` waits for follow-ons.
- A heartbeat that's read too late doesn't save its console, even if it arrived in time and the broker was stalled or busy.
- A heartbeat's MS is written in digits alone, with no sign.
- A client that's dropped as silent or too slow, or for a line that's too long, loses whatever hadn't reached its machine, since a late go is worse than none. One that closes its own side, or gets `BYE shutting_down`, is still sent what had been written to it.
- A shutdown begins when the broker notices the signal. A cue that's due just as a stalled broker continues may go first, for all of its departments.
- A client has 60 seconds from connecting to join, or it's closed with no message. Once it has joined, a line that isn't a command gets an error and leaves the connection open.
- A token under 16 bytes gets only a warning at startup.
- A public address gets 30 wrong tokens and then one every 2 seconds, with `try_later` in between. A token of 16 bytes or more is always checked, so guessing can't lock out the crew. Private addresses aren't limited.
- A full broker turns newcomers away, and nobody who has joined loses their place.
- Sheets and tokens are read once, at startup. Files that start with a dot or don't end in .json are ignored.
