# Notes

## Rules that must always hold
1. A cue that needs confirmation never goes, by hand or after a delay, unless each of its departments has an operator who is ready for this standby.
2. Once I've disconnected, or my console has been silent for its heartbeat's time, my ready doesn't count, even if I come back.
3. A console is never dropped as silent before its time is up, or without having sent a `heartbeat`. Once it has been dropped as silent or too slow, or for a line that's too long, no signal that was still waiting for it reaches it.
4. After a jump, my department is sent exactly the settings that playing every earlier cue in order would leave. Nothing that was pending goes, unless it gets a new standby.
5. A cue only goes from standby, and once for each standby. A delayed cue never goes early by itself.
6. I get the signals for my department's cues in my production, in order, and no others.
7. Only the stage manager calls cues, and only a department's own operators answer for it. My ready, in either form, only answers for me, and for the cue that it names.
8. My `go` never overtakes a follow-on that's already due. No cue overtakes an `unready` or a `pause` that had already reached the broker, within README.md's limits.
9. From `PAUSED` until `RESUMED`, no cue goes in my production, and none of that time counts toward a delay. No cue goes afterward on an answer to a standby from before the pause, even one that was still on its way. This leaves out a ready that's typed ahead of its `STANDBY`.
10. No cue goes once a shutdown has begun.

## Other rules

### Calling cues
- The manager may put any cue on standby, in any scene and even if it has gone before. Only `jump` makes up for skipped cues.
- A production may have several managers, and a department several operators. Each operator gets all of the department's signals, and can take back only their own ready. One ready operator is enough for a department.
- A cue that needs no confirmation goes even if a department is absent or isn't ready.
- A short ready can be stale whether or not its cue needs confirmation. Only an accepted ready with a newer call number mends that, and `status` doesn't. The other reasons for refusing it come before `stale_call`.
- While a `go` waits for the crew's lines or for follow-ons, that manager is sent nothing, and then gets it all as one message. Everyone else is served as usual. If the standby that the `go` was sent for ends meanwhile, the answer is `ERR not_on_standby`, even if the cue has a new one. If the show is paused meanwhile, it's `ERR paused` instead, even if the show has already been resumed.

### Follow-ons
- A follow-on's delay counts from when its lead really went. Countdowns carry on with no manager connected, and a late ready never starts a cue that has been held.
- The follow-ons that one `go` leads to keep the order that the sheet's delays add up to, so one may wait for another that's running late, and isn't due until that one has had its turn. Those that are due together go in the sheet's order.
- A follow-on can be put on standby before its lead goes, and keeps the readiness that it gathers. `go` starts it early. Canceling it doesn't stop a later go of its lead from starting it, and a lead that goes again restarts its countdown.

### Jumps and pauses
- A jump starts no follow-ons. The cue that it names isn't played or put on standby, so the manager calls it by hand, even if it's a follow-on.
- Until the first jump, `status` reports only the settings that cues have changed, so a restarted broker doesn't send the stage back to its opening state.
- A pause leaves pending cues in their order, and a held cue still waits for `go` after `resume`. Follow-ons that are due freeze with 0 left, and all of them then keep the order that they would have had with no pause.
- A pause lasts until any manager sends `resume`, even through a jump or with nobody connected. Meanwhile every command but `go` works as usual, and the readies that are given stand through another `pause` and the `resume`.

### Slow, silent and dropped clients
- A client counts as disconnected once its machine hasn't answered for 5 seconds, and the first signal that it misses starts that time again. It's also dropped when a write to it has been stuck for 5 seconds, or when it's 1 MB behind, leaving out its longest waiting message and what's already being written. No cue counts the ready of one that's that far behind.
- A client's lines aren't read while a write to it waits. A ready operator who goes unheard like that for a tenth of a second or so is dropped as too slow, even with no cue waiting, since they may be taking the ready back.
- A heartbeat's time counts from when a line is read, so a line that arrived in time doesn't save its console if it was behind a write, or the broker was stalled or busy. A manager isn't silent while their own `go` waits for follow-ons.
- A client that closes its own side, or gets `BYE shutting_down`, is still sent what had been written to it.

### Starting, joining and stopping
- Sheets and tokens are read once, at startup. Files that start with a dot or don't end in .json are ignored.
- A client that doesn't join in time is closed with no message. Once it has joined, a line that isn't a command gets an error and leaves the connection open. A heartbeat's MS is written in digits alone, with no sign.
- A public address gets 30 wrong tokens and then one every 2 seconds, with `try_later` in between. A token of 16 bytes or more is always checked, so guessing can't lock out the crew. Private addresses aren't limited.
- A full broker turns newcomers away, and nobody who has joined loses their place.
- A shutdown begins when the broker notices the signal. A cue that's due just as a stalled broker continues may go first, for all of its departments.
