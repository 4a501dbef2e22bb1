// What a cue waits for, and what ends that wait. Whether a manager calls the cue or its countdown
// ends, these come first, in this order:
//
// 1. The lines that have arrived from managers and ready operators are carried out, since one may
//    be a pause or an unready. src/roll_call.stet does the asking, and limits how long that takes.
// 2. Clients that are silent or too slow are dropped, so that their readies don't count.
// 3. If a follow-on is due ahead of the cue, that one goes or is held, and the wait starts again.
//
// A shutdown ends the wait, and no cue goes. A manager's go is also refused if there's been a pause
// since it was read, or, once no follow-on is due, if the standby that it was for has ended.
part of broker

// Waits for the crew's lines. Returns false if no cue may go any more, because a shutdown has begun
// or the task is canceled.
fn wait_before_cue(production: Str) -> Bool {
  roll_call.wait_for_crew(production) and not listener.is_stopping()
}

pub fn possible_objectors(production: Str) -> List<ClientId> {
  shared_state.read(Shared, broker => broker.shows.at(production).possible_objectors())
}

// ## A manager's go

// A go that fails with this gets no answer.
pub data ShuttingDown {}

// A go, and how its show stood when it was read. That may change while the go waits for the crew's
// lines or for follow-ons.
data WaitingGo {
  cue: Word,
  call: Call?,  // It's none if the cue wasn't on standby.
  pause_count: Int,
}

// A go is postponed if a follow-on was due, which has gone or been held in its place.
type Progress = done | postponed

fn wait_and_go(production: Str, client: ClientId, cue: Word) fails ShuttingDown {
  go = shared_state.read(Shared, broker => broker.read_go(production, cue))
  loop {
    if shared_state.read(Shared, broker => broker.is_manager(production, client)) {
      RollCall.report(client, :excused)  // Their own later lines wait behind the go.
      if not wait_before_cue(production) { fail ShuttingDown {} }
    } else if listener.is_stopping() {
      fail ShuttingDown {}  // Anyone else's go waits for nothing, since it's only refused.
    }

    progress =
      shared_state.change(Shared, (broker, tx) => broker.try_go(edit tx, production, client, go))

    // As in wait_for_deadline, the sleep lets other clients be served between the cues of a long
    // chain.
    if progress is :done or tasks.sleep(0ms) is not :woke { return }
  }
}

fn Broker.read_go(self, production: Str, cue: Word) -> WaitingGo {
  show = @shows.at(production)
  WaitingGo { cue, call: show.call_of(cue), pause_count: show.pauses.count }
}

fn Broker.is_manager(self, production: Str, client: ClientId) -> Bool {
  @shows.at(production).crew.get(client)?.role == :manager
}

// Answers the go, unless a follow-on has to come first.
fn Broker.try_go(
  edit self,
  edit tx: Tx,
  production: Str,
  client: ClientId,
  go: WaitingGo,
) -> Progress {
  claim stays_within(old self, self, production)
  claim before Broker.run(_, _, _, sender, sent, _) { sender == client and sent == :go(go.cue) }

  now = Clock.monotonic()
  @drop_silent_clients(edit tx, production, now)

  // This comes before the test for slow clients, since the manager has been sent nothing while they
  // waited.
  if @is_manager(production, client) and @shows.at(production).pauses.count != go.pause_count {
    @tell(edit tx, client, protocol.refusal_line(:paused))
    return :done
  }

  @drop_slow_clients(edit tx, production)
  if @is_manager(production, client) {
    edit show = @shows.at_to_edit(production)
    if show.next_countdown() is some(next) and next.due <= now {
      show.end_countdown(now)
      show.hear_from(client, now)  // It isn't the manager's fault that no more is being read.
      @announce(edit tx, production)

      // Nothing is written to the manager until the go is answered, so this mustn't make them slow.
      @outboxes.at_to_edit(client).count_as_one_message()
      return :postponed
    }

    // If the cue went meanwhile, a later follow-on may have put it on standby again.
    if go.call is some(call) and show.call_of(go.cue) != call {
      @tell(edit tx, client, protocol.refusal_line(:not_on_standby))
      return :done
    }
  }

  @run(edit tx, production, client, :go(go.cue), now)
  :done
}

// ## A countdown

// Starts a production's delayed cues as they fall due, until a shutdown begins.
fn run_countdowns(production: Str) {
  while wait_for_deadline(production, show => show.next_countdown()?.due)
      and wait_before_cue(production) {
    shared_state.change(Shared, (broker, tx) => broker.end_countdown(edit tx, production))
  }
}

pub fn Broker.end_countdown(edit self, edit tx: Tx, production: Str) {
  claim stays_within(old self, self, production)

  now = Clock.monotonic()
  @drop_silent_clients(edit tx, production, now)
  @drop_slow_clients(edit tx, production)
  @shows.at_to_edit(production).end_countdown(now)
  @announce(edit tx, production)
}
