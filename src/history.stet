// What the store holds after any number of datagrams, in terms of just those datagrams. Nothing
// here is built, and the server keeps no history.
part of state

// ## What a history says of one boot

spec fn announces(history: [Datagram], id: BootId, build: BuildId) -> Bool {
  any sent in history { sent.boot == id and sent.announced == build }
}

spec fn sends(history: [Datagram], id: BootId, sequence: Int, record: Record) -> Bool {
  any sent in history { sent.boot == id and carries(sent, sequence, record) }
}

// Whether they announce two builds, or have two different whole records under one sequence number.
spec fn contradict(a: Datagram, b: Datagram) -> Bool {
  (a.announced is some(first) and b.announced is some(second) and first != second)
    or any i in 0..a.records.size, j in 0..b.records.size {
      a.first_sequence + i == b.first_sequence + j
        and are_whole_and_differ(a.records[i], b.records[j])
    }
}

spec fn is_contradictory(history: [Datagram], id: BootId) -> Bool {
  any a in history, b in history { a.boot == id and b.boot == id and contradict(a, b) }
}

// ## A store that reflects a history

// It has taken in each datagram, and has no record, build or dispute that they don't account for.
spec fn State.reflects(self, history: [Datagram]) -> Bool {
  (every sent in history { @has_heard(sent) })
    and (every key: RecordKey {
      if @records.row(key) is some(stored) {
        @boots.row(key.0) is some(row) and sends(history, row.id, key.1, stored.record)
      }
    })
    and every number: Int {
      if @boots.row(number) is some(row) { is_grounded(history, row) }
    }
}

spec fn is_grounded(history: [Datagram], row: Boot) -> Bool {
  match row.build {
    :unannounced => true
    :known(build) => announces(history, row.id, build)
    :disputed => is_contradictory(history, row.id)
  }
}

// A new store reflects no datagrams. From there, `add_datagram` claims to reflect one more, and
// `add_dictionary` the same ones.
pub proof fn new_state_reflects_nothing() { claim State {}.reflects([]) }

// **A boot's build.** It's known exactly when the boot announced it and never contradicted itself.
// So order, repeats, other boots and uploads make no difference to it.
pub proof fn build_follows_from_history(
  state: State,
  history: [Datagram],
  number: Int,
  build: BuildId,
) {
  require state.is_valid(), state.has_unique_ids(), state.reflects(history)
  claim if state.boots.row(number) is some(row) {
    (row.build is :disputed) == is_contradictory(history, row.id)
  }

  claim if state.boots.row(number) is some(row) {
    (row.build == :known(build))
      == (announces(history, row.id, build) and not is_contradictory(history, row.id))
  }
}

// **No good record is left out.** Each whole record of a boot that isn't disputed is stored.
pub proof fn whole_records_are_stored(
  state: State,
  history: [Datagram],
  number: Int,
  sequence: Int,
  record: Record,
) {
  require state.has_unique_ids(), state.reflects(history)
  claim if state.boots.row(number) is some(row)
      and row.build is not :disputed
      and record.arguments() is not none {
    holds(state.records, number, sequence, record) == sends(history, row.id, sequence, record)
  }
}

proof fn reflects_one_more(before: State, after: State, history: [Datagram], sent: Datagram) {
  require before.is_valid(),
    before.reflects(history),
    after.has_heard(sent),
    after.adds_only(before, sent)
  claim after.reflects(history + [sent])
}
