// The terms that the claims in state.stet use. They follow README.md and NOTES.md, and are never
// built. Keep them apart from the code that they judge.
part of state

// ## The records under one sequence number

spec fn holds(records: Records, number: Int, sequence: Int, record: Record) -> Bool {
  any key: RecordKey {
    key.0 == number and key.1 == sequence and records.row(key)?.record == record
  }
}

spec fn are_whole_and_differ(a: Record, b: Record) -> Bool {
  a.arguments() is not none and b.arguments() is not none and a.bytes != b.bytes
}

spec fn clashes(records: Records, number: Int, sequence: Int, record: Record) -> Bool {
  any key: RecordKey {
    key.0 == number
      and key.1 == sequence
      and records.row(key) is some(other)
      and are_whole_and_differ(record, other.record)
  }
}

// A record can be left out only if 16 others have its sequence number. If it's whole, one of those
// has to be a different whole record.
spec fn is_crowded_out(records: Records, number: Int, sequence: Int, record: Record) -> Bool {
  (record.arguments() is none or clashes(records, number, sequence, record))
    and any key: RecordKey {
      key.0 == number and key.1 == sequence and key.2 == 15 and records.row(key) is not none
    }
}

// Whether the store has done all that it should about a record of a boot with this build.
spec fn is_settled(
  records: Records,
  number: Int,
  sequence: Int,
  record: Record,
  build: Build,
) -> Bool {
  holds(records, number, sequence, record)
    or (is_crowded_out(records, number, sequence, record)
      and (record.arguments() is none or build is :disputed))
}

spec fn keeps_rows(before: Records, after: Records) -> Bool {
  every key: RecordKey {
    if before.row(key) is some(row) { after.row(key) == row }
  }
}

// ## Valid states

spec fn State.is_valid(self) -> Bool {
  @boot_count >= 0
    and (every number: Int {
      (@boots.row(number) is not none) == (1 <= number <= @boot_count)
    })
    and (every key: RecordKey {
      if @records.row(key) is not none { 1 <= key.0 <= @boot_count }
    })
    and has_tidy_versions(@records)
    and (every build: BuildId {
      if @dictionaries.row(build) is some(row) { row.is_printable() }
    })
    and every number: Int {
      if @boots.row(number) is some(row) {
        row.build is :disputed or has_no_clash(@records, number)
      }
    }
}

// The records under a sequence number are all different, and their versions count from 0.
spec fn has_tidy_versions(records: Records) -> Bool {
  every key: RecordKey {
    if records.row(key) is some(later) {
      key.2 >= 0 and every version in 0..key.2 {
        records.row((key.0, key.1, version)) is some(earlier) and earlier.record != later.record
      }
    }
  }
}

spec fn has_no_clash(records: Records, number: Int) -> Bool {
  every key: RecordKey {
    if key.0 == number and records.row(key) is some(stored) {
      not clashes(records, number, key.1, stored.record)
    }
  }
}

// The index on `id` refuses a change that would make this false, but a proof can't see into an
// index that's on disk. So the claims that need it say so.
spec fn State.has_unique_ids(self) -> Bool {
  every a: Int, b: Int {
    if @boots.row(a) is some(first) and @boots.row(b) is some(second) and first.id == second.id {
      a == b
    }
  }
}

// ## One datagram

spec fn carries(sent: Datagram, sequence: Int, record: Record) -> Bool {
  index = sequence - sent.first_sequence
  0 <= index < sent.records.size and sent.records[index] == record
}

// Whether a boot and its records already take account of everything in a datagram.
spec fn takes_in(records: Records, number: Int, row: Boot, sent: Datagram) -> Bool {
  (if sent.announced is some(build) {
    row.build == :known(build) or row.build is :disputed
  } else {
    true
  })
    and row.sequences_sent >= sent.first_sequence + sent.records.size
    and every index, record in sent.records {
      is_settled(records, number, sent.first_sequence + index, record, row.build)
    }
}

spec fn State.has_heard(self, sent: Datagram) -> Bool {
  any number: Int {
    @boots.row(number) is some(row)
      and row.id == sent.boot
      and takes_in(@records, number, row, sent)
  }
}

// Whether a datagram is reason enough for a boot's build to go from `was` to `now`. `records` is
// what was stored before it came.
spec fn accounts_for(
  sent: Datagram,
  records: Records,
  number: Int,
  was: Build,
  now: Build,
) -> Bool {
  now == was or match now {
    :unannounced => false
    :known(build) => was is :unannounced and sent.announced == build
    :disputed => (was is :known(build) and sent.announced is some(other) and other != build)
      or any index, record in sent.records {
        clashes(records, number, sent.first_sequence + index, record)
      }
  }
}

// Whether nothing is lost, and all that's new is this datagram's own, in its own boot.
spec fn State.adds_only(self, before: State, sent: Datagram) -> Bool {
  keeps_rows(before.records, @records)
    and (every key: RecordKey {
      if before.records.row(key) is none and @records.row(key) is some(stored) {
        @boots.row(key.0)?.id == sent.boot and carries(sent, key.1, stored.record)
      }
    })
    and every number: Int {
      @boots.row(number) == before.boots.row(number)
        or (@boots.row(number) is some(now)
          and now.id == sent.boot
          and match before.boots.row(number) {
            some(was) => was.id == now.id
              and was.sequences_sent <= now.sequences_sent
              and accounts_for(sent, before.records, number, was.build, now.build)
            none => accounts_for(sent, before.records, number, :unannounced, now.build)
          })
    }
}

spec fn State.has_same_rows(self, other: State) -> Bool {
  (every number: Int { @boots.row(number) == other.boots.row(number) })
    and identical(@records, other.records)
    and @boot_count == other.boot_count
}
