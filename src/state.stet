// The stored data, and the rules that every change to it has to follow.
part state_terms, history

import server/saved_state
import server/store
import ./boot { Boot, Build }
import ./build_id { BuildId }
import ./chronicle { Chronicle, Entry, News }
import ./datagram { BootId, Datagram, Record }
import ./dictionary { Dictionary }

// How many different records are kept under one sequence number. A working unit sends one.
const max_versions = 16

// A record is only ever stored raw, and is decoded each time it's read. That's why it can't matter
// when the dictionary arrives.
pub data StoredRecord { received: Moment, record: Record }

// A boot's number, a sequence number and a version.
pub type RecordKey = (Int, Int, Int)

type Records = store.Table<RecordKey, StoredRecord, store.OnDisk>

data BootIndexes { id: store.Index<(u32, u64)> }

BootIndexes is store.Indexes<Int, Boot> {
  fn add_keys(edit self, _number: Int, row: Boot) { @id.add_unique((row.id.unit, row.id.nonce)) }
}

pub type State {
  dictionaries: store.Table<BuildId, Dictionary, store.OnDisk> = store.Table(),
  // Boots are numbered from 1, in the order that they are first heard from.
  boots: store.Table<Int, Boot, store.OnDisk, BootIndexes> = store.Table(),
  records: store.Table<RecordKey, StoredRecord, store.OnDisk> = store.Table(),
  pub readonly boot_count: Int = 0,
  pub readonly chronicle: Chronicle = chronicle.new(),
  // A folder may be older than the chronicle. Its records from this key on have yet to be entered.
  pub readonly first_unentered: RecordKey? = (1, 0, 0),
}

pub State is store.Tables

pub const database = saved_state.Database<State>.new()

pub State is saved_state.Stored {
  fn rules(before: State, after: State, edit tx: saved_state.Tx) {
    dictionaries_are_fixed = after.dictionaries.all_old_rows(before.dictionaries, _ => false)
    kept_dictionaries_are_fixed =
      tx.keeps_rule("a dictionary is never changed or removed", dictionaries_are_fixed)
    proved require kept_dictionaries_are_fixed

    records_are_fixed = after.records.all_old_rows(before.records, _ => false)
    kept_records_are_fixed =
      tx.keeps_rule("a record is never changed or removed", records_are_fixed)
    proved require kept_records_are_fixed

    builds_are_kept = after.boots.all_changes(before.boots, (_, old_boot, new_boot) => {
      was = old_boot else return true
      new_boot is some(now) and now.id == was.id and was.build.may_become(now.build)
    })

    kept_builds_are_kept = tx.keeps_rule("a boot never moves to another build", builds_are_kept)
    proved require kept_builds_are_kept

    if not tx.skips_proof {
      proved require if before.is_valid() { after.is_valid() }
    }
  }
}

pub proof fn new_state_is_valid() { claim State {}.is_valid() }

// ## Dictionaries

pub fn State.dictionary(self, build: BuildId) -> Frozen<Dictionary>? {
  claim identical(result?.value, @dictionaries.row(build))

  Frozen.of(try @dictionaries.get(build))
}

pub fn State.has_dictionary(self, build: BuildId) -> Bool { @dictionaries.has(build) }

// Goes through the builds that have a dictionary. With none, it returns the first.
pub fn State.build_after(self, build: BuildId?) -> BuildId? {
  @dictionaries.all().after(build).limit(1).keys().get(0)
}

pub type UploadOutcome = stored | unchanged | conflict

// A build keeps its first dictionary, so a build machine can safely send it again.
pub fn State.add_dictionary(edit self, dictionary: Dictionary) -> UploadOutcome {
  // A build's first dictionary is accepted, and after that only the same one.
  claim result == match (old @dictionaries).row(dictionary.build) {
    none => UploadOutcome.stored
    some(first) => if first == dictionary { :unchanged } else { :conflict }
  }

  // It's filed under its own build, and an upload touches no boot and no record.
  claim if result is not :conflict { @dictionaries.row(dictionary.build) == dictionary }
  claim @dictionaries.differs_only_at(old @dictionaries, dictionary.build)
  claim identical(self, State { ..old self, dictionaries: @dictionaries })
  claim every history: List<Datagram> { @reflects(history) == (old self).reflects(history) }

  if @dictionaries.get(dictionary.build) is some(first) {
    return if first == dictionary { :unchanged } else { :conflict }
  }

  @dictionaries.insert(dictionary.build, dictionary)
  :stored
}

// ## Boots and records

pub fn State.boots_between(self, first: Int, last: Int) -> List<(Int, Boot)> {
  @boots.all().from(first).through(last).to_list()
}

// Some of a boot's records, with the boot as it was at the same moment. An earlier copy of the boot
// wouldn't do, since these might be the very records that disputed it.
pub data Page { boot: Boot, records: List<(RecordKey, StoredRecord)>, next: RecordKey? }

// Returns none if the boot isn't wanted.
pub fn State.page(
  self,
  start: RecordKey,
  size: Int,
  is_wanted: fn(Boot) -> Bool,
  last_sequence: Int = Int.max_value(),
) -> Page? {
  // A page has only its own boot's records, each under its own key.
  claim if result is some(page) {
    @boots.row(start.0) == page.boot
      and every (key, stored) in page.records { key.0 == start.0 and @records.row(key) == stored }
  }

  // They're in order, so it has none twice.
  claim if result is some(page) {
    every i in 1..page.records.size { page.records[i - 1].0 < page.records[i].0 }
  }

  row = @boots.get(start.0) else panic("a numbered boot has a row")
  if not is_wanted(row) { return none }
  var records = @records.all()
    .under(start.0)
    .from(start)
    .through((start.0, last_sequence))
    .limit(size + 1)
    .to_list()
  next = if records.size > size { records.pop().map(it => it.0) } else { none }
  Page { boot: row, records, next }
}

// Records of any boots. As in a page, the boots are as they were at the same moment.
pub data Selection { boots: Map<Int, Boot>, records: List<(Entry, StoredRecord)> }

pub fn Selection.boot_of(self, entry: Entry) -> read Boot {
  @boots.get(entry.key.0) else panic("a selection has its records' boots")
}

// Keeps the entries' order, and leaves out those whose boot isn't wanted.
pub fn State.look_up(self, entries: [Entry], is_wanted: fn(Boot) -> Bool) -> Selection {
  // Each record is the one under its entry's key, and comes with its own boot.
  claim every (entry, stored) in result.records {
    @records.row(entry.key) == stored
      and result.boots.get(entry.key.0) is some(row)
      and @boots.row(entry.key.0) == row
  }

  var found = Selection { boots: Map(), records: [] }, unwanted = Set<Int>()
  for entry in entries {
    number = entry.key.0
    if unwanted.has(number) { continue }
    if not found.boots.has(number) {
      row = @boots.get(number) else panic("a numbered boot has a row")
      if not is_wanted(row) {
        unwanted.add(number)
        continue
      }

      found.boots[number] = row
    }

    found.records.push((entry, @records.get(entry.key) else panic("an entry has a record")))
  }

  found
}

// This has to be finished before any datagram is added, or its records would be entered twice.
pub fn State.enter_old_records(edit self, size: Int) {
  start = @first_unentered else return
  var records = @records.all().from(start).limit(size + 1).to_list(), news = News {}
  @first_unentered = if records.size > size { records.pop().map(it => it.0) } else { none }
  for (key, stored) in records { news.add_record(key, stored.received) }
  @chronicle.add(news)
}

pub data Arrival { sent: Datagram, received: Moment }

// Returns how many records were left out, for lack of room under their sequence numbers.
pub fn State.add_batch(edit self, batch: [Arrival]) -> Int {
  var news = News {}, left_out = 0
  for arrival in batch {
    left_out += @add_datagram(arrival.sent, arrival.received, edit news)
  }

  @chronicle.add(news)
  left_out
}

// Returns how many of its records were left out.
fn State.add_datagram(edit self, sent: Datagram, received: Moment, edit news: News) -> Size {
  spec was_valid = (old self).is_valid()
  claim if was_valid { @is_valid() }

  // Each record is stored under its own boot and sequence number, and any announcement counts.
  claim if was_valid { @has_heard(sent) }

  // It changes no other boot, makes up no record, and gives a boot no build but the announced one.
  claim if was_valid { @adds_only(old self, sent) }
  claim identical(@dictionaries, old @dictionaries)

  // The same datagram again changes nothing.
  claim if was_valid and (old self).has_heard(sent) and @has_unique_ids() {
    @has_same_rows(old self)
  }

  // So the store goes on reflecting all that it has heard. See history.stet for what follows.
  claim every history: List<Datagram> {
    if was_valid and (old self).reflects(history) { @reflects(history + [sent]) }
  } by {
    reflects_one_more(old self, self, history, sent)
  }

  number = @number_boot(sent.boot, received)
  var row = @boots.get(number) else panic("a numbered boot has a row")
  if row.id != sent.boot { panic("the index finds a boot by its own id") }
  earlier_build = row.build
  left_out = add_to_boot(edit @records, edit row, number, sent, received, edit news)
  if row.build != earlier_build { news.boots.push(number) }
  @boots.put(number, row)
  left_out
}

// `row` is the boot with this number. Returns how many records were left out.
fn add_to_boot(
  edit records: Records,
  edit row: Boot,
  number: Int,
  sent: Datagram,
  received: Moment,
  edit news: News,
) -> Size {
  spec was_tidy = has_tidy_versions(old records)
  spec had_no_clash = (old row).build is :disputed or has_no_clash(old records, number)
  claim row.id == old row.id and row.sequences_sent >= old row.sequences_sent
  claim (old row).build.may_become(row.build)
  claim keeps_rows(old records, records)
  claim every key: RecordKey {
    if (old records).row(key) is none and records.row(key) is some(stored) {
      key.0 == number and carries(sent, key.1, stored.record)
    }
  }

  claim if was_tidy {
    has_tidy_versions(records) and takes_in(records, number, row, sent)
  }

  claim if was_tidy {
    accounts_for(sent, old records, number, old row.build, row.build)
  }

  claim if was_tidy and had_no_clash { row.build is :disputed or has_no_clash(records, number) }
  claim if was_tidy and takes_in(old records, number, old row, sent) {
    identical(records, old records) and row == old row
  }

  if sent.announced is some(build) { row.build = row.build.after_announcement(build) }
  row.sequences_sent = max(row.sequences_sent, sent.first_sequence + sent.records.size)

  var left_out = 0
  for index, record in sent.records {
    invariant keeps_rows(old records, records)
    invariant every key: RecordKey {
      if (old records).row(key) is none and records.row(key) is some(stored) {
        key.0 == number
          and key.1 < sent.first_sequence + index
          and carries(sent, key.1, stored.record)
      }
    }

    invariant if was_tidy { has_tidy_versions(records) }
    invariant if was_tidy {
      every i in 0..index {
        is_settled(records, number, sent.first_sequence + i, sent.records[i], row.build)
      }
    }

    invariant if was_tidy and takes_in(old records, number, old row, sent) {
      identical(records, old records) and row == old row
    }

    sequence = sent.first_sequence + index
    if not add_record(edit records, edit row, number, sequence, record, received, edit news) {
      left_out += 1
    }
  }

  left_out
}

// Returns false if the record was left out.
fn add_record(
  edit records: Records,
  edit row: Boot,
  number: Int,
  sequence: Int,
  record: Record,
  received: Moment,
  edit news: News,
) -> Bool {
  spec was_tidy = has_tidy_versions(old records)
  claim row.id == old row.id and row.sequences_sent == old row.sequences_sent
  claim keeps_rows(old records, records)
  claim every key: RecordKey {
    if (old records).row(key) is none and records.row(key) is some(stored) {
      key.0 == number and key.1 == sequence and stored.record == record
    }
  }

  claim row.build == old row.build
    or (row.build is :disputed and clashes(old records, number, sequence, record))
  claim if was_tidy {
    has_tidy_versions(records) and is_settled(records, number, sequence, record, row.build)
  }

  claim if was_tidy { result == holds(records, number, sequence, record) }
  claim if was_tidy and has_no_clash(old records, number) {
    row.build is :disputed or has_no_clash(records, number)
  }

  claim if was_tidy and is_settled(old records, number, sequence, record, old row.build) {
    identical(records, old records) and row == old row
  }

  versions = versions_of(records, number, sequence)
  if versions.has(record) { return true }
  if versions.any(other => boot.records_clash(record, other)) { row.build = :disputed }
  if not has_room(versions, record) { return false }

  place = (number, sequence, versions.size)
  records.insert(place, StoredRecord { received, record })
  news.add_record(place, received)
  row.records += 1
  if versions.is_empty() { row.sequences_received += 1 }
  true
}

fn versions_of(records: Records, number: Int, sequence: Int) -> List<Record> {
  claim every version, record in result {
    records.row((number, sequence, version))?.record == record
  }

  claim records.row((number, sequence, result.size)) is none

  var found = List<Record>()
  while records.get((number, sequence, found.size)) is some(stored) { found.push(stored.record) }
  found
}

// The first whole record is kept even past the limit. It's the one that can be decoded, and without
// it a different whole record wouldn't be seen to clash.
fn has_room(versions: [Record], record: Record) -> Bool {
  versions.size < max_versions or (not record.is_torn() and versions.all(it => it.is_torn()))
}

// Returns the boot's number, and gives it one if it's new.
fn State.number_boot(edit self, id: BootId, now: Moment) -> Int {
  if @boots.find(it => it.id, (id.unit, id.nonce)) is some((number, _)) { return number }
  @boot_count += 1
  @boots.insert(@boot_count, Boot { id, first_heard: now })
  @boot_count
}
