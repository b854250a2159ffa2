// Says which records have each listed time, and what each save added. An index on the records would
// slow the saving by a third, so this has one row for all that a save adds in a millisecond.
import server/store
import ./span { Span }
import ./state { RecordKey }

pub type Chronicle {
  // The key is a listed time and a save's number. Saves are numbered from 1.
  by_time: store.Table<(Int, Int), Row, store.OnDisk> = store.Table(),
  by_save: store.Table<Int, Save, store.OnDisk> = store.Table(),
  pub readonly save_count: Int = 0,
}

pub Chronicle is store.Tables { may edit }

data Row { keys: List<RecordKey> }

// `boots` has those whose build it changed, by an announcement or a dispute.
pub data Save { times: List<Int>, boots: List<Int> }

pub fn new() -> Chronicle { Chronicle {} }

// What one save adds.
pub data News { keys_by_time: Map<Int, List<RecordKey>> = Map(), boots: List<Int> = [] }

pub fn News.add_record(edit self, key: RecordKey, received: Moment) {
  @keys_by_time.get_or_insert(received.ms(), []).push(key)
}

pub fn Chronicle.add(edit self, news: News) {
  if news.keys_by_time.is_empty() and news.boots.is_empty() { return }
  @save_count += 1
  @by_save.insert(@save_count, Save { times: news.keys_by_time.keys(), boots: news.boots })
  for time, keys in news.keys_by_time { @by_time.insert((time, @save_count), Row { keys }) }
}

// ## Reading

pub fn Chronicle.saves(self, first: Int, last: Int) -> List<Save> {
  @by_save.all().from(first).through(last).values()
}

pub data Entry { time: Int, key: RecordKey, save: Int }

pub type Direction = oldest_first | newest_first

// The entries at one end of a span, and the part of the span that's left.
pub data Stretch { entries: List<Entry>, rest: Span? }

// Returns about `size` entries, in TIMELINE's order or its reverse. It never stops partway through
// a millisecond, since a later save's record may come first there.
pub fn Chronicle.stretch(self, span: Span, direction: Direction, size: Int) -> Stretch {
  var entries = List<Entry>(), rest: Span? = none
  var rows = @by_time.all().from(span.since).before(span.until)
  if direction is :newest_first { rows = rows.reversed() }
  for row in take rows {
    (time, save) = row.key()
    if entries.size >= size and entries.last()?.time != time {
      rest = match direction {
        :oldest_first => Span { ..span, since: time }
        :newest_first => Span { ..span, until: time + 1 }
      }

      break
    }

    for key in row.value().keys { entries.push(Entry { time, key, save }) }
  }

  entries.sort_by(it => (it.time, it.key))
  if direction is :newest_first { entries.reverse() }
  Stretch { entries, rest }
}
