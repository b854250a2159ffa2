import ./datagram { BootId, Datagram, Record }

test "a full inbox counts what it drops, and has room again once a batch is taken" {
  records = List.filled(250, Record { bytes: List.filled(258, u8(255)) })
  sent = Datagram {
    boot: BootId { unit: 1, nonce: 1 },
    first_sequence: 0,
    announced: none,
    records,
  }

  var inbox = new_inbox()
  while inbox.counts().dropped == 0 { inbox.add(Arrival { sent, received: Moment.epoch() }) }
  expect inbox.weight <= max_inbox_weight
  expect inbox.counts().unsaved + 250 == inbox.counts().datagrams * 250

  expect inbox.take_batch()?.size == 4
  inbox.add(Arrival { sent, received: Moment.epoch() })
  expect inbox.counts().dropped == 250
}

test "a datagram with no records counts as one, whether it waits or is dropped" {
  sent = Datagram {
    boot: BootId { unit: 1, nonce: 1 },
    first_sequence: 0,
    announced: "aa",
    records: [],
  }

  arrival = Arrival { sent, received: Moment.epoch() }
  var inbox = Arrivals { weight: max_inbox_weight - weight_of(arrival) }
  for _ in 0..3 { inbox.add(arrival) }
  expect inbox.counts() == Counts { datagrams: 3, unsaved: 1, dropped: 2 }
}
