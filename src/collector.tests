import runtime
import ./dictionary { Dictionary }
import ./library { Library }
import ./unit { packet, record }

test "dictionaries give way to datagrams only if they pile up while memory is short"
    with Inbox = inbox.new(none), Library = library.new() {
  loan = library.borrow("aa")
  _ = loan.dictionary(build => Frozen.of(Dictionary { build, types: Map(), messages: Map() }))
  is_short = each(false, true)
  count = each(10, 10_000)
  runtime.simulate_memory_shortage(is_short)
  for _ in 0..count { take_in(packet(7, 99, 0, [], record(1))) }
  expect (Library.find("aa") is none) == (is_short and count == 10_000)
  expect Inbox.counts() == inbox.Counts { datagrams: count, unsaved: count }
}
