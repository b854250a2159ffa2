# Compact Log Expander
This server collects tiny binary log records from the dashboard units on test benches, and turns them back into readable messages.

A unit has little bandwidth for logging, so it sends only a message number and packed arguments, over UDP. A build machine uploads each firmware build's *dictionary*, which gives each number its wording and types. The server works out which build each *boot* of a unit was running. Engineers then read, filter and watch the text over TCP. Records are stored raw and decoded when they're read, so those whose dictionary hasn't arrived just wait for it.

## Try it
Build the server and start it. It keeps what it collects in the folder data, and Ctrl-C stops it.

    stet build
    tmp/main --collect 127.0.0.1:5140 --listen 127.0.0.1:5141 --data data

In another terminal, have a made-up unit send five records. The server then wants its build's dictionary, so upload that and read the text. The last record is two bytes short, so it stays raw and is marked.

    $ demo/unit.py
    $ demo/ask.py WANTED
    build=a1b2c3d4 boots=1 records=5
    OK 1
    $ demo/ask.py UPLOAD demo/dictionary.json
    OK stored a1b2c3d4
    $ demo/ask.py READ unit=7 show=text
    Started in WVWZZZ1KZ6W000001
    4 km/h in reverse, lamps left|right
    112 km/h in drive, lamps fog
    Cells at [3710, 3698, 4205] mV and 21.5 °C
    message=2 misfit: <5800>
    OK 5

You can filter by the arguments' values, and a mistyped name is refused.

    $ demo/ask.py 'READ show=text WHERE speed > 100 AND lamps has fog'
    112 km/h in drive, lamps fog
    OK 1 undecoded=1
    $ demo/ask.py 'READ WHERE spede > 100'
    ERR condition 1 the name spede is unknown

You can also compare two boots. Here the unit runs again as boot 2, and `diff` finds no difference.

    $ demo/unit.py
    $ diff <(demo/ask.py READ boot=1 show=text) <(demo/ask.py READ boot=2 show=text)

`demo/ask.py WATCH unit=7` prints that unit's records as they come, until you press Ctrl-C.

## A record's line
Without `show=text`, every record has a whole line like this one, whatever its message says:

    2027-01-07T14:32:16.412Z unit=7 boot=1 seq=2 message=2 ok: 112 km/h in drive, lamps fog

It begins with the record's *listed time*, which is when it arrived, by the server's clock and in UTC. Then come its unit, its boot, its sequence number, its message number and a mark. A decoded record has the mark `ok`, and then its message. A raw record shows its arguments in hex, after one of these marks:

| Mark | |
|-|-|
| `no_dictionary` | Its build's dictionary hasn't arrived |
| `unannounced` | Its boot hasn't said which build it runs |
| `disputed` | Its boot announced two builds, or sent two different whole records under one sequence number |
| `unknown_message` | The dictionary doesn't have its number |
| `misfit` | It has too few or too many bytes for its arguments |
| `torn` | The datagram ended partway through it. The hex is all that came, from the message number on |

## What a unit sends
Numbers are little-endian. The server never answers a datagram.

| Bytes | A datagram |
|-|-|
| 2 | `L1` |
| 4 | The unit's number |
| 8 | A random number that the unit picks at each boot |
| 4 | The first record's sequence number. They count from 0 in each boot, and a unit picks a new random number before they'd wrap |
| 1 + n | n, and then n bytes of the build's id, up to 32. With n = 0 it announces no build |
| the rest | Any number of records: a message number (2 bytes), the size of the arguments (1 byte), and the arguments |

One announcement covers its whole boot, including records that came before it. It may be lost, so a unit should repeat it now and then. Datagrams may come twice or out of order.

## Dictionaries
[demo/dictionary.json](demo/dictionary.json) shows the whole format. A message's text declares its arguments as `{name:type}`, in the order that they're packed, with no padding. `{{` and `}}` are plain braces.

| Type | Packed as |
|-|-|
| `u8` `u16` `u32` `u64` `i8` `i16` `i32` `i64` `f32` `f64` | A number |
| `bool`, `char` | One byte |
| A name in `enums` | Its `base`, an integer type. `names` gives each value one name |
| A name in `flags` | Its `base`, an unsigned type. `names` gives bits' positions, from 0 |
| `type[4]` | That many items |
| `type[]` | A byte that counts the items, and then the items |

An array of `char` is UTF-8 text.

## Requests
A request is one line. A reply is any number of lines, and then one that begins with `OK` or `ERR`.

| Request | |
|-|-|
| `UPLOAD size` | Followed by that many bytes of JSON. Answers `OK stored` once it's on disk, `OK unchanged` for a repeat, `ERR conflict` if the build has a different dictionary, or `ERR dictionary` and the mistake |
| `READ [selectors] [WHERE conditions]` | Records, by boot and then by sequence number |
| `TIMELINE [selectors] [WHERE conditions]` | The same lines in order of listed time, with ties in READ's order |
| `UNDECODED [selectors]` | Just the records that are still raw |
| `WATCH [selectors] [WHERE conditions]` | Records as they're saved, until the client sends a line. See [Watching](#watching) |
| `BOOTS` | Each boot, numbered in the order that they were first heard from, with its build and how many records it has and has lost |
| `WANTED` | The builds that were announced but have no dictionary |
| `STATUS` | Since the start: datagrams, those with an unreadable header, and records that are still unsaved or were [dropped](#when-the-disk-fails). A datagram with no records counts as one, so once it says `unsaved=0`, listings have every datagram that wasn't dropped |

### Selectors
The selectors are `unit=` (one, or a list such as `7,8`), `boot=`, `build=`, `message=`, `from=` (a sequence number), `since=`, `until=`, `limit=` and `show=`.

`limit=N` keeps the first N lines. TIMELINE can take `last=N` in its place, which keeps the last N, still oldest first. If N is reached, `undecoded=` counts only the raw records that were passed on the way from that end.

`since=` and `until=` go by a record's listed time. `since=` includes its moment, and `until=` doesn't. Each takes a time as it's listed, with or without milliseconds, or an age such as `90s`, `5m`, `2h` or `1d`. Like `from=`, they narrow `undecoded=` and play no part in refusing a filter.

### Conditions
A condition is three words, such as `gear = reverse`, and `AND` joins several. Write a value as a listing shows it, and quote it as in a shell. The operators are `=`, `!=`, `<`, `<=`, `>`, `>=`, and `has` for flags or part of a text. An integer is compared with the number exactly as it's written, even with a fraction or an exponent. An array passes if any item does, or for `!=` if none is equal, and `cells[0]` picks one item. `undecoded=` on the last line counts the raw records that the conditions couldn't look into.

A filter that fits no message is refused. Its candidates are the messages in the dictionaries of the boots that `unit=`, `boot=` and `build=` choose, logged or not, and with `message=` just those of that number. A condition fits a message that has an argument of its name, if the index and the value suit that argument. An index needs an array other than text, and has to be below its size if that's fixed.

| An argument or item that's | Takes |
|-|-|
| Text or `char` | Any value, but not `<`, `<=`, `>` or `>=` |
| An integer | Any number, even one outside its range |
| A float | Any number, `NaN`, `Infinity` or `-Infinity` |
| An enumeration or a bool | Any number, one of its own names, or `unknown(N)` for an integer N |
| Flags | Numbers and its own names, joined by `\|` |

If there are candidates and none fits all the conditions, the whole reply is `ERR condition N` and a reason, and the connection stays open. N counts from 1, and is the first condition that no candidate fits along with those before it. The reason names the argument and says what's wrong. If some of the chosen boots have no dictionary, it says how many, since the filter may be right for them.

## Showing just the text
`show=full` is the default. With `show=text`, a decoded record's line is just its message, and an empty message is an empty line. A raw record keeps its number and mark, as in `message=2 misfit: <5800>`. `show=` changes nothing else: the records, their order, the counts, refusals and a watch's own lines stay the same.

A message that would pass for another line keeps its number and mark too, as in `message=4 ok: ERROR: too hot`. That's one which:
- begins with `OK` or `ERR`, as a reply's last line does
- is `watching`, with or without spaces after it
- begins with `disputed unit=`, and goes on to `boot=`
- begins with `message=`, or with a time and `unit=`, and goes on to `ok:` or a raw record's mark

## Watching
`WATCH` takes `unit=`, `boot=`, `build=`, `message=`, `since=`, `show=` and conditions. With `since=`, it first lists what TIMELINE would. Then it sends the line `watching`, and stays open. Its records are those saved after it began, from new boots too, and with `since=`, all from that time on.
- Each is shown within a second of when READ with the same words would list it, even if that takes a late announcement or upload. Those that become ready together come in TIMELINE's order.
- One that's shown as `unannounced` or `no_dictionary` is shown once more when its dictionary can be used. Nothing else is repeated.
- If a boot that it has shown becomes disputed, it sends `disputed unit=U boot=B` once, before any more of that boot's records.
- Any line from the client ends it, and isn't run as a request. What's ready is shown first. The last line is `OK` and the number of record lines sent. With conditions, its `undecoded=` counts the watch's selected records that are still raw. The connection then takes requests again.
- A quiet watch is never closed as idle, and a shutdown closes it without waiting. It's closed if it goes [unread](#reading-slowly).

A unit may next boot any build. So a watch's candidates come from every uploaded dictionary, or only that of `build=`, narrowed by `message=`. Its filter is checked at the start. If it has shown no record, it's checked again at the end, where a refusal replaces the `OK`.

## Reading slowly
A reply or a watch is closed as unread only when the client has taken none of it for 30 minutes. The server sees that through the client's system, which reports reading in steps of 100 to 500 KB. So **the slowest pace that's safe is 500 bytes a second**, or about 8 short lines. That's for a receive buffer of up to 6 MB. A larger one takes larger steps, and one of 32 MB needs 3 KB a second.

A shutdown waits up to 4 s for a reply to be read.

## Room for waiting records
Records wait in memory until they're saved. A datagram that doesn't fit is dropped and counted as it arrives. One that's waiting is never dropped for lack of memory, and the dictionaries that watches and listings hold make way for it.

| With a memory limit of | The room is |
|-|-|
| 128 MB or more | 64 MiB. That counts each record as its bytes and 64 more, and 256 for each datagram |
| Under 128 MB | The same, but the datagrams' own bytes, and 256 more for each, may also take only **a quarter of the limit** |

The limit is `STET_MEMORY`, as in `STET_MEMORY=128M`, or else the container's or the machine's. An MB of it is 1,048,576 bytes. The server doesn't start with under 32.

## When the disk fails
The server stays up, and each record that it has taken in is saved, counted in `unsaved=` or counted in `dropped=`. A request that meets a bad read gets `ERR down`.

| If | Datagrams |
|-|-|
| The disk is full, or a write is slow or fails | Wait, for as long as it takes. Those that don't [fit](#room-for-waiting-records) are dropped |
| A read is slow | Wait for it, up to a minute |
| A read fails, or takes over a minute | Those that were being saved together are tried again in halves, and one that meets a bad read by itself is dropped. The others are saved |

The server can't tell a passing I/O error from lasting damage, so it doesn't try a dropped datagram again. Its unit may send it again, and until then its announcement doesn't count, and `BOOTS` may not count its records as lost.

**Lasting damage gets worse.** At first it spoils only what's saved near it, which for a flipped bit among the records is a boot or two. But the store can't merge a damaged file with newer ones, so some millions of records later all saving stops. Then datagrams wait until they're dropped, and uploads get `ERR down`, though the sound records can still be read. A restart doesn't help. The log names the file once a read or a merge has met the damage, so act on it then:
1. Stop the server. If saving has stopped already, kill it, since it would try for 10 s to save each batch that's waiting.
2. Copy the file of that name into `store/` in the data folder, from a backup. Such a file never changes once it's written, so nothing that was saved is lost.
3. If no backup has that file, move the data folder aside. Put a whole backup in its place, or start with none, and upload the missing dictionaries again. A second server, on other ports, can still list the old folder's sound records.

To make a backup, stop the server and copy its data folder.

## Limits
**Units and builds**
- A unit must pick a new random number at each boot. One that can't be trusted to must announce its build in every datagram, or its records may get an earlier boot's words.
- There's no sign-in or encryption, so keep both ports on the benches' own network. Anyone who can reach them may upload, read and speak for any unit.
- A dispute is final. One datagram with a boot's unit and random number that announces another build makes all of that boot's records raw for good, even those that were shown as text.
- A dictionary is never replaced. A wrong upload is mended by a new build with a new id.
- A message that's too large for any record is still accepted, so that the build's other messages can be read.

**Keeping records**
- Records that are still waiting are lost in a crash, and at a SIGHUP, which the server gets when its terminal is closed. `BOOTS` may then still say `lost=0`.
- SIGTERM or Ctrl-C shuts the server down, which takes as long as it takes to save the records that are still waiting.
- Requests share a core with collecting, so near the [top pace](#speed) a few long searches can fill the room for waiting records, and then more are dropped.
- If the store's journal is cut short after a crash, the server starts without the records that were in the missing part, and only its log tells of that.
- Nothing is ever removed.
- The first start on a data folder from before TIMELINE goes through all of its records before it listens, which takes up to 2 s for each million and needs some room on the disk. If it's interrupted, the next start goes on from there. Earlier releases can't open the folder afterward.

**Answers that can mislead**
- `build=` leaves out a disputed boot without a hint, even from `UNDECODED` and `undecoded=`. Look in `BOOTS`, or ask by `unit=` or `boot=`.
- `show=text` gives no sign of a lost record, and a torn copy adds a line, so check `BOOTS` before you blame the firmware for a difference between two boots.
- With `show=text`, a unit's free text can read as another message, or as any line at all with an invisible character in front.
- A value that fits but that no record can equal isn't refused. `gear = unknown(0x7)` doesn't find `unknown(7)`, `gear = unknown(0)` doesn't find `park`, and `lamps has left|1.5` finds nothing. Each answers `OK 0`.
- `has` on a plain number is taken as `=`, so `status has 4` doesn't find 5.
- Your shell takes a value's quotes off before demo/ask.py sees them, so put the whole request in double quotes, as in `demo/ask.py "READ WHERE note = 'ok\x0d\x0a'"`.
- If the server's clock is set back to before a watch's `since=`, that watch skips new records without a word. Once the clock has been ahead, `TIMELINE last=` goes on giving the records from then.

**Long requests**
- A watch or a listing may be cut off, with no `ERR` line, when there's no memory for its next read. That can happen with a limit of 128 MB if it needs a large dictionary while long records fill the room for waiting ones, or with 32 MB in a burst of a million short records. Its records are still saved. To catch up, connect again once `STATUS` shows that `unsaved=` has come down, and repeat the request. Give a watch a `since=` from before the first one began, and it lists all that you missed, along with what you had seen.
- A plain `READ` may never end if one of its boots logs faster than you read. With `since=`, or as `TIMELINE`, it does end.
- A search that finds nothing runs to its end, even after its client has left.
- A request that goes by time looks through every boot's records in its span, even with `boot=`. With 40,000,000 records stored, `TIMELINE boot=1` took 12 s where `READ boot=1` took 0.02 s.

## Speed
These were measured on one core.

- **Collecting.** The server took in 20,000 datagrams a second, of ten records each, for 20 s without loss. It was falling behind, and in three runs 350,000 to 610,000 records were still waiting at the end. The room holds about 700,000 such records, so that pace is for bursts. A slower machine filled the room and dropped records within the 20 s.
- **Searching.** With 2,000,000 records stored, a whole search took 0.8 s, and `TIMELINE last=20` or a span of 1,000 records took 1 to 16 ms. Going through all of them in time order took 5 to 12 s, so READ is the quicker way to search everything.
- **Watching.** Twenty watches kept up with 20,000 records a second, but not with 30,000. A late upload's records go out at about that pace too, so a great many take over a second.
- **Dictionaries.** The largest take up to a second and 330 MB to upload, and add up to a fifth of a second each time that a listing loads one. One of 10,000 messages with three arguments each takes about 6 MB of memory, and 28 of those fit side by side in a limit of 256 MB.

## What's proved
A proof covers every input, where a test tries only some. The proofs here cover reading a datagram, storing it, decoding a record and writing its line. The steps between those are only tested, which limits every promise below:
- **Getting a datagram to the store.** One that's lost or dropped on the way counts for nothing, not even toward a dispute.
- **Reading an upload.** The proofs take a dictionary's arguments, and each type's width and sign, as the server understood them.
- **Putting a reply together.** That's finding each stored record once, loading its stored dictionary, and labeling its line with the right time, unit, boot and sequence number.
- **The disk.** Only tests show that `OK stored` waits for it, and that what was confirmed or shown survives a crash, a power failure or a full disk.

The proofs also trust the storage library, and assume that only this server has written the data folder. They don't cover one that's been damaged or edited.

**A record is never decoded with another build's dictionary.**
- A datagram is accepted exactly when its header is good. It's read with the unit, boot, sequence number and build that were written in it, and reading it can't crash.
- Whatever order datagrams come in, a boot is disputed exactly when it announced two builds or sent two different whole records under one sequence number. Otherwise it has the build that it announced, if any.
- A boot never moves to another build, and a dispute is final. A datagram changes only its own boot.
- READ, UNDECODED and TIMELINE decode a record only with a dictionary of its boot's build.
- A watch decodes a record only with a dictionary of the build that it remembers for that boot.
- It's only tested that a watch remembers the right build and hears of a dispute in time, and that `last=` picks the right records.

**A late upload gives the same text.**
- Storing a dictionary changes no boot or record, and storing a datagram changes no dictionary. So a boot's build depends on the datagrams alone, and so do its whole records unless it's disputed.
- It's only tested that the text which you read is then the same.

**A record is decoded only if it fits exactly.**
- Every byte after a good header ends up in a record. Only a datagram's last record can be torn, and only by being too short.
- Given its build's dictionary, a whole record of a known message is decoded if its bytes exactly fit the arguments, and is a misfit if they don't.
- Each argument is read from its own bytes, with none skipped or shared. A plain integer that isn't in an array gets the number that its bytes stand for.
- The values of arrays and of the other types are only tested, and so is how values and wording are joined into a message.

**Records are kept, once each.**
- Each record is stored under its own boot and sequence number, unless 16 others are there. Even then a whole record is left out only if its boot is disputed.
- No record is stored that wasn't sent, or stored twice under its number. The same datagram again changes no boot or record.
- A stored record is never changed or removed.

**Dictionaries are kept.**
- A build's first dictionary is stored, and is never changed or removed. A later one is a repeat if it's the same, and a conflict if it isn't.

**A unit can't forge a line.**
- Only dictionaries with printable wording are accepted. With those, a record that's shown makes exactly one line, whatever its bytes.
- That line can't begin with `OK` or `ERR`. It has no control character, line or paragraph separator, or mark that overrides or isolates the direction of text. The same goes for a watch's `disputed` line, and for the lines that `BOOTS` and `WANTED` list.
- With `show=text`, a record's line is never `watching` or a watch's `disputed` line. It begins with `message=` and a raw record's mark exactly when the record is raw.
- These are about a line's bytes, and not how it looks. [Limits](#limits) says how free text can still fool a reader.
- It's only tested that a watch sends its lines unchanged, that escaping loses nothing and covers the other direction marks, that a reply's last line is right, and that a bare message can't pass for a line with `ok:` or for a full line.

**Two boots with one log have the same text.**
- With `show=text`, a record's line depends only on its bytes and what they were decoded to, and not on its time, unit, boot or sequence number. A decoded record's line ends with its whole message.
- It's only tested that two such boots' whole listings are the same, and that the right messages keep their number and mark.

**A bad read doesn't end the server.**
- Every change to the store is made in a task of its own.
- It's only tested that this keeps the server up, and that each record is then saved or counted.

**Lack of memory drops no waiting record.**
- The function that decides what to do about a failed save never chooses to drop records for lack of memory, even at a shutdown.
- A datagram may then be saved in parts. Each part keeps its boot, announcement and time, and its records keep their sequence numbers.
- It's only tested that a shortage is recognized as one, that the save is then tried again, and that the parts have every record once.

## What's checked as it runs
These aren't proved, but the server tests them each time that it relies on them.
- No two boots have the same unit and random number. What's proved of a boot's build, of its whole records and of a repeated datagram depends on this.
- A datagram is filed under a boot with its own unit and random number.
- Each record in the index of times is in the store.
- A float is written in printable ASCII.

## What's only tested
Everything else is only tested. The tests in src/ cover what follows, most of them by running the whole server on a simulated network, disk and clock.
- Selectors, conditions and limits choose the right records, and `BOOTS`, `WANTED` and `STATUS` count rightly. Once nothing is unsaved, listings have every datagram that wasn't dropped.
- A filter that fits no message is refused with the right reason, in whatever order dictionaries and records came. One with no `!=` that would find a record is never refused.
- A whole timeline has exactly READ's lines, even if the clock is set back. A watch misses no record and shows none twice as text, even when it's far behind.
- `show=` changes only how a record's line is written, and a whole line has all of its parts.
- After a flipped bit, a garbled file or a stalled read, the server stays up and each record is saved or counted.
- A reply may go unread for 30 minutes.
- Whole days on the benches agree with a plain model of the server. They have generated dictionaries of every type, late uploads, torn and repeated datagrams, disputes, filters, timelines, watches and restarts.

The scripts in test/ run the built server on real sockets.
- It takes the largest inputs and many clients at once, goes on collecting during long requests, and opens a data folder from before TIMELINE.
- With 2,000,000 records stored, a timeline's end or a short span takes under a tenth of a whole search's time.
- Large dictionaries and builds that run side by side cost a few loads each, under several memory limits.
- Every waiting record is saved after a burst, under memory limits from 32 MB, with dictionaries in use, a full disk or a shutdown.
- It goes on saving after a flipped bit, or after reads that strace makes fail.

The scripts in slow/ take minutes or need a quiet machine, so they're run by hand. They check that watches stay within a second of the traffic, that a slow reader gets its whole reply, and that waiting records are saved with 30,000,000 already stored. The slowest safe pace of reading, and a client that takes over 30 minutes to read the end of a reply, were only tried by hand.

To run the proofs and all the tests but those in slow/:

    stet prove --thorough
    stet test --thorough --scripts
