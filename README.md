# Compact Log Expander
A collector that turns tiny binary log records back into readable messages. Dashboard units send a message number and packed arguments over UDP. Build machines upload each firmware build's dictionary over TCP, where engineers also read and filter the text. Records are stored raw and decoded when they're read, so those whose dictionary hasn't arrived just wait for it.

## Try it
    stet build
    tmp/main --collect 127.0.0.1:5140 --listen 127.0.0.1:5141 --data data

In another terminal, where each record's line also begins with the time that it arrived:

    $ demo/unit.py
    $ demo/ask.py WANTED
    build=a1b2c3d4 boots=1 records=5
    OK 1
    $ demo/ask.py UPLOAD demo/dictionary.json
    OK stored a1b2c3d4
    $ demo/ask.py READ unit=7
    unit=7 boot=1 seq=0 message=1 ok: Started in WVWZZZ1KZ6W000001
    unit=7 boot=1 seq=1 message=2 ok: 4 km/h in reverse, lamps left|right
    unit=7 boot=1 seq=2 message=2 ok: 112 km/h in drive, lamps fog
    unit=7 boot=1 seq=3 message=3 ok: Cells at [3710, 3698, 4205] mV and 21.5 °C
    unit=7 boot=1 seq=4 message=2 misfit: <5800>
    OK 5
    $ demo/ask.py 'READ WHERE speed > 100 AND lamps has fog'
    unit=7 boot=1 seq=2 message=2 ok: 112 km/h in drive, lamps fog
    OK 1 undecoded=1

There's no sign-in or encryption, so keep both ports on the benches' own network.

## What a unit sends
Numbers are little-endian. The server never answers a datagram.

| Bytes | A datagram |
|-|-|
| 2 | `L1` |
| 4 | The unit's number |
| 8 | A random number that the unit picks at each boot |
| 4 | The first record's sequence number. They count from 0 in each boot, and a unit picks a new random number before they'd wrap |
| 1 + n | n, and then n bytes of the build's id, up to 32. With n = 0 it announces no build |
| the rest | Any number of records: a message number (2 bytes), the size of the arguments (1 byte), and the arguments |

One announcement covers its whole boot, including records that came before it. It may be lost, so a unit should repeat it now and then. Datagrams may come twice or out of order.

## Dictionaries
[demo/dictionary.json](demo/dictionary.json) shows the whole format. A message's text declares its arguments as `{name:type}`, in the order that they're packed, with no padding. `{{` and `}}` are plain braces.

| Type | Packed as |
|-|-|
| `u8` `u16` `u32` `u64` `i8` `i16` `i32` `i64` `f32` `f64` | A number |
| `bool`, `char` | One byte |
| A name in `enums` | Its `base`, an integer type. `names` gives each value one name |
| A name in `flags` | Its `base`, an unsigned type. `names` gives bits' positions, from 0 |
| `type[4]` | That many items |
| `type[]` | A byte that counts the items, and then the items |

An array of `char` is UTF-8 text.

## Requests
A request is one line. A reply is any number of lines, and then one that begins with `OK` or `ERR`.

| Request | |
|-|-|
| `UPLOAD size` | Followed by that many bytes of JSON. Answers `OK stored` once it's on disk, `OK unchanged` for a repeat, `ERR conflict` if the build has a different dictionary, or `ERR dictionary` and the mistake |
| `READ [selectors] [WHERE conditions]` | Records, by boot and then by sequence number |
| `UNDECODED [selectors]` | Just the records that are still raw |
| `BOOTS` | Each boot, numbered in the order that they were first heard from, with its build and how many records it has and has lost |
| `WANTED` | The builds that were announced but have no dictionary |
| `STATUS` | Since the start: datagrams, those with an unreadable header, and records that are still unsaved or were dropped for lack of room |

The selectors are `unit=`, `boot=`, `build=`, `message=`, `from=` (a sequence number) and `limit=`.

A condition is three words, such as `gear = reverse`, and `AND` joins several. Quote a value as in a shell. The operators are `=`, `!=`, `<`, `<=`, `>`, `>=`, and `has` for flags or part of a text. An array passes if any item does, or for `!=` if none is equal, and `cells[0]` picks one item. `undecoded=` on the last line counts the raw records that the conditions couldn't look into.

A raw record shows its arguments in hex, after one of these marks:

| Mark | |
|-|-|
| `no_dictionary` | Its build's dictionary hasn't arrived |
| `unannounced` | Its boot hasn't said which build it runs |
| `disputed` | Its boot announced two builds, or sent two different whole records under one sequence number |
| `unknown_message` | The dictionary doesn't have its number |
| `misfit` | It has too few or too many bytes for its arguments |
| `torn` | The datagram ended partway through it. The hex is all that came, from the message number on |

## What's proved
- Any text is decoded with a dictionary that names the boot's own build.
- Announcements leave a boot's build known exactly when there's at least one and they all agree, in whatever order they came. A stored boot never moves to another build, and a dispute is final.
- Given its build's dictionary, a whole record of a known message is decoded if its bytes exactly fit the arguments, and is marked as a misfit if they don't.
- No change to the store alters or removes a record or a dictionary, and storing a dictionary touches no record and no boot. These take the store library's word for what its tables do.
- No datagram can crash the parser. Every byte after a good header ends up in a record, and only the last record can be torn.
- Escaping a unit's text leaves no ASCII control character in it.

## What's only tested
- That the text is the same whenever the dictionary is uploaded, against a plain model with generated histories.
- That records and announcements are filed under the right boot, that repeats are dropped, and that a listing fetches the right boot and dictionary for each record.
- Reading headers and dictionaries, each type's width, the values and wording that come out, selectors and conditions.
- That every text argument is escaped, and that escaping covers the other unprintable characters.
- That confirmed uploads and records that were shown survive a crash, a power failure or a full disk.
- The largest inputs and many clients at once, on the built server.

On one core it saved 20,000 datagrams a second of ten records each without loss, and searched over a million records a second. The largest dictionary takes half a second and 220 MB to upload, and adds a tenth of a second to a listing that needs it.
