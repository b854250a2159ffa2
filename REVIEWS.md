# Reviews

## 2027-01-07, after `show=text`
One bug, which is about speed. I found no wrong text and no lost record outside the gaps that are listed below it.

### Bug: with a 256 MB limit, a timeline or a watch of twelve builds takes minutes
**Input.** Start the server with `STET_MEMORY=256M`, which stands for a container's limit. Upload builds `00` to `0b`, each with messages 0 to 9,999. Message N is `module N: speed {speed:u16} state {sK:u8} took {ms:u32} ms`, where K is N modulo 50. Open a plain `WATCH`. Twelve units, one for each build, then take turns to send one record, message 1 with `01000101000000` in hex. They send 600 a second between them for 30 s, which is 18,000 in all. End the watch, and ask for `TIMELINE`.

**The right answer.** The watch shows each record within a second, as README.md says, and the timeline takes well under a second. NOTES.md allows a listing to be much slower when the server is short of memory, but it isn't short here. With no limit, the whole run never takes over 98 MB.

**What it did.** The lines were all there, but the watch had shown just 3,323 when the last was sent, and ended 126 s behind. Meanwhile the server used at most 85 MB of its 256.

| | With 256 MB | With no limit |
|-|-|-|
| `WATCH`, behind by | 126 s | 0.05 s |
| `TIMELINE` | 144 s | 0.2 s |
| `READ` | 0.1 s | 0.1 s |

### For the owner to decide
I saw each of these, and they could hurt a user. README.md or NOTES.md leaves room for the first eight, and the last two are how the server library stops and starts.

1. **A reused random number gives another build's words.** A unit announces `aa`, whose message 1 is `{speed:u16} km/h`, and sends seq 0. It reboots into another build with the same random number, and its announcement is lost. Its seq 1, a battery's 3700 mV, is listed as `ok: 3700 km/h`.
2. **Anyone who can reach the port can spoil a boot for good,** given its unit and random number. One datagram that announces another build makes all of its records raw, and nothing undoes that.
3. **`build=` hides a disputed boot without a hint.** `READ build=aa WHERE speed > 100` found `200 km/h`. After the boot was disputed it answered `OK 0 undecoded=0`, and `UNDECODED build=aa` answered `OK 0`, which reads as "it never happened".
4. **Searching can cost records.** At README.md's top pace, 200,000 records a second for 20 s, three clients searched 2,000,000 records twice each, and 1,457,970 of the 4,000,000 were dropped. `STATUS` and `BOOTS` counted them. At 10,000 a second, ten searches at once lost none.
5. **`show=text` gives no sign of a lost record.** A boot that lost seq 1 lists seq 0 and 2 with nothing between, so a diff blames the firmware for the network. A torn copy adds a line in the same way. Only `BOOTS` tells of the loss.
6. **Some filters that can't work answer `OK 0`.** `status has 4` on a plain `u8` is taken as `=`, so it misses 5. README.md's three under Limits do as it says. And `demo/ask.py READ WHERE note = 'ok\x0d\x0a'` misses that very text, though it finds it if the whole request is in double quotes.
7. **With `show=text`, a unit's free text can look like another line.** It can spell out another message, as NOTES.md asks about. With a zero-width space or a byte-order mark in front, it's also sent bare as `OK 5`, `disputed unit=7 boot=1` or `message=2 misfit: <5800>`. A program can tell these apart, but a reader may not.
8. **Watches can use up the memory, and then some are cut off.** With 512 MB, twenty watches and six of the builds above, five of the connections were reset with no `ERR` line. No record was lost.
9. **Records that wait in memory die with the terminal.** SIGHUP ends the server at once, and lost 711,000 of a burst of 900,000. `BOOTS` then said `lost=0`. SIGTERM and SIGINT saved them all.
10. **A journal that's cut short after a crash goes unnoticed by clients.** With half of it cut off, the server started with 76,000 of 150,000 records, and only its log spoke of an incomplete line. After a clean stop, it refused to start.

### What I tried
All of it was on the built server.
- **Values:** 5,200 edge and random values of every scalar, enumeration, flags and text type. Each was found again by its listed text, and the numbers were checked against Python's.
- **Requests:** odd quoting, numbers and times, empty and huge selectors, requests sent together, half-closed connections, and bad or hostile JSON.
- **Sizes:** empty and 65,507-byte datagrams, 16 MiB dictionaries, 1,000 builds, and 2,000,000 records in 10 boots and in 200,000. With 1,000 builds of 5,000 messages, a watch's filter took 4 s to check before `watching`.
- **Races:** shuffled, repeated and torn datagrams with late uploads and disputes, under ten watches that were compared with READ and TIMELINE, and then a kill and a restart. Also eight large uploads or ten searches at once under traffic.
- **Storage:** a shutdown while busy, writes that fail and then recover, a second server on the same folder or port, a linked folder, a folder removed while in use, and files cut short, removed or with bits flipped.
- **Not tried:** a power failure, a clock that's set back, and a folder from an earlier release.
