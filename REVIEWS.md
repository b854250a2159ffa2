# Reviews

## 2027-01-07, a second look
Two bugs: a crash that loses records, and a slow watch. I looked where the review below didn't, and didn't try its findings again. I found no wrong text.

### Bug 1: one bad read of the disk crashes the server, and loses other units' records
**Input.** Upload build `aa`, whose message 1 is `v {v:u8}`. Units 0 to 1,499 each announce it and send one datagram of 1,000 records. Stop the server with SIGTERM, flip one bit in the middle of the largest `.table` file in data/store, and start it again. Just two boots are damaged, and `READ boot=` answers `ERR down` for those. Now a new unit sends 200,000 records, and halfway through, those two boots' datagrams come again.

**The right answer.** The server stays up, and the new unit's records are saved, wait or count as dropped. README.md lets datagrams come twice. It also keeps going when a listing meets the same damage, or when the disk fails or stalls on a write.

**What it did.** It exited with status 101 and `Panic at std/runtime.stet:200 "the task gave up"`. The new unit's last 100,000 records were gone, and after a restart `BOOTS` said `records=100000 lost=0`. The repeated datagram crashed it again after each restart.

It doesn't take a damaged file or a repeat. With sound files and new records, it crashed in the same way in these two cases, which I set up with strace's `inject` on `preadv2`:
- Reads of that file failed with EIO for a moment. `READ` got `ERR down`, and the next datagrams ended the server.
- One read took 75 s, while a unit sent 1,000 records a second. All 73,700 were lost, and `BOOTS` said `lost=0`. A read of 50 s lost none.

### Bug 2: a watch over many boots takes minutes if their dictionary is large
**Input.** There's no memory limit. Upload build `aa` with messages 0 to 59,999, which is 5.6 MB of the 16 MiB allowed. Message N is `module N: speed {speed:u16} state {sK:u8} took {ms:u32} ms`, where K is N modulo 50. A hundred units each boot 1,000 times, as in a power-cycling test. Each boot announces `aa` and sends message 1 with `01000101000000` in hex. Send `WATCH since=1d`, and a line to end it.

**The right answer.** It takes about a second. It lists just what `TIMELINE since=1d` does, and README.md says that even the largest dictionary adds only a fifth of a second to load.

**What it did.** All 100,000 lines came, but they took over three minutes.

| Messages in the dictionary | `TIMELINE since=1d` | `WATCH since=1d` |
|-|-|-|
| 10 | 0.5 s | 0.8 s |
| 10,000 | 0.6 s | 29 s |
| 60,000 | 0.6 s | 192 s |

Live watches are slowed too. With the largest of those and twenty watches open, 100 units booted at once. Their first records took 1.1 to 1.2 s to show, where README.md promises a second. Their next records took 0.03 s.

### For the owner to decide
I saw each of these, and they could hurt a user. The first two come from the server's libraries.

1. **A watch that's read slowly is cut off.** With 300,000 lines to go, a client that kept reading 10 lines a second was reset with no `ERR` line, as if it had read nothing for a minute. So was a READ. At 30 lines a second both finished. Rule 9 says "however far behind", and gives no lowest pace.
2. **One flipped bit in an old record later stops all saving.** In bug 1's folder, new boots saved 4,500,000 more records. Then the rest stayed unsaved, and an upload got `ERR down`. The log says to restore the file from a backup, but README.md doesn't mention backups.
3. **A clock that's set back hides live records from `WATCH since=5m`.** With the clock an hour back, it skipped the new record without a word, though a plain `WATCH` showed it. That fits README.md, but NOTES.md says that a watch "still shows each record". And once the clock has been ahead, `TIMELINE last=1` goes on giving the record from then.
4. **A plain READ of a running boot may never end.** A client read 5,000 lines a second of 200,001 records, while boot 1 logged 10,000 more a second. `READ since=1d` and `TIMELINE` ended in 40 s. After 90 s, `READ` was further from its end than when it began, and hadn't reached boot 2.
5. **A search goes on after its client has left.** With 40,000,000 records, a `TIMELINE WHERE` that found nothing kept the server busy for 142 s after its connection was closed. That's the core that collects, so Ctrl-C doesn't help with the earlier review's gap 4.
6. **Asking for one boot by time goes through every boot's records.** With 40,000,000 records, `READ boot=1` took 0.02 s. The same lines took 12 to 13 s with `since=1d`, by `TIMELINE boot=1` or by `WATCH boot=1 since=1d`. `TIMELINE boot=1 last=20` took 3 s, and `READ since=1d limit=1` took 10 s. Nothing is ever removed, so these will grow.

### What I tried
All of it was on the built server.
- **An earlier release's folder:** 733,331 records, written by the release before TIMELINE, which was then killed. I also interrupted the first start with SIGKILL, SIGTERM and SIGINT. Every listing was right, and the old release then refused the folder without harming it.
- **The clock:** an hour back, ten years ahead and before 1970, under watches and a late upload, and set back across a restart.
- **The disk:** slow and failed syncs and reads, flipped bits under traffic, and a limit of 128 open files. A trace showed a sync before `OK stored`, and before a watch showed a record.
- **Size and memory:** 40,000,000 records under a 512 MB limit, floods under 64 to 256 MB, and large uploads among searches and traffic under 256 MB. None crashed the server or lost a record uncounted.
- **Time:** watches that were quiet for 31 minutes, one with half a line sent, and readers at 2 to 500 lines a second.
- **Requests:** backward spans, the years 0 and 9999, the highest numbers, `#` in a value, repeated JSON keys, and an enumeration uploaded again in another order.
- **Not tried:** a real power failure, and a disk that's really full.

## 2027-01-07, after `show=text`
One bug, which is about speed. I found no wrong text and no lost record outside the gaps that are listed below it.

### Bug: with a 256 MB limit, a timeline or a watch of twelve builds takes minutes
**Input.** Start the server with `STET_MEMORY=256M`, which stands for a container's limit. Upload builds `00` to `0b`, each with messages 0 to 9,999. Message N is `module N: speed {speed:u16} state {sK:u8} took {ms:u32} ms`, where K is N modulo 50. Open a plain `WATCH`. Twelve units, one for each build, then take turns to send one record, message 1 with `01000101000000` in hex. They send 600 a second between them for 30 s, which is 18,000 in all. End the watch, and ask for `TIMELINE`.

**The right answer.** The watch shows each record within a second, as README.md says, and the timeline takes well under a second. NOTES.md allows a listing to be much slower when the server is short of memory, but it isn't short here. With no limit, the whole run never takes over 98 MB.

**What it did.** The lines were all there, but the watch had shown just 3,323 when the last was sent, and ended 126 s behind. Meanwhile the server used at most 85 MB of its 256.

| | With 256 MB | With no limit |
|-|-|-|
| `WATCH`, behind by | 126 s | 0.05 s |
| `TIMELINE` | 144 s | 0.2 s |
| `READ` | 0.1 s | 0.1 s |

### For the owner to decide
I saw each of these, and they could hurt a user. README.md or NOTES.md leaves room for the first eight, and the last two are how the server library stops and starts.

1. **A reused random number gives another build's words.** A unit announces `aa`, whose message 1 is `{speed:u16} km/h`, and sends seq 0. It reboots into another build with the same random number, and its announcement is lost. Its seq 1, a battery's 3700 mV, is listed as `ok: 3700 km/h`.
2. **Anyone who can reach the port can spoil a boot for good,** given its unit and random number. One datagram that announces another build makes all of its records raw, and nothing undoes that.
3. **`build=` hides a disputed boot without a hint.** `READ build=aa WHERE speed > 100` found `200 km/h`. After the boot was disputed it answered `OK 0 undecoded=0`, and `UNDECODED build=aa` answered `OK 0`, which reads as "it never happened".
4. **Searching can cost records.** At README.md's top pace, 200,000 records a second for 20 s, three clients searched 2,000,000 records twice each, and 1,457,970 of the 4,000,000 were dropped. `STATUS` and `BOOTS` counted them. At 10,000 a second, ten searches at once lost none.
5. **`show=text` gives no sign of a lost record.** A boot that lost seq 1 lists seq 0 and 2 with nothing between, so a diff blames the firmware for the network. A torn copy adds a line in the same way. Only `BOOTS` tells of the loss.
6. **Some filters that can't work answer `OK 0`.** `status has 4` on a plain `u8` is taken as `=`, so it misses 5. README.md's three under Limits do as it says. And `demo/ask.py READ WHERE note = 'ok\x0d\x0a'` misses that very text, though it finds it if the whole request is in double quotes.
7. **With `show=text`, a unit's free text can look like another line.** It can spell out another message, as NOTES.md asks about. With a zero-width space or a byte-order mark in front, it's also sent bare as `OK 5`, `disputed unit=7 boot=1` or `message=2 misfit: <5800>`. A program can tell these apart, but a reader may not.
8. **Watches can use up the memory, and then some are cut off.** With 512 MB, twenty watches and six of the builds above, five of the connections were reset with no `ERR` line. No record was lost.
9. **Records that wait in memory die with the terminal.** SIGHUP ends the server at once, and lost 711,000 of a burst of 900,000. `BOOTS` then said `lost=0`. SIGTERM and SIGINT saved them all.
10. **A journal that's cut short after a crash goes unnoticed by clients.** With half of it cut off, the server started with 76,000 of 150,000 records, and only its log spoke of an incomplete line. After a clean stop, it refused to start.

### What I tried
All of it was on the built server.
- **Values:** 5,200 edge and random values of every scalar, enumeration, flags and text type. Each was found again by its listed text, and the numbers were checked against Python's.
- **Requests:** odd quoting, numbers and times, empty and huge selectors, requests sent together, half-closed connections, and bad or hostile JSON.
- **Sizes:** empty and 65,507-byte datagrams, 16 MiB dictionaries, 1,000 builds, and 2,000,000 records in 10 boots and in 200,000. With 1,000 builds of 5,000 messages, a watch's filter took 4 s to check before `watching`.
- **Races:** shuffled, repeated and torn datagrams with late uploads and disputes, under ten watches that were compared with READ and TIMELINE, and then a kill and a restart. Also eight large uploads or ten searches at once under traffic.
- **Storage:** a shutdown while busy, writes that fail and then recover, a second server on the same folder or port, a linked folder, a folder removed while in use, and files cut short, removed or with bits flipped.
- **Not tried:** a power failure, a clock that's set back, and a folder from an earlier release.
