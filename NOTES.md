# Notes

## Rules that must always hold
1. My record is never decoded with another build's dictionary. If the server can't be sure of the build, I get the raw bytes.
2. I read the same text whether the dictionary was uploaded before the records or after them.
3. A record whose bytes don't exactly fit its declared arguments is kept raw and marked, and one that does fit is decoded.
4. A record that I've been shown is never lost or changed, and a datagram that arrives twice doesn't show twice.
5. Once my upload is confirmed, that build's dictionary is never lost or changed.
6. Nothing that a unit sends can pass for another line of the log, or put control characters on my terminal.
7. If a filter with no `!=` would find a record, it's never refused as fitting no message.
8. Whether my filter is refused doesn't depend on the order in which the dictionaries and the records arrived.
9. Whatever order datagrams and dictionaries arrive in, a watch that I keep reading at README.md's safe pace, however far behind, misses none of its records that READ would list, and shows none twice as text. It may be cut off for lack of memory, as README.md's [Limits](README.md#limits) say.
10. Without `limit=` or `last=`, TIMELINE has exactly READ's lines, also for records that were saved before there was a TIMELINE.
11. With 2,000,000 records stored, `TIMELINE last=20` or a span of 1,000 records takes under a tenth of a whole search's time, and twenty watches keep up with 10,000 records a second.
12. With `show=text`, my request lists the same records in the same order as without it, and ends with the same counts.
13. `READ show=text` gives the same lines for two undisputed boots that announced one build and logged the same records.
14. A watch isn't slowed for every record or every boot by the size of its dictionaries, so long as one copy of each fits in memory.
15. A bad read of the disk never ends a running server.
16. Every record that the server has taken in is saved, still waiting, or counted as dropped. So once STATUS says `unsaved=0`, listings reflect every datagram that it has counted and not dropped.
17. Lack of memory never drops my waiting record, and waiting records never keep themselves from being saved. So with a sound disk and no more traffic, `unsaved=` comes down to 0.

## Other rules
- Records that differ are all kept under their sequence number, up to 16. More count as dropped, except that the first whole record is kept however many torn ones came before it.
- A record is listed once it's on disk. If memory is short, a datagram's records may be saved and listed a part at a time.
- Datagrams that overflow the system's socket buffer count only in their boot's `lost`, and not in `STATUS`.
- A listing or a watch keeps the dictionaries of builds that ran side by side in memory until it ends, and they all share one copy of each. Those fit so long as the server stays under 70% of its memory limit. Beyond that they make way for waiting records, uploads and each other, as they always do for a save that runs short. They're then loaded again as they're needed, which is much slower.
- A watch keeps a little for each boot among its records. `last=N` takes about 50 bytes for each line, and finds them all before it sends one.
- `lost` counts the sequence numbers that never came, below the highest that the boot is known to have reached.
- A value with no name still fits. An enumeration or a bool shows it as `unknown(7)`, and flags show their unnamed bits in hex. No flags at all is `0`.
- A float's negative zero is shown as `-0`. In a condition the two zeros are equal, and neither is below the other.
- In a text argument, a byte that isn't printable UTF-8 is shown as `\xNN`, and a backslash is doubled. Zeros at the end of a fixed `char` array are padding, and aren't shown.
- With `show=text`, a record has the same line in every command. So a message that looks like one of a watch's lines keeps its number and mark in READ too.
- Rule 13 is about the records that arrived. A torn copy is listed before or after the whole record, as they came.
- A condition is false for a record that has no such argument, even with `!=`. Enumerations and flags can be compared by name or, as exactly as an integer, by number, but `<` and its like take only a number. An integer may be in hex, as in `0x1f` or `-0x10`. A number that's beyond an `f64`, such as `1e400`, or beyond 127 bits in hex, equals no number, and `<` and its like refuse it.
- In a condition's text, `\\` is one backslash and `\xNN` is one byte. Any other backslash stands for itself. An array is compared item by item, and never as a whole.
- A refusal's reason is about the candidate that came closest. Of those that fit the earlier conditions, a wrong value is told before a wrong operator, that before a wrong index, and that before a missing name.
- A watch's first check comes before any record is read. A listing's refusal does if the chosen boots have at most three dictionaries, or with `limit=0`. Otherwise it may take as long as the search would have. A dictionary that arrives during a search may still get it refused, if nothing has been listed.
- A boot that's unannounced or disputed has no dictionary to check a filter against, just like one whose dictionary hasn't arrived. A dictionary gives no candidates until a chosen boot runs its build.
- A time in `since=` or `until=` is spelled as a listing spells it, so an offset or a finer fraction is refused. An age counts back from the request's millisecond, and may be of any size.
- Listed times follow the server's clock. If that's set back, TIMELINE still goes by them. A watch without `since=` still shows each record as it's saved, but one with `since=` skips those whose listed time is before that moment.
- A watch that's behind shows a record as READ lists it by then. So it may skip the raw line of a record whose dictionary has come, and it never decodes one whose boot has since been disputed.
- A watch sends no `disputed` line for a boot that was already disputed when it first showed it. Its `undecoded=` counts all of its selected records in a disputed boot, even those that it showed as text.
- A watch's filter is judged by the dictionaries that are there when it's checked, so rules 7 and 8 are about that moment. Its refusal counts the chosen boots with no dictionary, as READ's does.
- An upload counts as a repeat if it declares the same things, whatever its spacing or the order of its messages. A build's id may be in either case.
- An upload may have 16 MiB and 250,000 arguments. A message's text may have 4,096 bytes and no control characters. A name is a C identifier of up to 128 characters, and a fixed array has 1 to 255 items.
- A request's line may have 4,096 bytes, though the line that ends a watch may be of any length. The connection is closed after a longer request, an unknown command, a bad upload size or 30 idle minutes outside a watch. Those count from when the client's system has taken all of the last reply. It's also closed if a request takes 2 minutes to arrive.
- `ERR down` means that the store failed, or that a request waited a minute for its turn to load a dictionary. A listing is then incomplete, and an upload may or may not have been saved, so send it again.
