# Notes

## Open questions
SPEC.md is a brief, so the formats and commands in README.md are this program's own. These choices are the ones most worth the owner's look.
- **Can a unit pick a random number at each boot?** The server tells boots apart by a 64-bit id that the unit picks, and learns the build from an announcement that the unit repeats. A boot counter won't do, since reflashing may reset it. The server notices a reused id when the two boots announce different builds or send different records under one sequence number, and not before.
- **Should anyone be able to settle a disputed boot, or replace a wrong dictionary?** Nobody can, because either could put another build's words on a record. The raw bytes stay readable.
- **Who may upload and read?** The spec names no accounts, so anyone who can reach the TCP port may do both, and anyone who can reach the UDP port may speak for any unit.
- **How long are records kept?** The spec gives no time, so nothing is ever removed.

## Rules that must always hold
1. My record is never decoded with another build's dictionary. If the server can't be sure of the build, I get the raw bytes.
2. I read the same text whether the dictionary was uploaded before the records or after them.
3. A record whose bytes don't exactly fit its declared arguments is kept raw and marked, and one that does fit is decoded.
4. A record that I've been shown is never lost or changed, and a datagram that arrives twice doesn't show twice.
5. Once my upload is confirmed, that build's dictionary is never lost or changed.
6. Nothing that a unit sends can pass for another line of the log, or put control characters on my terminal.
