# Reviews

## 2027-01-08, of 6e6f754
**I found no bug.** I tried these through a separate program that adds the package:
- About 900,000 items in 100,000 generated streams, against a parser and judge that I wrote in Python. Every field, lookup, entry, reason and price (at 0, 2, 9 and 18 places) agreed, as did about 7,500 refused dictionaries and rules. They had odd versions, separators such as LF, CR, NUL and `.`, small limits, line ends and damage.
- The same streams through a Reader, in chunks of 0 bytes and up, with failing visits, and fed again after `finish`. It always matched the Index, and gave no message of a good log late.
- 40,000 logs with one wrong, lost or added byte, or a cut, in a message that quotes three others. None of those got out.
- Logs of over 10 MB with logs inside them, on one core and four, and messages on each side of 64 KB with either line end.
- Streams of up to 60 MB that are made to be slow, such as a million headers that lead to one trailer, or 30 MB messages fed a byte at a time. The slowest took 7 s, for 300,000 failing visits with 100,000 ruled tags.

README.md's examples print what it says, and the demo runs.

### For the owner to decide
I saw each of these. The separator is `|`, 95 counts the raw field 96, and M is `8=TW1|9=5|35=0|10=069|`.

A quoted message gets out in three ways that "The limits of rule 1" in NOTES.md doesn't plainly list. Each follows from the other rules there, so I don't call them bugs. Do you accept these too?
1. **Bytes are added inside a raw value, and its count's digits are intact.** Put 22 more bytes after `abc` in `8=TW1|9=35|95=25|96=abcM|10=001|`, and M is delivered at 45. Changing a log's LFs to CR LFs does this too: from a message that quotes 30 lines of M, the last is delivered.
2. **The count and the trailer are both spoiled, though the header and length are right.** `8=TW1|9=32|95=2x|96=M|1x=213|` delivers M at 20. So does that stream if it ends right after M. NOTES.md says that this takes a length that's wrong or never used.
3. **An undamaged message has a raw count of nine digits,** which the format doesn't allow. If its raw value is M and 100,000,000 more bytes, M is delivered at 34. Rule 9's "even if that message is too long" doesn't reach that far.

README.md or NOTES.md already names these gaps, but they could hurt a user:
- **Joining a feed in the middle of a raw field** delivers what it quotes: `96=M|10=213|` gives M at 3.
- **One wrong digit in a length can do the same,** if a checksum agrees: `8=TW1|9=11|95=31|96=a|10=053|M|10=100|`, whose length was 41, gives M at 29.
- **So can `max_body_size`.** With a limit of 30, `8=TW1|9=5|35=0|10=0` and then the intact `8=TW2|9=54|95=44|96=MM|10=220|` give both quoted messages.
- **A line that's cut short in a raw value takes good lines with it.** One that's cut early in a value of 5,000 bytes took the next 217 lines of M into its rejection.
- **So does a count in junk, whatever the limit.** With a limit of 4,096, the line `=99999999|96=` took all 20,000 lines after it.
- **With the default limit, a damaged length stalls a Reader.** After a line with `9=90000005`, none of 20,000 good lines came until `finish`.
- **With `has_line_ends`, a Reader holds a last message that has no line end,** for as long as the feed is quiet.
- **A Reader falls behind if visits fail and the caller doesn't feed it empty chunks.** With every visit failing, it had visited 1,000 of 100,000 messages after 1,000 chunks.
- **A huge dictionary takes gigabytes.** 8,000 groups of ten members took 2.8 GB.

### What's called proved
README.md called it proved that no stream hangs the package, but no claim says that `Reader.feed` or `Reader.finish` ends. In a scratch copy with an endless loop in `feed`, all 456 claims were still proved, and the demo hung. The committed code does end: a `claim terminates` on a caller of both is proved with no steps, so committing one would close the gap.

## 2027-01-08, of 6c2ae07
**I found no bug.** I looked where the review above didn't, again through programs that add the package:
- **Other builds.** I made 32,000 messages from known answers, with 19 million fields. They had runs and groups on each side of a vector's width, groups up to five deep, tags around 10000, 16384 and 65536, and separators of 128 or more. An Index and a Reader gave those answers in a release, and in plain, `--no-avx512`, `--min` and `--dev` builds. So did JavaScript on 800 of them, and Wasm on 216 others. The five native builds also agreed on 7,900 altered messages, about half of which were rejected. I couldn't build for ARM, a Mac or Windows.
- **The package before line ends (54dbd73).** With the option off, one program compiled against both, and gave the same answers on the altered messages. The benchmark took the same time within the noise, and with a Reader its instructions were within 0.2%.
- **Reading outside the stream.** Every slice of a short log was put against unreadable memory on either side, in a C program with four threads that share a Dictionary. Nothing faulted.
- **Other ways to call it.** A Dictionary as a constant, an Index inside parallel loops and `tasks.isolated`, a Reader that's copied at every byte, Decimals of 0, 9 and 18 places at their limits, a Reader's offsets past 6 GB, and versions of 2 GiB and one byte more.
- **Time and memory on 18 odd streams of 100 MB,** such as only headers, only trailers, or only empty fields. None took a second, or over 750 MB.

Both programs in slow/ pass, and so does `stet prove deps` in a program that adds the package.

### For the owner to decide
I saw each of these, and none breaks a rule. M is as above, and `has_line_ends` is on where there are lines.
1. **A wrong checksum alone can cost good messages, if a raw value quotes the start of another message.** `8=TW1|9=23|95=13|96=95=5000|96=ab|10=051|` should have the checksum 050, and its length, count and trailer are intact. Its rejection took the next 217 lines of M. This follows from "even if their count is inside other counted bytes" in NOTES.md.
2. **`message.get` searches the message each time, and README.md doesn't say so.** Take a message of 3.4 MB, in which `55=ABC` follows a group of 200,000 entries. Calling `message.get(55)` for each entry took 44 s, against 16 ms without it. On 100 MB of messages with 3,000 entries each, it took 16 s against 33 ms.
3. **A Reader doesn't give memory back.** One held under 1 MB after 5 GB of good lines. After one line with `9=90000005` it held 131 MB, and still did 1.2 GB later, and after `finish`.
4. **A message that's waiting for its line end makes even an empty `feed` cost time.** With one of 50 MB, 10,000 empty chunks took 18 s.
5. **`with_rules` is slow on a dictionary with very many raw fields.** With 100,000 of them, and 1,000 types that each require 100 tags, it took 7 s.
