# Notes

## Rules that must always hold
1. A separator inside a counted raw field never ends it, and nothing inside one is handed to me as a field or a message, so long as the length or the raw count shows that it's inside. In an undamaged message one of them always does, even if the message is too long, provided that the count has at most 8 digits and no earlier item covers the message's start. See "The limit of rule 1" below.
2. A message with a wrong length, checksum or group count is rejected whole: I get a reason, and none of its fields.
3. A price is never rounded. I get its exact value, or a refusal.
4. Every field that I get is the one that a plain parser finds.
5. Nothing goes missing silently. Every byte of my stream is in exactly one message or one rejection, in order.
6. How my stream is cut into chunks, or how many cores index it, makes no difference to what I get. Nor does a message's size or depth change how my rules judge it.
7. No input crashes the package or hangs it, and every call on a Reader ends if my visitor does. The one exception is that a Reader panics if it's fed more than 4 EiB in all.
8. A false raw count never costs me a message or a wait, and hides neither a trailer nor a header. A count is false if it's over `max_body_size`, and is anywhere in a rejection that begins with a whole header of my version, up to the separator after a length of at most `max_body_size`. Any other count is trusted.
9. Every message that I get keeps all of my dictionary's rules. Looking up a required field always finds it, and reading a declared price at its places always gives its exact value.
10. My rules only turn a message that breaks one into a rejection of exactly its bytes, with a true reason. Every other item is as it is without them.
11. With `has_line_ends`, a log of good messages, each followed by one line end or none, gives no rejection.
12. `has_line_ends` never changes which messages I get, where they start, or their fields.
13. A Reader's memory comes back down after anything that raised it. Once it has caught up, and 100 MB of small messages have followed in 64 KB chunks, it holds under 4 MB, besides what its dictionary and rules need. So it does as soon as `finish` succeeds.
14. Polling a Reader is cheap. After a call that succeeded, an empty chunk takes no time that grows with what's waiting. After one that failed, it gives the items that were kept.

### The limit of rule 1
**A message that's quoted in a raw value can get out only if neither the outer message's length nor its raw count, as they arrive, shows that it's inside.**
- The length shows it if it leads to the outer message's intact trailer, or to within a byte of it. A length shows nothing if it's over `max_body_size`, or its header is damaged, of another version or inside an earlier item.
- The count shows it if it reaches past the quoted message's start. A count shows nothing if its field or the value's tag is spoiled, it has over 8 digits, rule 8 ignores it, or a length and a checksum agree in ending the message sooner.

For example, one can get out when:
- Bytes are added inside the raw value, though the count is intact. Changing a log's LFs to CR LFs can do it.
- The count is spoiled and the trailer is spoiled or missing, though the length is right.
- The count has nine digits, in a message that's too long.

I'd rather lose a good message, in a rejection that covers it, than get one that nobody sent. So a damaged length or raw count can take later messages with it, and so can a wrong checksum if a raw value quotes a count. I accept all of this, and want no rules added to recovery.

## Other rules
Rejections:
- If a message's length and checksum are right, a fault in its body rejects exactly that message.
- Any other rejection ends before the next header or after the next trailer. It passes over counted raw bytes, even if their count is inside other counted bytes, and goes at least as far as a length that leads to `10=`, or to within a byte of it, unless the stream ends inside that trailer.
- A rejection gives the first fault that's found: the header, the length, the checksum, and then the fields in order. My rules come after all of those: the earliest field that's repeated or breaks its form (as repeated if it's both), then the earliest-starting entry that lacks a member, and then the message's type. Of several missing tags, I get the first that I listed.
- A stream that ends inside a message gives `truncated`. If a trailer or a header comes first, or `10=` is a byte from where it belongs, it gives `wrong_length`.

Line ends:
- If the separator is a line feed or a carriage return, a trailer's own separator is no part of its line end.
- If it's a line feed, a line end that an item has taken can still begin a trailer. So a `10=123` on the next line is a rejection by itself, and never a raw count.

Fields and groups:
- A value may be empty, and so may a body. A tag that the dictionary doesn't name is a plain field of the top level.
- A member of a group is rejected outside it, since a stray entry would otherwise escape the count.
- Groups may share members, unless one is inside the other.
- A dictionary is refused if a group lists a raw value without its count.
- A price's extra decimal places are accepted if they're all zeros. `too_large` reads "the price has more than 2^63 - 1 units".

My dictionary's rules:
- Listing a single tag, a required tag or a choice's value twice is the same as listing it once. Two lists of one group's required members are joined in order. The same form twice is two forms.
- Required members of a tag that doesn't count a group are refused, even if the list is empty.
