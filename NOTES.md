# Notes

## Open questions
SPEC.md calls the format invented and doesn't give it, so these are our answers until the owner gives others.

1. **What does a message look like?** We took the usual shape of such formats: `8=VERSION|9=LENGTH|`, the body's fields, and `10=CHECKSUM|`. README.md has the details.
2. **Where does reading go on after a damaged message?** A raw field may hold what looks like a whole message, and we'd rather lose a good message, in a rejection that covers it, than deliver one that nobody sent. So a damaged length or raw count that reaches into later messages can take them with it. The reverse can only happen if a message's length and its own raw count are spoiled together, as when several bytes are lost from the count, or the stream begins inside the raw value. Nothing then tells the raw bytes from the stream, and a whole valid message among them is delivered. The same goes for a length and a checksum that agree, by design or by chance, and end a message inside a raw field.
3. **Does a bad price reject its message?** No. The dictionary doesn't say which fields are prices, so a price is refused when it's asked for, and the rest of its message stays readable.
4. **May a tag occur twice in a message or an entry?** Yes, since the spec doesn't list that as a fault. Looking it up gives the first, and going through the fields gives both.

## Rules that must always hold
1. A separator inside a counted raw field never ends it, and nothing inside one is handed to me as a field or a message. Question 2 gives the limit of this.
2. A message with a wrong length, checksum or group count is rejected whole: I get a reason, and none of its fields.
3. A price is never rounded. I get its exact value, or a refusal.
4. Every field that I get is the one that a plain parser finds.
5. Nothing goes missing silently. Every byte of my stream is in exactly one message or one rejection, in order.
6. How my stream is cut into chunks, or how many cores index it, makes no difference to what I get.
7. No input crashes the reader or hangs it.

## Other rules
- If a message's length and checksum are right, a fault in its body rejects exactly that message.
- Any other rejection ends before the next header or after the next trailer. It passes over counted raw bytes, even if their count is inside other counted bytes, and goes at least as far as a length that leads to `10=`, or to within a byte of it.
- A rejection gives the first fault that's found: the header, the length, the checksum, and then the fields in order.
- A stream that ends inside a message gives `truncated`. If a trailer or a header comes first, it gives `wrong_length`.
- Anything between messages is rejected, even a newline. So is a message of another version.
- A value may be empty, and so may a body. A tag that the dictionary doesn't name is a plain field of the top level.
- A member of a group is rejected outside it, since a stray entry would otherwise escape the count.
- Groups may share members, unless one is inside the other.
- A price's extra decimal places are accepted if they're all zeros. Its scaled size can be up to 2^63 - 1, with either sign.
- A version can be up to 2 GiB. A Reader can be fed 4 EiB in all, and panics after that, which is the one exception to rule 7.
