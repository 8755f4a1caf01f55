# Notes

## Open questions
SPEC.md calls the format invented and doesn't give it, so these are our answers until the owner gives others.

1. **What does a message look like?** We took the usual shape of such formats: `8=VERSION|9=LENGTH|`, the body's fields, and `10=CHECKSUM|`. README.md has the details.
2. **Where does reading go on after a damaged message?** A raw field may hold what looks like a whole message, and we'd rather lose a good message, in a rejection that covers it, than deliver one that nobody sent. Both can still happen, and each is the owner's to weigh:
   - **A damaged length or raw count can take later messages with it.** So can text like `=99999999|96=` in the raw value of a message with a bad frame, which takes 100 MB whatever `max_body_size` is. Ignoring such counts would let out the raw value that follows a message that's cut short.
   - **A valid message inside a raw value is delivered if the raw count is spoiled and the length is of no use.** That takes a length that's off by two or more, as when several bytes are lost around the count, or one that's never used: it's over `max_body_size`, or its header is damaged, missing or inside an earlier rejection. Trusting every length would stop much of that, but a message that's cut short would then always take good ones with it.
   - **It's also delivered if a length and a checksum agree, by design or by chance, and end the outer message before it.** Trusting the raw count over both would stop that, but a sender's wrong count would then take good messages with it.
3. **Does a bad price reject its message?** No. The dictionary doesn't say which fields are prices, so a price is refused when it's asked for, and the rest of its message stays readable.
4. **May a tag occur twice in a message or an entry?** Yes, since the spec doesn't list that as a fault. Looking it up gives the first, and going through the fields gives both.

## Rules that must always hold
1. A separator inside a counted raw field never ends it, and nothing inside one is handed to me as a field or a message. Question 2 gives the limit of this.
2. A message with a wrong length, checksum or group count is rejected whole: I get a reason, and none of its fields.
3. A price is never rounded. I get its exact value, or a refusal.
4. Every field that I get is the one that a plain parser finds.
5. Nothing goes missing silently. Every byte of my stream is in exactly one message or one rejection, in order.
6. How my stream is cut into chunks, or how many cores index it, makes no difference to what I get.
7. No input crashes the reader or hangs it.

## Other rules
- If a message's length and checksum are right, a fault in its body rejects exactly that message.
- Any other rejection ends before the next header or after the next trailer. It passes over counted raw bytes, even if their count is inside other counted bytes, and goes at least as far as a length that leads to `10=`, or to within a byte of it.
- A rejection gives the first fault that's found: the header, the length, the checksum, and then the fields in order.
- A stream that ends inside a message gives `truncated`. If a trailer or a header comes first, or `10=` is a byte from its place, it gives `wrong_length`.
- Anything between messages is rejected, even a newline. So is a message of another version.
- A value may be empty, and so may a body. A tag that the dictionary doesn't name is a plain field of the top level.
- A member of a group is rejected outside it, since a stray entry would otherwise escape the count.
- Groups may share members, unless one is inside the other.
- A raw field is in a group if its count is a member. A dictionary whose group lists only the value is refused.
- A price's extra decimal places are accepted if they're all zeros. Its scaled size can be up to 2^63 - 1, with either sign.
- A version can be up to 2 GiB. A Reader can be fed 4 EiB in all, and panics after that, which is the one exception to rule 7.
