// Why a stretch of a stream is rejected.

import ./format { Count, Tag }
import ./prices { PriceError }

// An `at` is where a field or an entry starts, in bytes from the start of its message.
pub type Reason =
  | no_header
  | truncated
  | bad_length
  | too_long(length: Count)
  | wrong_length(stated: Count)
  | bad_checksum
  | wrong_checksum(stated: Int, actual: Int)
  | bad_tag(at: Size)
  | missing_equals(at: Size)
  | framing_tag_in_body(tag: Tag)
  | bad_count(tag: Tag)
  | missing_raw_value(tag: Tag)
  | uncounted_raw_value(tag: Tag)
  | wrong_raw_count(tag: Tag, stated: Count)
  | wrong_group_count(group: Tag, stated: Count, found: Size)
  | bad_entry_start(group: Tag, tag: Tag)
  | outside_its_group(tag: Tag)
  // The rest are only given by a dictionary that has rules.
  | bad_price(tag: Tag, at: Size, why: PriceError)
  | bad_number(tag: Tag, at: Size)
  | unlisted_value(tag: Tag, at: Size)
  | repeated_field(tag: Tag, at: Size)
  | missing_member(group: Tag, tag: Tag, at: Size)
  | unknown_type
  | missing_field(tag: Tag)

pub Reason is Shown {
  fn text(self) -> Text {
    match self {
      :no_header => "no message of this version begins here"
      :truncated => "the stream ends in the middle of the message"
      :bad_length => "the length isn't a number of 1 to 8 digits"
      :too_long(length) => "the length of {length} is over max_body_size"
      :wrong_length(stated) => "the length of {stated} doesn't lead to the checksum"
      :bad_checksum => "the checksum isn't three digits"
      :wrong_checksum(stated, actual) => "the checksum says {stated}, but the bytes give {actual}"
      :bad_tag(at) => "the field at byte {at} doesn't begin with a tag of 1 to 6 digits"
      :missing_equals(at) => "the field at byte {at} has no equals sign after its tag"
      :framing_tag_in_body(tag) => "tag {tag} belongs to the frame, but is in the body"
      :bad_count(tag) => "field {tag} isn't a count of 1 to 8 digits"
      :missing_raw_value(tag) => "raw field {tag} doesn't follow its count"
      :uncounted_raw_value(tag) => "raw field {tag} has no count before it"
      :wrong_raw_count(tag, stated) => "raw field {tag} doesn't end after its {stated} bytes"
      :wrong_group_count(group, stated, found) => "group {group} counts {stated}, but has {found}"
      :bad_entry_start(group, tag) => "an entry of group {group} can't begin with field {tag}"
      :outside_its_group(tag) => "field {tag} isn't in a group that it belongs to"
      :bad_price(tag, at, why) => "in field {tag} at byte {at}, {why}"
      :bad_number(tag, at) => "field {tag} at byte {at} isn't a whole number from 0 to 2^63 - 1"
      :unlisted_value(tag, at) => "field {tag} at byte {at} has a value that isn't listed"
      :repeated_field(tag, at) => "field {tag} may only occur once, but is repeated at byte {at}"
      :missing_member(group, tag, at) => "group {group}'s entry at byte {at} has no field {tag}"
      :unknown_type => "the message's type isn't listed"
      :missing_field(tag) => "the message has no field {tag}"
    }
  }
}

// A stretch of the stream that isn't a valid message. `offset` counts from the stream's start.
pub data Rejection { offset: Int, size: Int, reason: Reason }

pub Rejection is Shown {
  fn text(self) -> Text {
    "rejected {@size.with_noun("byte", "bytes")} at {@offset}: {@reason}"
  }
}
