// Why a stretch of a stream is rejected.

import ./format { Count }

pub type Reason =
  | no_header
  | bad_length
  | too_long(length: Count)
  | wrong_length(stated: Count)
  | bad_checksum
  | wrong_checksum(stated: Int, actual: Int)

Reason is Shown {
  fn text(self) -> Text {
    match self {
      :no_header => "no message of this version begins here"
      :bad_length => "the length isn't a number of 1 to 8 digits"
      :too_long(length) => "the length of {length} is over max_body_size"
      :wrong_length(stated) => "the length of {stated} doesn't lead to the checksum"
      :bad_checksum => "the checksum isn't three digits"
      :wrong_checksum(stated, actual) => "the checksum says {stated}, but the bytes give {actual}"
    }
  }
}
