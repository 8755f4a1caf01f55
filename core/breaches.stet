// A feed's rules as a plain judge of the plain parser's fields. It's only for proofs.
//
// The real code claims to give its answers. Keep the two apart, as with grammar.stet.

import ./feed_rules { Form, Required }
import ./format { Tag }
import ./prices
import ./reasons { Reason }

pub spec fn form_of(forms: [Form], tag: Int) -> Form? {
  claim if result is some(form) { form.tag() == tag }

  last = try forms.last()
  if last.tag() == tag { last } else { form_of(forms[..forms.size - 1], tag) }
}

pub spec fn members_required(required: [Required], group: Int) -> [Tag] {
  last = required.last() else return []
  earlier = members_required(required[..required.size - 1], group)
  if last.group == group { earlier + last.members } else { earlier }
}

pub spec fn form_breach(form: Form, at: Size, value: [u8]) -> Reason? {
  opaque

  match form {
    :price(tag, places) => :bad_price(tag, at, try prices.refusal(value, places))
    :whole_number(tag) => if is_whole_number(value) { none } else { :bad_number(tag, at) }
    :choice(tag, values) => if values.has(value) { none } else { :unlisted_value(tag, at) }
  }
}

pub spec fn is_whole_number(value: [u8]) -> Bool {
  value.size > 0
    and (every byte in value { byte.is_digit() })
    and value_of_digits(value, 10) < 2.power(63)
}
