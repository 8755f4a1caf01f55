import random { Rng }
import tagwire { Field, Index }
import ./plain
import ./helpers/messages { framed }
import ./helpers/samples { dictionary }

type Usd = Decimal(2)
type Whole = Decimal(0)
type Finest = Decimal(18)

fn with_field<T: Owned, E>(value: Str, use: fn(Field) -> T fails E) -> T fails E {
  stream = framed("44={value}|5=5|")
  index = Index(dictionary(), stream)
  :message(message) = (index.items().first() else never) else panic("it was rejected")
  use(message.get(44) else panic("it has no price"))
}

test "a price can be read as the caller's own Decimal" {
  expect with_field("-19.9", field => field.price<Usd>()) == -19.90
  expect with_field("19.999", field => field.price<Usd>()) fails :too_precise
}

test "that Decimal may have the fewest places, or the most" {
  expect with_field("9.000", field => field.price<Whole>()) == 9
  expect with_field("9.5", field => field.price<Whole>()) fails :too_precise
  expect with_field("10", field => field.price<Whole>()) == 10
  expect with_field("9.000", field => field.price<Finest>()) == 9
  expect with_field(each("9.5", "10"), field => field.price<Finest>()) fails :too_large
}

fn any_digits(edit rng: Rng) -> Text {
  alphabet = ["0123456789", "09", "0", "0123456789.-x/:"][rng.below(4)]
  var digits = ""
  for _ in 0..rng.below([6, 10, 22][rng.below(3)]) {
    digits.push_char(Char(alphabet[rng.below(alphabet.size)]))
  }

  digits
}

fn check_price(text: Str, places: Int) {
  found = with_field(text, field => "{field.scaled(places)}") catch error { "{error}" }
  expected = ("{plain.scaled(text, places)}") catch refusal { refusal.words }
  expect (text, places, found) == (text, places, expected)
}

test "prices and refusals are the plain parser's" (seed: u64) {
  var rng = random.new(seed)
  for _ in 0..200 {
    sign = ["", "-"][rng.below(2)]
    text = "{sign}{any_digits(edit rng)}{["", ".", "."][rng.below(3)]}{any_digits(edit rng)}"
    places = rng.below(19)
    check_price(text, places)
  }
}

test "so are those around 2^63 units, at any places" {
  units = "922337203685477580{each(6..=9)}"
  places = each(0..=18)
  check_price("{each("", "-")}{units[..19 - places]}.{units[19 - places..]}", places)
}

test "a price of over 2^63 - 1 units says so, with either sign" {
  text = each("-9223372036854775808", "9223372036854775808")
  expect with_field(text, field => field.scaled(0)) fails :too_large
  expect (with_field(text, field => "{field.scaled(0)}") catch error { "{error}" })
    == "the price has more than 2^63 - 1 units"
  expect with_field("-9223372036854775807", field => field.scaled(0)) == -9_223_372_036_854_775_807
}
