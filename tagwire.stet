// Indexes streams of numbered tag-and-value messages. README.md describes their format.
//
// Describe the feed in a Dictionary. Then make an Index of bytes that are all in memory, or feed a
// Reader with chunks. Either gives items, each of which is a view of a valid Message, or a
// Rejection that says which bytes were refused and why.

pub module

// `must not panic` would cover a caller's visitor too, so each entry point claims that for itself.
must only panic explicitly

import ./core/dictionary
import ./core/format
import ./core/index
import ./core/items
import ./core/prices
import ./core/reader
import ./core/reasons
import ./core/rules
import ./core/views

pub type Tag = format.Tag
pub type Count = format.Count

pub type Dictionary = dictionary.Dictionary
pub type DictionaryError = dictionary.DictionaryError
pub type Group = dictionary.Group
pub type Raw = dictionary.Raw

pub type Rules = rules.Rules
pub type RuleError = rules.RuleError
pub type Form = rules.Form
pub type Required = rules.Required
pub type MessageType = rules.MessageType

pub type Index = index.Index
pub type Reader = reader.Reader
pub type Items = items.Items
pub type Item = items.Item

pub type Message = views.Message
pub type Entries = views.Entries
pub type Entry = views.Entry
pub type Fields = views.Fields
pub type Field = views.Field

pub type Places = prices.Places
pub type PriceError = prices.PriceError

pub type Rejection = reasons.Rejection
pub type Reason = reasons.Reason
