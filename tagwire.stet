// Indexes streams of numbered tag-and-value messages. README.md describes their format.

pub module

import ./core/dictionary
import ./core/format

pub type Count = format.Count

pub type Tag = format.Tag
pub type Dictionary = dictionary.Dictionary
pub type DictionaryError = dictionary.DictionaryError
pub type Group = dictionary.Group
pub type Raw = dictionary.Raw
