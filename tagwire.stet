// Indexes streams of numbered tag-and-value messages. README.md describes their format.

pub module
