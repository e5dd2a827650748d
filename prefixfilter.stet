// Builds a customer's prefix filter from a local mirror of a routing registry.

pub module

import ./src/entry
import ./src/filter
import ./src/prefix

pub type Length = prefix.Length

pub type Family = prefix.Family
pub type Prefix = prefix.Prefix
pub type Entry = entry.Entry
pub type Filter = filter.Filter
