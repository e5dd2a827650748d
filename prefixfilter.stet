// Builds a customer's prefix filter from a local mirror of a routing registry.

pub module

import ./src/entry
import ./src/filter
import ./src/prefix
import ./src/registry
import ./src/source

pub type Place = source.Place

pub type Length = prefix.Length

pub type Family = prefix.Family
pub type Prefix = prefix.Prefix
pub type Entry = entry.Entry
pub type Filter = filter.Filter
pub type Registry = registry.Registry
pub type Expansion = registry.Expansion
pub type UnknownSet = registry.UnknownSet
