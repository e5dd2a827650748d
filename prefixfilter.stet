// Builds a customer's prefix filter from a local mirror of a routing registry.

pub module

part src/load_error, src/loading, src/loading_spec, src/mirror, src/output

import grants
import io
import system { FileName, FsError }
import ./src/entry
import ./src/filter
import ./src/member
import ./src/message { is_printable, printable }
import ./src/policy
import ./src/prefix
import ./src/registry
import ./src/rpsl
import ./src/source { Route, Source }

pub type BadListName = filter.BadListName
pub type BadPolicyEntry = policy.BadPolicyEntry
pub type DamagedSet = registry.DamagedSet
pub type Entry = entry.Entry
pub type ExcludedSet = registry.ExcludedSet
pub type Expansion = registry.Expansion
pub type Family = prefix.Family
pub type Filter = filter.Filter
pub type Length = prefix.Length
pub type Listing = registry.Listing
pub type Member = member.Member
pub type OverCap = policy.OverCap
pub type Place = source.Place
pub type Policy = policy.Policy
pub type Prefix = prefix.Prefix
pub type Problem = registry.Problem
pub type Reason = policy.Reason
pub type Refusal = policy.Refusal
pub type Registry = registry.Registry
pub type Unavailability = registry.Unavailability
pub type UnavailableSet = registry.UnavailableSet
pub type UnknownSet = registry.UnknownSet
