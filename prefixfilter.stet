// Builds a customer's prefix filter from a local mirror of a routing registry.

pub module
