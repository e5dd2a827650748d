# prefixfilter

A Stet package that builds a customer's IPv4 and IPv6 prefix filter from a local mirror of a routing
registry.
