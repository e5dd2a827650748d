% A made-up registry. AS-EXAMPLE and its reseller list each other.

as-set:   AS-EXAMPLE
members:  AS64500, AS-RESELLER

route:    192.0.2.0/24
origin:   AS64500

route:    192.0.2.0/25
origin:   AS64500

route:    192.0.2.128/25
origin:   AS64500

route6:   2001:db8::/48
origin:   AS64500

route:    203.0.113.0/24
descr:    Someone else's
origin:   AS64511
