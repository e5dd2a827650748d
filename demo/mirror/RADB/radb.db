as-set:   AS-RESELLER
members:  AS64501, AS-EXAMPLE,
          AS-CLOSED

route:    198.51.100.0/25
origin:   AS64501

route6:   2001:db8:1::/48
origin:   AS64501
