updated_at|order_id|customer|total_usd|discount|loaded_at
2027-01-05T19:45:00Z|7|OLU ADEYEMI|41|0.050|2027-01-06
2027-01-03T09:15:00Z|1|ANN LEE |19.899999999|NULL|2027-01-04
2027-01-05T11:20:00Z|6|ZOË MÜLLER|99.99|0|2027-01-06
2027-01-05T21:00:00Z|8|KIM PARK|25|NULL|2027-01-06
2027-01-03T17:40:00Z|2|PRIYA NATARA|250|0.1|2027-01-04
2027-01-05T10:00:00Z|5|MARIA GARCIA|12.5|NULL|2027-01-06
2027-01-05T19:45:00Z|7|OLU ADEYEMI|41|0.050|2027-01-06
