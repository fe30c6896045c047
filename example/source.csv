order_id,customer,total,discount,updated_at
1,Ann Lee,19.90,,2027-01-03 09:15:00
2,Priya Natarajan,250,0.1,2027-01-03 17:40:00
3,Chen Wei,8.25,,2027-01-04 08:05:00
4,"Smith, John",74.00,0,2027-01-04 13:30:00
5,Maria Garcia Lopez,12.50,,2027-01-05 10:00:00
6,Zoë Müller,99.99,,2027-01-05 11:20:00
7,Olu Adeyemi,41.00,0.05,2027-01-05 19:45:00
8,Kim Park,30.00,,2027-01-06 07:10:00
