batch,analyzed_at
Metals-1,2027-01-05 14:00
Metals-2,2027-01-07 10:00
Anions,2027-01-06 09:30
