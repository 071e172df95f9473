sample,kind,sampled_at,duplicate_of,ph
Upstream,stream,2027-01-04 08:10,,7.4
Adit,stream,2027-01-04 09:30,,2.9
Adit-2,duplicate,2027-01-04 09:35,Adit,2.9
Weir,stream,2027-01-04 11:00,,6.5
Field-blank,blank,2027-01-04 11:20,,
