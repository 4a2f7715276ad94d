word,meaning,skill,interval_days,due,hint
Bank,은행,listening,3,2027-03-04,
Bank,은행,reading,15,2027-03-12,
Bank,은행,recall,0,,
seagull,갈매기,reading,16,2027-03-09,Haeundae
seagull,갈매기,recall,14,2027-03-08,
harbour,항구,recall,7,2027-03-05,
