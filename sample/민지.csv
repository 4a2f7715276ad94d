word,meaning,skill,interval_days,due,hint
bank,은행,listening,21,2027-03-10,
bank,은행,reading,60,2027-04-20,
bank,은행,recall,8,2027-03-02,돈을 맡기는 곳
bank,둑,listening,4,2027-03-02,
bank,둑,reading,9,2027-03-06,"river bank, 낙동강"
bank,둑,recall,2,2027-02-27,"river bank, 낙동강"
harbor,항구,listening,35,2027-03-02,
harbor,항구,reading,90,2027-05-11,
harbor,항구,recall,30,2027-03-15,
