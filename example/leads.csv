paper,position,person
HLX-2027-01,1,101
HLX-2027-01,2,110
