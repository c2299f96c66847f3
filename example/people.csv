id,given_name,family_name,orcid
101,Ingrid,Ødegård,
102,Jean-Pierre,Aubert,0000-0002-1825-0097
103,Yi,Wang,
104,Yi,Wang,
105,Marieke,van den Berg,
106,Lucía,Fernández,
107,Samuel,Okafor,
108,Priya,Nair,
109,Tomasz,Zieliński,
110,Hannah,Miller,
111,Diego,Sosa,
112,Kenji,Ito,
