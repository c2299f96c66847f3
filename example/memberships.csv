person,institute,role,from,to
101,fjord,physicist,2015-01-01,
101,alpine,physicist,2024-09-01,2026-08-31
102,alpine,physicist,2010-03-01,2025-12-31
103,yangtze,physicist,2018-07-01,
104,yangtze,student,2024-09-01,
105,alpine,physicist,2020-02-01,
106,pampa,student,2025-10-01,
106,alpine,student,2025-11-01,
107,lakes,physicist,2012-01-01,
108,lakes,engineer,2019-05-01,
109,fjord,physicist,2016-01-01,
110,lakes,student,2025-03-01,
111,pampa,physicist,2014-01-01,2023-06-30
112,alpine,physicist,2017-04-01,
