agency,country,grant,institute,person,from,to
the Alpine Laboratory Council,,,,,,
the Nordic Science Fund,Norway,NSF_204,fjord,,2023-01-01,2027-12-31
the Nordic Science Fund,Norway,NSF_117,fjord,,2018-01-01,2022-12-31
the Nordic Science Fund,Norway,F-88,,105,2026-03-01,
the Office of Basic Research,USA,OBR-5521,lakes,,,
the Lakeside Foundation,USA,,,107,,
the Pampa Research Council,Argentina,,pampa,,,
the River Science Foundation,China,,yangtze,,,
