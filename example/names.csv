person,from,given_name,family_name,printed_as,sorted_as,native_name
103,,,,,,王毅
104,,,,,,王怡
105,,,,,Berg,
110,2026-09-01,,Miller-Reyes,,,
