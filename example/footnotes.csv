person,kind,institute,text,paper,from,to
101,also_at,pampa,,,,
102,deceased,,,,2025-11-20,
103,note,,Contributed equally to this analysis,HLX-2026-01,,
104,note,,Contributed equally to this analysis,HLX-2026-01,,
108,now_at,alpine,,,2026-05-01,
