person,action,paper,from,to,institute,reason
107,opt_out,HLX-2026-01,,,,Asked by e-mail
108,include,HLX-2026-01,,,,Built the trigger for this analysis
112,exclude,,2026-01-01,,,Service work outstanding
