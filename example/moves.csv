person,date,old_institute,new_institute
105,2026-03-01,alpine,fjord
