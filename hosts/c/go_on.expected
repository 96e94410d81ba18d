80 known, 80 new
160 known, 80 new
240 known, 31 new
5 roots, 5 suspects
