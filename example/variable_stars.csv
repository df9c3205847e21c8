name,ra,dec
V9001 Hya,197.10230,-23.90550
