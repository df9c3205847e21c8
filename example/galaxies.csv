name,ra,dec,distance_mpc,distance_error_mpc
GAL-101,197.44878,-23.38383,96,4
GAL-102,197.47000,-23.39000,118,15
GAL-207,196.80250,-23.70980,,
GAL-311,198.20090,-23.20300,410,20
