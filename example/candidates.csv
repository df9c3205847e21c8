name,ra,dec
AT2027aa,197.45037,-23.38150
AT2027ab,196.80210,-23.71020
AT2027ac,197.91200,-22.64410
AT2027ad,198.20050,-23.20330
AT2027ae,196.30400,-24.80110
AT2027af,197.10220,-23.90540
AT2027ag,197.66010,-24.15080
N26xyz,197.66020,-24.15090
