name,kind,slots,depth,min_dec,max_dec,from_ra,to_ra
North-Spec,spectrograph,1,21.0,-30,90,120,260
South-Spec,spectrograph,1,22.5,-90,20,120,260
South-Cam,camera,2,20.8,-90,20,120,260
