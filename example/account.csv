letter,tray,new_tray,cause,old_price,new_price,amount
L01,T1,T1,repacking,0.5930,0.6410,0.0480
L02,T1,,withdrawn,0.5930,0.0000,-0.5930
L03,T1,T1,repacking,0.5930,0.6410,0.0480
L04,T1,T1,repacking,0.5930,0.6410,0.0480
L05,T2,T1,repacking,0.5930,0.6410,0.0480
L06,T2,T1,repacking,0.5930,0.6410,0.0480
L07,T2,new-1,address,0.5930,0.7800,0.1870
L08,T2,T1,repacking,0.5930,0.6410,0.0480
L10,T3,new-1,pages,0.5930,0.8730,0.2800
L10,T3,new-1,repacking,0.8730,1.0700,0.1970
