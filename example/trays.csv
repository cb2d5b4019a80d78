tray,area,letter,postal_code,weight
T1,20001,L01,20001,20
T1,20001,L02,20001,20
T1,20001,L03,20001,20
T1,20001,L04,20001,20
T2,20002,L05,20002,20
T2,20002,L06,20002,20
T2,20002,L07,20002,20
T2,20002,L08,20002,20
T3,22201,L09,22201,25
T3,22201,L10,22201,25
T3,22201,L11,22201,25
T3,22201,L12,22201,25
T3,22201,L13,22201,25
T3,22201,L14,22201,25
