sample,substance,fraction,value,unit,detection_limit,batch
Upstream,Ca,dissolved,18.2,mg/L,,Metals-1
Upstream,Mg,dissolved,4.1,mg/L,,Metals-1
Upstream,Fe,dissolved,<0.02,mg/L,,Metals-1
Upstream,SO4,,12.5,mg/L,,Anions
Upstream,HCO3,,58,mg/L,,Anions
Upstream,NO3,,1.9,mg/L,,Anions
Upstream,Cd,dissolved,ND,ug/L,0.1,Metals-1
Upstream,Cd,total,ND,ug/L,0.1,Metals-1
Upstream,Zn,total,14,ug/L,,Metals-1
Adit,Ca,dissolved,142,mg/L,,Metals-1
Adit,Mg,dissolved,61,mg/L,,Metals-1
Adit,Fe,dissolved,88,mg/L,,Metals-1
Adit,SO4,,790,mg/L,,Anions
Adit,HCO3,,<1,mg/L,,Anions
Adit,NO3,,<0.2,mg/L,,Anions
Adit,Cd,dissolved,21,mg/L,,Metals-1
Adit,Cd,total,23,ug/L,,Metals-1
Adit,Zn,total,8400,ug/L,,Metals-1
Adit-2,Ca,dissolved,139,mg/L,,Metals-1
Adit-2,Mg,dissolved,62,mg/L,,Metals-1
Adit-2,Fe,dissolved,91,mg/L,,Metals-1
Adit-2,SO4,,805,mg/L,,Anions
Adit-2,HCO3,,<1,mg/L,,Anions
Adit-2,NO3,,<0.2,mg/L,,Anions
Adit-2,Cd,dissolved,22,ug/L,,Metals-1
Adit-2,Cd,total,22,ug/L,,Metals-1
Adit-2,Zn,total,8650,ug/L,,Metals-1
Weir,Ca,dissolved,47,mg/L,,Metals-2
Weir,Mg,dissolved,16.5,mg/L,,Metals-2
Weir,Fe,dissolved,3.2,mg/L,,Metals-2
Weir,SO4,,155,mg/L,,Anions
Weir,HCO3,,27,mg/L,,Anions
Weir,NO3,,1.5,mg/L,,Anions
Weir,Cd,dissolved,3.9,ug/L,,Metals-2
Weir,Cd,total,4.4,ug/L,,Metals-2
Weir,Zn,total,35,ug/L,,Metals-2
Field-blank,Ca,dissolved,<0.1,mg/L,,Metals-1
Field-blank,Mg,dissolved,<0.1,mg/L,,Metals-1
Field-blank,Fe,dissolved,<0.02,mg/L,,Metals-1
Field-blank,SO4,,<0.5,mg/L,,Anions
Field-blank,HCO3,,<1,mg/L,,Anions
Field-blank,NO3,,<0.2,mg/L,,Anions
Field-blank,Cd,dissolved,ND,ug/L,0.1,Metals-1
Field-blank,Cd,total,ND,ug/L,0.1,Metals-1
Field-blank,Zn,total,6,ug/L,,Metals-1
