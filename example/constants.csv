substance,molar_mass,charge,major,holding_time
Ca,40.078,+2,yes,180d
Mg,24.305,+2,yes,180d
Fe,55.845,+2,no,180d
SO4,96.06,-2,yes,28d
HCO3,61.017,-1,yes,14d
NO3,62.004,-1,no,48h
Cd,,,,180d
Zn,,,,180d
