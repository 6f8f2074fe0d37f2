part,pack_size,pack_price,pack_kg,on_hand,essential_minimum,repair_days,scrap_percent
Diesel engine,1,68000,2100,1,,28,5
Turbocharger,1,4200,38,1,,7,25
Turbo bearing kit,2,640,3,,,,
Fuel injector,6,3300,9,8,,,
Hydraulic pump,1,7400,85,,,10,10
Seal kit,10,450,4,6,,,
Hydraulic hose,20,1700,48,25,,,
Tire,1,5200,610,10,,5,70
Mill gearbox,1,92000,3400,,,21,
Pinion bearing,1,6100,120,1,,,
Slurry pump,1,18500,720,,1,6,5
Impeller,1,2300,95,2,,,
Alternator,1,21000,950,,,18,10
Voltage regulator,1,1250,2.5,1,3,,
Fire suppression cylinder,4,2600,88,3,10,,
