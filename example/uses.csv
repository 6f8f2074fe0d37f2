parent,part,quantity,failures_per_year
Haul truck,Diesel engine,1,0.1
Haul truck,Hydraulic pump,1,0.2
Haul truck,Hydraulic hose,12,0.4
Haul truck,Tire,6,0.5
Loader,Diesel engine,1,0.15
Loader,Hydraulic pump,2,0.3
Loader,Hydraulic hose,18,0.6
Loader,Tire,4,0.6
Ball mill,Mill gearbox,1,0.05
Ball mill,Slurry pump,2,0.3
Generator,Alternator,1,0.15
Generator,Turbocharger,2,0.1
Generator,Fuel injector,12,0.15
Diesel engine,Turbocharger,1,0.1
Diesel engine,Fuel injector,6,0.08
Turbocharger,Turbo bearing kit,1,0.3
Hydraulic pump,Seal kit,1,0.8
Mill gearbox,Pinion bearing,2,0.25
Slurry pump,Impeller,1,2.5
Slurry pump,Seal kit,2,1
Alternator,Voltage regulator,1,0.4
