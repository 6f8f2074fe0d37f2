machine,count,importance
Haul truck,8,
Loader,3,2
Ball mill,1,10
Generator,4,2
