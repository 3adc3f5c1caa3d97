group,islet,point,x,y
Westray,Holm,South Ness,4000,6000
Westray,Holm,East Head,9000,21000
Westray,Calf,Light,5000,35000
Westray,Lone Rock,Summit,52000,19000
Eastmark,Long Isle,Spit,33000,8000
Eastmark,Long Isle,Cape,36000,31000
Eastmark,Far Isle,Stack,61000,4000
Eastmark,Far Isle,Beacon,66000,30000
