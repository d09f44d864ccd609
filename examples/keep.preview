       ┌─────────────┐┌────┬────┐
       │.............││....│....│
┌─────┐│..o...o...o..BB....│..r.│
│.@...AA......g......││.........│
└─────┘│..o...o...o..│└────┐....│
       │.............│     │....│
       └──E──────────┘     │....│
       ┌──E──────┐         └─C──┘
       │.........│        ┌──C──┐
       │..g......└───┐┌───┘.....│
       │....K........DD.......r.│
       │..g......┌───┘└───┐.r...│
       │.........│        └─────┘
       └─────────┘
