run,trial,Current,Time,Force,Tip,Coating,result,Day
1,1,strong,long,heavy,domed,zinc,521,Monday
2,4,weak,short,heavy,domed,zinc,418,Monday
3,12,weak,short,heavy,flat,bare,415,Monday
4,16,weak,short,light,flat,zinc,431,Tuesday
5,2,weak,long,heavy,domed,bare,464,Monday
6,14,weak,long,light,flat,bare,531,Tuesday
7,13,strong,long,light,flat,zinc,526,Tuesday
8,3,strong,short,heavy,domed,bare,515,Monday
9,8,weak,short,light,domed,bare,421,Tuesday
10,6,weak,long,light,domed,zinc,524,Tuesday
11,9,strong,long,heavy,flat,bare,524,Monday
12,7,strong,short,light,domed,zinc,588,Tuesday
13,11,strong,short,heavy,flat,zinc,518,Monday
14,15,strong,short,light,flat,bare,592,Tuesday
15,10,weak,long,heavy,flat,zinc,470,Monday
16,5,strong,long,light,domed,bare,524,Tuesday
