teacher,name,post,subjects,joined,wishes
T01,Latha Nair,KLM-1,Maths,1999-06-01,GHSS Thrissur
T02,Biju Thomas,TSR-1,Maths,2004-06-02,GHSS Kottayam
T03,Fathima Beevi,KTM-1,Maths,2008-07-14,GHSS Kollam
T04,Suresh Menon,PKD-1,Physics,2001-06-04,GHSS Kollam
T05,Anitha Joseph,TSR-2,Chemistry,2006-06-05,GHSS Palakkad;GHSS Kannur
T06,Rahim Kutty,KNR-1,Physics,2012-06-04,GHSS Thrissur
T07,Deepa Varma,KTM-2,Malayalam,2010-06-01,GHSS Kannur
T08,Manoj Pillai,KNR-2,Malayalam,2015-06-01,GHSS Kottayam
T09,Shiny George,WYD-1,Maths,2019-06-06,GHSS Thrissur
T10,Vinod Kumar,PKD-2,English,2003-06-02,
