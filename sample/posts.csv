post,school,subject,vacant
KLM-1,GHSS Kollam,Maths,
KLM-2,GHSS Kollam,Physical Science,yes
KTM-1,GHSS Kottayam,Maths,
KTM-2,GHSS Kottayam,Malayalam,
TSR-1,GHSS Thrissur,Maths,
TSR-2,GHSS Thrissur,Physical Science,
PKD-1,GHSS Palakkad,Physical Science,
PKD-2,GHSS Palakkad,English,
KNR-1,GHSS Kannur,Physical Science,
KNR-2,GHSS Kannur,Malayalam,
WYD-1,GHS Kalpetta,Maths,
WYD-2,GHS Kalpetta,English,yes
